// The limits on what a list may be asked. Reading a query takes time that grows with the square of
// its length, and then each machine is compared with it.
import calls
import extra/data_table { Query }

// These are in bytes. The filter has room for 700 ticked dealerships.
const max_search = 200
const max_sort = 200
const max_filter = 32_000

pub spec fn is_short(query: Query) -> Bool {
  query.search.size <= max_search
    and query.sort.size <= max_sort
    and query.filter.size <= max_filter
}

// Someone may paste anything into a search box, so a long search is cut and isn't refused.
pub fn shortened(query: Query) -> Query {
  claim if succeeds { is_short(result) }
  claim if is_short(query) { succeeds and result == query }

  if query.sort.size > max_sort or query.filter.size > max_filter {
    fail calls.invalid("That's too much to sort or filter by.")
  }

  Query { ..query, search: query.search.first_bytes(max_search) }
}
