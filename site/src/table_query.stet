// What a list's address asks the server for.
import extra/data_table { Query }

// The parameters are in the order of `Query.parts`, which puts a table's query back in the address.
pub fn query_of(search: Str, filter: Str, sort: Str, page: Int, page_size: Int) -> Query {
  Query { search, filter, sort, page, page_size }
}
