// The names of products, customers, dealerships and people.
import calls

// `field` is the form's field for the name. `saved` is the name that it replaces, which may stay
// whatever it holds.
pub fn check_plain(field: Str, name: Str, saved: Str? = none) {
  claim fails == (saved != name and name.has_controls())

  if saved == name or not name.has_controls() { return }
  fail calls.invalid("A name can't have a tab, a line break or any other control character.", field)
}
