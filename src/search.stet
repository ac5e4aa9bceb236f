// Finding a machine by what a customer says at the desk.
import text_search
import ./records { Sale, serial_key }

// Each word has to be in the product, the customer, the serial number or `other_text`. The words
// are already folded, as `Query.search_words` gives them.
pub fn matches(words: [Text], sale: Sale, other_text: Str = "") -> Bool {
  if words.is_empty() { return true }
  text = text_search.fold("{sale.product} {sale.customer} {sale.serial} {other_text}")
  words.all(word => text.contains(word) or is_part_of_serial(word, sale.serial))
}

// A word with an accent isn't a Serial, so that "Öz" doesn't find every number that has a Z.
fn is_part_of_serial(word: Str, serial: Str) -> Bool {
  records.Serial.of(word) is some(part) and serial_key(serial).contains(serial_key(part))
}
