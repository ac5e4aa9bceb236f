// Finding a machine by what a customer says at the desk.
import text_search
import unicode
import ./records { Sale, serial_key }

// Each word has to be in the product, the customer, the serial number or `other_text`. The words
// are already folded, as `Query.search_words` gives them.
pub fn matches(words: [Text], sale: Sale, other_text: Str = "") -> Bool {
  if words.is_empty() { return true }
  text = text_search.fold("{sale.product} {sale.customer} {sale.serial} {other_text}")
  key = serial_key(sale.serial)
  words.all(word => text.contains(word) or is_part_of_serial(word, key))
}

// Only letters and digits count, so a word that has none is part of any serial number. One in
// another alphabet is part of none, or "Иван" would find them all.
fn is_part_of_serial(word: Str, key: Str) -> Bool {
  for c in word.chars {
    if c is not ' '..='~' and unicode.is_word_char(c) { return false }
  }

  key.contains(serial_key(word))
}
