import extra/data_table { Query }
import ./helpers/samples { washer }

fn finds(typed: Str, serial: Str) -> Bool {
  matches(Query { search: typed }.search_words(), washer(serial))
}

// What people put around a serial number's characters, or copy along with them.
const separators: List<Text> = ["", " ", "-", "/", ".", "#", "–", "·", "\u{a0}", "\u{200b}"]

type Separator = Int where 0 <= it < 10
type Gap = List<Separator> where it.size <= 3

test "a serial number is found by its letters and digits, whatever is between them" (
  gaps: [Gap; 5],
) {
  var typed = ""
  for at, piece in ["", "w", "M", "10", "01"] {
    typed += piece + gaps[at].map(it => separators[it]).join("")
  }

  expect finds(typed, each("WM1001", "W-M 1/001"))
  expect not finds(typed, "WM-2002")
}

test "a word in another alphabet isn't taken for part of a serial number" {
  expect not finds(each("Иван", "ж1001", "١٢"), "WM-1001")
}
