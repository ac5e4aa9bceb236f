// A name, description or reason that shares a line with other text. A browser would otherwise let
// Hebrew or Arabic in it turn round the numbers, arrows and names beside it.

pub view Typed(text: Str) { <bdi>{contained(text)}</bdi> }

// The same for plain text, such as a title. It's put between two invisible marks, unless all of it
// comes before Hebrew in Unicode, where nothing runs from right to left.
pub fn isolated(text: Str) -> Text {
  for c in text.chars {
    if c >= '\u{590}' { return "\u{2068}{contained(text)}\u{2069}" }
  }

  text
}

// Leaves out what would end the isolation early or prolong it, which is a mark of that kind or the
// end of a paragraph.
fn contained(text: Str) -> Text {
  var kept = ""
  for c in text.chars {
    match c {
      '\u{2066}'..='\u{2069}' => continue
      '\n' | '\r' | '\u{1c}'..='\u{1e}' | '\u{85}' | '\u{2029}' => kept.push(' ')
      else => kept.push_char(c)
    }
  }

  kept
}

expect isolated("José") == "José"
expect isolated("א\u{2069}ב\nג") == "\u{2068}אב ג\u{2069}"
