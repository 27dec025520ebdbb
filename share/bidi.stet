// Keeps what someone has typed from moving or reversing the words around it. Pass every name,
// remark and address through `isolate` as it's shown.

const first_strong_isolate = '\u{2068}'
const end_of_isolate = '\u{2069}'

// The text reads in its own direction, and to its neighbors it's like a dash. This only adds marks
// that can't be seen, so it also works where a <bdi> can't go, as in a title or a tooltip.
pub fn isolate(typed: Str) -> Text {
  if not has_direction(typed) { return typed }

  var isolated = "{first_strong_isolate}", depth = 0
  for letter in typed.chars {
    // The text mustn't end our isolate early, or use up its end.
    if letter == end_of_isolate {
      if depth == 0 { continue }
      depth -= 1
    }

    if letter is '\u{2066}'..='\u{2068}' { depth += 1 }
    isolated.push_char(if ends_paragraph(letter) { ' ' } else { letter })
  }

  isolated + "{end_of_isolate}".repeat(depth + 1)
}

// Whether anything in it could run other than left to right, as the page does.
fn has_direction(typed: Str) -> Bool {
  for letter in typed.chars {
    match letter {
      // Unicode keeps these blocks for the scripts that are written right to left.
      '\u{590}'..='\u{8ff}' | '\u{fb1d}'..='\u{fdff}' | '\u{fe70}'..='\u{feff}' => return true
      '\u{10800}'..='\u{10fff}' | '\u{1e800}'..='\u{1efff}' => return true

      // These are its marks, overrides and isolates.
      '\u{200f}' | '\u{202a}'..='\u{202e}' | '\u{2066}'..='\u{2069}' => return true
      else => {}
    }
  }

  false
}

// A paragraph's end would end every isolate.
fn ends_paragraph(letter: Char) -> Bool {
  letter is '\n' | '\r' | '\u{1c}'..='\u{1e}' | '\u{85}' | '\u{2029}'
}
