// Keeps what someone has typed from reordering the words and figures around it.
//
// This uses Unicode's isolates and not <bdi>, since a dialog, a tooltip, a title and a letter only
// take plain text.

const begin_isolate = "\u{2068}"  // Its direction is that of the first letter in it.
const end_isolate = "\u{2069}"

// Returns the text to show in place of what was typed. Call it once, as that's put in a sentence or
// on a page, and never save the result.
pub fn isolated(typed: Str) -> Text {
  var shown = ""
  is_isolated = typed.chars.any(is_right_to_left)
  for c in typed.chars {
    if sets_direction(c) { continue }
    if is_isolated and ends_paragraph(c) {
      shown.add("{end_isolate}{c}{begin_isolate}")
    } else {
      shown.push_char(c)
    }
  }

  if is_isolated { "{begin_isolate}{shown}{end_isolate}" } else { shown }
}

// The blocks that Unicode keeps for such scripts and their digits, and the right-to-left mark.
fn is_right_to_left(c: Char) -> Bool {
  c is '\u{590}'..='\u{8ff}' | '\u{200f}' | '\u{fb1d}'..='\u{fdff}' | '\u{fe70}'..='\u{fefc}'
    | '\u{10800}'..='\u{10fff}' | '\u{1e800}'..='\u{1efff}'
}

// An embedding, an override or an isolate that was typed could reach past the end of ours.
fn sets_direction(c: Char) -> Bool { c is '\u{202a}'..='\u{202e}' | '\u{2066}'..='\u{2069}' }

// No isolate lasts beyond one of these.
fn ends_paragraph(c: Char) -> Bool {
  c is '\n' | '\r' | '\u{1c}'..='\u{1e}' | '\u{85}' | '\u{2029}'
}
