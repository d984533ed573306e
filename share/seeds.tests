// Each is a space of some width, or nothing that can be seen.
const gaps: List<Text> = [
  " ", "\t", "\n", "\u{a0}", "\u{ad}", "\u{2009}", "\u{200b}", "\u{200e}", "\u{202f}", "\u{2060}",
  "\u{3000}", "\u{feff}",
]

const letters: List<(Text, Text)> = [("a", "A"), ("b", "B"), ("é", "E\u{301}"), ("7", "7")]

data Typed { letter: u8, is_capital: Bool, gap: u8? }
type Typing = List<Typed> where 1 <= it.size <= 6

fn name_from(typing: Typing) -> Name {
  var name = ""
  for typed in typing {
    (small, capital) = letters[typed.letter % letters.size]
    name.add(if typed.is_capital { capital } else { small })
    if typed.gap is some(gap) { name.add(gaps[gap % gaps.size]) }
  }

  Name.of(name) else panic("it has a letter, and is short")
}

fn letters_of(typing: Typing) -> List<Int> { typing.map(typed => typed.letter % letters.size) }

test "capitals and spacing never make another variety" (typing: Typing) {
  plain = name_from(typing.map(typed => Typed { ..typed, is_capital: false, gap: none }))
  typed = name_from(typing)
  expect Variety { crop: typed, name: typed }.key() == Variety { crop: plain, name: plain }.key()
}

test "different letters always make another variety" (one: Typing, other: Typing) {
  if letters_of(one) == letters_of(other) { return }
  (a, b) = (name_from(one), name_from(other))
  expect Variety { crop: a, name: a }.key() != Variety { crop: a, name: b }.key()
  expect Variety { crop: a, name: a }.key() != Variety { crop: b, name: a }.key()
}

test "a name that an earlier release saved still loads, whatever is in it" {
  expect Name.of(each("\u{200b}", "\u{202e}", "\u{2800}")) is not none
}
