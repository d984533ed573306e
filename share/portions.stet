// How one grower's seed is divided between the library and themselves.
import ./jar { Tally }

// `held_back` is their number as it is now. Until the blend is confirmed, the tally just asks for
// their share.
pub data Portions { saved: Int, held_back: Int, tally: Tally }

// All that hasn't come in and isn't awaited. That includes what they hold back.
pub fn Portions.kept(self) -> Int { @saved - @tally.in_or_awaited() }

// What they keep, and aren't holding back.
pub fn Portions.spare(self) -> Int { @kept() - @held_back }

// The most that the latest round can count or await without taking seed that's held back.
pub fn Portions.most_to_count(self) -> Int { @saved - @tally.settled - @held_back }

test "a grower who came short of a top-up keeps the rest, and can spare what isn't held back" {
  bo = Portions { saved: 380, held_back: 40, tally: Tally { settled: 300, asked: 80, came: 30 } }
  expect (bo.kept(), bo.spare(), bo.most_to_count()) == (50, 10, 40)
}

test "seed that's awaited isn't kept" {
  bo = Portions { saved: 380, held_back: 50, tally: Tally { asked: 300 } }
  expect (bo.kept(), bo.spare(), bo.most_to_count()) == (80, 30, 330)
}
