// What the views work out from a line of a librarian's sheet.
import ../../share/jar { Tally }
import ../../share/portions { Portions }
import ../../src/desk { Line }

// A grower's share of the blend. Once that's confirmed, it's what has come in, plus what's awaited.
pub fn seeds_drawn(line: Line) -> Int { line.tally?.in_or_awaited() else line.original_share }

pub fn portions_of(line: Line) -> Portions {
  tally = line.tally else Tally { asked: line.original_share }
  Portions { saved: line.harvest.seeds, held_back: line.held_back, tally }
}
