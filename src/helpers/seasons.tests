// The batches that most scenes start from.
import server/scenarios { TestClient }
import ../desk
import ./accounts { joined, signed_in }
import ./growers { holding, reporting }
import ./librarians { count_all, open_beans, review_and_confirm }

pub data Season {
  librarian: TestClient,
  beans: Text,
  ann: TestClient,
  bo: TestClient,
  cy: TestClient,
}

// What a scene may vary.
pub data Setup {
  fewest_plants: Int = 20,
  bo_saved: Int = 380,
  ann_holds: Int = 0,
  bo_holds: Int = 0,
  cy_holds: Int = 0,
}

pub const anns_note = "From the south plot."

// The batch needs 600 seeds. Ann saved 5,000 from 10 plants and wrote a note, Bo saved 380 from 20,
// and Cy 150 from 30. Cy is short, so their shares are 150, 300 and 150.
pub fn open_season(setup: Setup = Setup {}) -> Season {
  (librarian, ann, bo, cy) = (signed_in("admin"), joined("Ann"), joined("Bo"), joined("Cy"))
  beans = open_beans(librarian, fewest_plants: setup.fewest_plants)
  ann.send(reporting(beans, 5_000, 10, note: anns_note))
  bo.send(reporting(beans, setup.bo_saved, 20))
  cy.send(reporting(beans, 150, 30))
  for (grower, seeds) in [(ann, setup.ann_holds), (bo, setup.bo_holds), (cy, setup.cy_holds)] {
    if seeds > 0 { _ = grower.send(holding(grower, beans, seeds)) }
  }

  Season { librarian, beans, ann, bo, cy }
}

pub fn confirmed_season(setup: Setup = Setup {}) -> Season {
  library = open_season(setup)
  review_and_confirm(library.librarian, library.beans)
  library
}

// None of Cy's seed came. If nothing is held back, a top-up would ask Ann for 70 and Bo for 80.
pub fn short_season(setup: Setup = Setup {}) -> Season {
  library = confirmed_season(setup)
  expect shares(library) == [150, 300, 150]
  count_cy_short(library.librarian, library.beans)
  library
}

// Ticks Ann and Bo off, and counts Cy as 0.
pub fn count_cy_short(librarian: TestClient, beans: Str) {
  count_all(librarian, beans, [("Ann", 150), ("Bo", 300), ("Cy", 0)])
}

// Each grower's share of the blend, in the order that they joined.
pub fn shares(library: Season) -> List<Int> {
  library.librarian.send(Server.desk.sheet(library.beans)).lines.map(line => line.original_share)
}

pub data Lopsided { librarian: TestClient, beans: Text, ann: TestClient, bo: TestClient }

// The batch needs 1,000 seeds from 20 plants. Ann's one plant gives 981, and Bo's 19 give one each.
pub fn lopsided() -> Lopsided {
  (librarian, ann, bo) = (signed_in("admin"), joined("Ann"), joined("Bo"))
  beans = open_beans(librarian, seeds: 1_000)
  ann.send(reporting(beans, 5_000, 1))
  bo.send(reporting(beans, 19, 19))
  Lopsided { librarian, beans, ann, bo }
}
