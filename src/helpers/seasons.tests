// The batches that most scenes start from.
import server/scenarios { TestClient }
import ./accounts { joined, signed_in }
import ./growers { reporting }
import ./librarians { count_all, open_beans, review_and_confirm }

pub data Season {
  librarian: TestClient,
  beans: Text,
  ann: TestClient,
  bo: TestClient,
  cy: TestClient,
}

// The batch needs 600 seeds from 20 plants. Cy is short, so Ann, Bo and Cy give 150, 300 and 150.
pub fn season() -> Season {
  (librarian, ann, bo, cy) = (signed_in("admin"), joined("Ann"), joined("Bo"), joined("Cy"))
  beans = open_beans(librarian)
  ann.send(reporting(beans, 5_000, 10, note: "From the south plot."))
  bo.send(reporting(beans, 400, 20))
  cy.send(reporting(beans, 150, 30))
  Season { librarian, beans, ann, bo, cy }
}

// The batch needs 600 seeds, in shares of 150, 300 and 150. Ann has 4,850 to spare, Bo 80 and Cy
// none.
pub fn unconfirmed_season(fewest_plants: Int = 20) -> Season {
  (librarian, ann, bo, cy) = (signed_in("admin"), joined("Ann"), joined("Bo"), joined("Cy"))
  beans = open_beans(librarian, fewest_plants: fewest_plants)
  ann.send(reporting(beans, 5_000, 10))
  bo.send(reporting(beans, 380, 20))
  cy.send(reporting(beans, 150, 30))
  Season { librarian, beans, ann, bo, cy }
}

pub fn confirmed_season(fewest_plants: Int = 20) -> Season {
  library = unconfirmed_season(fewest_plants: fewest_plants)
  review_and_confirm(library.librarian, library.beans)
  library
}

// Ann and Bo are ticked off and Cy is counted as 0, so a top-up would ask for 70 and 80.
pub fn short_season() -> Season {
  library = confirmed_season()
  count_all(library.librarian, library.beans, [("Ann", 150), ("Bo", 300), ("Cy", 0)])
  library
}

pub data Lopsided { librarian: TestClient, beans: Text, ann: TestClient, bo: TestClient }

// The batch needs 1,000 seeds from 20 plants. Ann's one plant gives 981, and Bo's 19 give one each.
pub fn lopsided() -> Lopsided {
  (librarian, ann, bo) = (signed_in("admin"), joined("Ann"), joined("Bo"))
  beans = open_beans(librarian, seeds: 1_000)
  ann.send(reporting(beans, 5_000, 1))
  bo.send(reporting(beans, 19, 19))
  Lopsided { librarian, beans, ann, bo }
}
