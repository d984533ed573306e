// What a librarian does. A name such as `confirming` returns the call that their page would make
// now, for the scene to send when it likes.
import calls { Edit, ExportCall, Seen }
import test_tabs { BrowserTab }
import server/scenarios { TestClient }
import ../../share/jar { Shortfall }
import ../../share/seeds { SeedsCame, Target, Variety }
import ../batches { NewBatch, Plan }
import ../desk { Line }
import ../exclusions
import ../handover
import ../reviews
import ../short_jars
import ./accounts { id_of }

// ## Batches

// Opens a batch of beans, and returns its id.
pub fn open_beans(
  librarian: TestClient,
  seeds: Int = 600,
  fewest_plants: Int = 20,
  name: Str = "Hidatsa",
) -> Text {
  plan = Plan {
    target: Target { seeds, fewest_plants },
    instructions: "Leave it at the front desk.",
  }

  librarian.send(Server.batches.open(NewBatch { variety: Variety { crop: "Bean", name }, plan }))
}

pub fn set_target(librarian: TestClient, id: Str, seeds: Int, fewest_plants: Int) {
  batch = librarian.send(Server.desk.sheet(id)).batch
  was = Plan { target: batch.target, instructions: batch.instructions }
  plan = Plan { target: Target { seeds, fewest_plants }, instructions: "Mail it." }
  _ = librarian.send(Server.batches.change_plan(id, Edit.of(was, plan)))
}

fn seen_revision(librarian: TestClient, id: Str) -> Seen<Int> {
  Seen.of(librarian.send(Server.desk.sheet(id)).revision)
}

pub fn reviewing(librarian: TestClient, id: Str) -> ExportCall<()> {
  Server.reviews.start(id, seen_revision(librarian, id))
}

pub fn confirming(librarian: TestClient, id: Str) -> ExportCall<()> {
  Server.reviews.confirm(id, seen_revision(librarian, id))
}

pub fn review_and_confirm(librarian: TestClient, id: Str) {
  librarian.send(reviewing(librarian, id))
  librarian.send(confirming(librarian, id))
}

pub fn calling_off(librarian: TestClient, id: Str) -> ExportCall<()> {
  Server.batches.call_off(id, seen_revision(librarian, id))
}

// ## Returns

pub fn line_of(librarian: TestClient, batch_id: Str, name: Str) -> Line {
  lines = librarian.send(Server.desk.sheet(batch_id)).lines
  copy (lines.first_where(it => it.name == name) else panic("they have no return"))
}

pub fn setting_aside(
  librarian: TestClient,
  batch_id: Str,
  name: Str,
  reason: Str = "Crossed",
) -> ExportCall<()> {
  line = line_of(librarian, batch_id, name)
  Server.exclusions.set_aside(batch_id, line.grower_id, Seen.of(line.state), reason)
}

pub fn putting_back(librarian: TestClient, batch_id: Str, name: Str) -> ExportCall<()> {
  line = line_of(librarian, batch_id, name)
  Server.exclusions.put_back(batch_id, line.grower_id, Seen.of(line.state))
}

// ## Jars

// A count of none clears one.
pub fn counting(librarian: TestClient, batch_id: Str, name: Str, came: Int?) -> ExportCall<()> {
  round = Seen.of(librarian.send(Server.desk.sheet(batch_id)).round)
  Server.handover.count_in(
    batch_id,
    id_of(librarian, name),
    round,
    came.map(seeds => SeedsCame(seeds)),
  )
}

pub fn count_all(librarian: TestClient, batch_id: Str, counts: [(Str, Int)]) {
  for (name, came) in counts { librarian.send(counting(librarian, batch_id, name, came)) }
}

pub fn enter_count(desk: BrowserTab, name: Str, typed: Str) {
  desk.click("Count {name}'s seed")
  desk.type("Seeds that came", typed)
  desk.click("Save the count")
}

fn seen_shortfall(librarian: TestClient, batch_id: Str) -> Seen<Shortfall> {
  shown = librarian.send(Server.desk.sheet(batch_id)).top_up
  Seen.of(shown.map(it => Shortfall(it)) else Shortfall { round: 1, seeds: [] })
}

pub fn topping_up(librarian: TestClient, batch_id: Str) -> ExportCall<()> {
  Server.short_jars.top_up(batch_id, seen_shortfall(librarian, batch_id))
}

pub fn finishing(librarian: TestClient, batch_id: Str) -> ExportCall<()> {
  Server.short_jars.finish(batch_id, seen_shortfall(librarian, batch_id))
}
