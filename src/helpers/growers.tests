// What a grower does, and what they're told. A name such as `reporting` returns the call that their
// page would make now, for the scene to send when it likes.
import calls { Edit, ExportCall, Seen }
import test_tabs { css }
import server/scenarios { Checkpoint, TestClient, last_as_reply }
import ../../share/seeds { Harvest, HeldBack }
import ../returns { OwnReturn, Report }

pub fn reporting(batch_id: Str, seeds: Int, plants: Int, note: Str = "") -> ExportCall<()> {
  Server.returns.report(batch_id, Report { harvest: Harvest { seeds, plants }, note })
}

pub fn changing(
  grower: TestClient,
  batch_id: Str,
  seeds: Int,
  plants: Int,
  note: Str = "",
) -> ExportCall<Report> {
  changed = Report { harvest: Harvest { seeds, plants }, note }
  Server.returns.change(batch_id, Edit.of(own_return(grower, batch_id).report, changed))
}

// Changes only what they hold back.
pub fn holding(grower: TestClient, batch_id: Str, seeds: Int) -> ExportCall<Report> {
  was = own_return(grower, batch_id).report
  Server.returns.change(batch_id, Edit.of(was, Report { ..was, held_back: HeldBack(seeds) }))
}

pub fn withdrawing(grower: TestClient, batch_id: Str) -> ExportCall<()> {
  Server.returns.withdraw(batch_id, Seen.of(own_return(grower, batch_id).report))
}

pub fn own_return(grower: TestClient, batch_id: Str) -> OwnReturn {
  grower.send(Server.returns.standing(batch_id)).own else panic("they have no return")
}

// Returns how many seeds they hand over, and how many they keep.
pub fn split(grower: TestClient, batch_id: Str) -> (Int, Int) {
  own = own_return(grower, batch_id)
  (own.still_asked, own.keep)
}

// What a grower's page says that they've handed over, are still asked for, and keep.
pub fn figures_for(grower: TestClient, batch_id: Str) -> Text {
  tab = grower.open_tab("/batches/{batch_id}")
  figures = tab.texts(css(".division dd")).join(" ")
  tab.close()
  figures
}

pub fn only_letter(since: Checkpoint, name: Str) -> Text {
  sent = since.outgoing_calls("MAIL {name}@example.com")
  expect sent.size == 1
  copy last_as_reply(sent).body
}
