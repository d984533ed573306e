// These start on a store's journal, as a scene on an earlier release left it. In each of its
// batches, Ann saved 5,000 seeds from 10 plants, Bo 380 from 20 and Cy 150 from 30, and the blend
// was confirmed with shares of 150, 300 and 150.
import test_tabs { css }
import server/scenarios { TestClient, kill, start, stored_rows }
import ../share/status { Status }
import ./desk
import ./helpers/accounts { signed_in }
import ./helpers/growers { figures_for }
import ./helpers/librarians { count_all, counting }
import ./main { play_on }

// Commit 766e70e saved this. In "Hidatsa", Ann is ticked off and Bo is counted as 200. In "Full",
// all three are ticked off. In "Finished" and "Topped up", Ann and Bo are, and Cy is counted as 0.
// Ann is ticked off for the top-up too.
const ticks_and_counts: [u8] = embed "old_data/ticks_and_counts.store"

// Commit 91031a7 saved this, before there were counts. Ann is ticked off in "Hidatsa", and all
// three are in "Full".
const ticks_only: [u8] = embed "old_data/ticks_only.store"

fn batch_named(librarian: TestClient, name: Str) -> Text {
  found = librarian.send(Server.desk.list()).first_where(it => it.variety.name == name)
  copy (found else panic("it was saved")).id
}

// A batch's status, and how many seeds each grower has handed over.
fn standing_of(librarian: TestClient, name: Str) -> (Status, List<Int>) {
  sheet = librarian.send(Server.desk.sheet(batch_named(librarian, name)))
  (sheet.batch.status, sheet.lines.map(line => line.tally?.handed_over() else 0))
}

test "an earlier release's tick is kept, and can be cleared and entered again"
    with scenarios, test_tabs {
  play_on([("data/state.0", ticks_and_counts)], () => {
    librarian = signed_in("admin")
    beans = batch_named(librarian, "Hidatsa")
    desk = librarian.open_tab("/desk/{beans}")
    expect desk.is_checked("Received from Ann") and not desk.is_checked("Received from Bo")
    expect desk.texts(css("tbody tr:has(.badge.warning) .grower b")) == ["Bo"]
    expect desk.has_text(css(".next-step"), "350 of 600 seeds have come in. Still to come: Cy.")

    librarian.send(counting(librarian, beans, "Ann", none))
    kill()
    start([])
    expect figures_for(signed_in("Ann"), beans) == "0 150 4,850"

    count_all(librarian, beans, [("Ann", 150), ("Cy", 150)])
    expect librarian.open_tab("/desk/{beans}").texts(css(".asks"))
      == ["A top-up would ask Ann for 100 more."]
  })
}

test "every jar is as it was, even if the start that moves its ticks crashes" with scenarios {
  set_time_limit(2m)
  play_on([("data/state.0", ticks_and_counts)], is_started: false, () => {
    simulate(() => start([]))
    librarian = signed_in("admin")
    expect standing_of(librarian, "Hidatsa") == (:awaiting_seed, [150, 200, 0])
    expect standing_of(librarian, "Full") == (:complete, [150, 300, 150])
    expect standing_of(librarian, "Finished") == (:complete, [150, 300, 0])
    expect standing_of(librarian, "Topped up") == (:awaiting_seed, [220, 300, 0])
    expect stored_rows("receipts").is_empty() and stored_rows("counts").size == 12
  })
}

test "data from before there were counts opens with every tick" with scenarios {
  play_on([("data/state.0", ticks_only)], () => {
    librarian = signed_in("admin")
    expect standing_of(librarian, "Hidatsa") == (:awaiting_seed, [150, 0, 0])
    expect standing_of(librarian, "Full") == (:complete, [150, 300, 150])
  })
}
