import calls { ExportCall }
import test_tabs { BrowserTab, css }
import server/scenarios { TestClient, checkpoint, power_loss, set_peer, start, wait }
import ../share/status { Status }
import ./desk { Season }
import ./handover { confirmed_season, count_all, counting, enter_count, unconfirmed_season }
import ./letters { only_letter }
import ./main { play }
import ./people { invited }
import ./reviews { review_and_confirm }

fn seen_shortfall(librarian: TestClient, batch_id: Str) -> Seen<Shortfall> {
  shown = librarian.send(Server.desk.sheet(batch_id)).top_up
  Seen.of(shown.map(it => Shortfall(it)) else Shortfall { round: 1, seeds: [] })
}

pub fn topping_up(librarian: TestClient, batch_id: Str) -> ExportCall<()> {
  Server.short_jars.top_up(batch_id, seen_shortfall(librarian, batch_id))
}

pub fn finishing(librarian: TestClient, batch_id: Str) -> ExportCall<()> {
  Server.short_jars.finish(batch_id, seen_shortfall(librarian, batch_id))
}

fn status(librarian: TestClient, batch_id: Str) -> Status {
  librarian.send(Server.desk.sheet(batch_id)).batch.status
}

// The jar's label without its variety and date, or "" if there's none.
fn label(desk: BrowserTab) -> Text {
  desk.texts(css(".next-step b"))
    .join("")
    .replace("Bean, Hidatsa · ", "")
    .replace(" · Mar 1, 2027", "")
}

test "a short jar is finished as it is, and labeled with what came in" with scenarios, test_tabs {
  (fewest_plants, wanted) = each((50, " (50 wanted)"), (31, " (31 wanted)"), (30, ""))
  play(() => {
    Season { librarian, beans, .. } = confirmed_season(fewest_plants: fewest_plants)
    wait(1m)
    since = checkpoint()
    count_all(librarian, beans, [("Ann", 150), ("Bo", 300), ("Cy", 0)])
    desk = librarian.open_tab("/desk/{beans}")
    expect label(desk) == ""
    desk.click("Finish as it is")
    expect desk.has_text(
      css("dialog"),
      "The jar has 450 seeds from 30 plants{wanted}. Nobody is mailed",
    )
    desk.click("Finish it")
    expect label(desk) == "450 seeds from 30 plants{wanted} · as varied as 30 plants · 2 growers"
    expect status(librarian, beans).label == "In the library"
    wait(1m)
    for name in ["Ann", "Bo", "Cy"] {
      expect since.outgoing_calls("MAIL {name}@example.com").is_empty()
    }

    enter_count(desk, "Cy", "12")
    expect status(librarian, beans).label == "Short" and label(desk) == ""
  })
}

test "finishing is undone by a tick or a count that changes, even if it's changed back"
    with scenarios {
  (name, was, came, expected) = each<(Str, Int, Int?, Status)>(
    ("Cy", 0, 0, :complete),
    ("Bo", 300, 300, :complete),
    ("Cy", 0, 1, :short),
    ("Bo", 300, none, :confirmed),
  )
  play(() => {
    Season { librarian, beans, .. } = confirmed_season()
    count_all(librarian, beans, [("Ann", 150), ("Bo", 300), ("Cy", 0)])
    librarian.send(finishing(librarian, beans))
    librarian.send(counting(librarian, beans, name, came))
    expect status(librarian, beans) == expected
    librarian.send(counting(librarian, beans, name, was))
    expect status(librarian, beans) == if came == was { Status.complete } else { Status.short }
  })
}

test "an empty jar has no label" with scenarios, test_tabs {
  play(() => {
    Season { librarian, beans, cy, .. } = confirmed_season()
    count_all(librarian, beans, [("Ann", 0), ("Bo", 0), ("Cy", 0)])
    expect cy.send(finishing(librarian, beans)) fails e and e.kind is :forbidden
    desk = librarian.open_tab("/desk/{beans}")
    desk.click("Finish as it is")
    desk.click("Finish it")
    expect desk.is_visible("No seed came in") and label(desk) == ""
    expect status(librarian, beans) is :complete
  })
}

// ## Topping up

// Ann and Bo are ticked off and Cy is counted as 0, so a top-up would ask for 70 and 80.
pub fn short_season() -> Season {
  library = confirmed_season()
  count_all(library.librarian, library.beans, [("Ann", 150), ("Bo", 300), ("Cy", 0)])
  library
}

test "nothing is topped up or finished while a grower is awaited" with scenarios {
  play(() => {
    Season { librarian, beans, .. } = confirmed_season()
    count_all(librarian, beans, [("Ann", 150), ("Cy", 0)])
    for call in [topping_up(librarian, beans), finishing(librarian, beans)] {
      expect librarian.send(call) fails e and e.message.contains("nobody is awaited")
    }
  })
}

test "only those whom a top-up asks are mailed" with scenarios {
  play(() => {
    Season { librarian, beans, ann, .. } = short_season()
    (liz, _) = invited("liz", :librarian)
    wait(1m)
    since = checkpoint()
    expect ann.send(topping_up(librarian, beans)) fails e and e.kind is :forbidden
    liz.send(topping_up(liz, beans))
    wait(1m)
    expect only_letter(since, "Ann").replace("\r", "") == """
      Some seed for Hidatsa (Bean) didn't arrive. Please hand over 70 more seeds, and keep 4,780.
      Take them as evenly as you can from your 10 plants. If your seed is already mixed, stir it well first.

      Leave it at the front desk.

      https://app.example/batches/{beans}

      """
    expect only_letter(since, "Bo").contains("hand over 80 more seeds, and keep 0.")
    expect since.outgoing_calls("MAIL Cy@example.com").is_empty()
  })
}

test "after an outage, a grower is only mailed the request that's still awaited" with scenarios {
  is_bo_in = each(false, true)
  play(() => {
    Season { librarian, beans, .. } = unconfirmed_season()
    set_peer("smtp", :down)
    review_and_confirm(librarian, beans)
    count_all(librarian, beans, [("Ann", 150), ("Bo", 300), ("Cy", 0)])
    librarian.send(topping_up(librarian, beans))
    if is_bo_in { count_all(librarian, beans, [("Bo", 30)]) }
    power_loss()
    since = checkpoint()
    set_peer("smtp", :ok)
    start([])
    wait(1h)
    expect only_letter(since, "Ann").contains("hand over 70 more seeds")
    expect since.outgoing_calls("MAIL Cy@example.com").is_empty()
    if is_bo_in {
      expect since.outgoing_calls("MAIL Bo@example.com").is_empty()
    } else {
      expect only_letter(since, "Bo").contains("hand over 80 more seeds")
    }
  })
}
