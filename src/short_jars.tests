import calls { ExportCall }
import test_tabs { BrowserTab, css }
import server/scenarios { TestClient, checkpoint, wait }
import ../share/status { Status }
import ./desk { Season }
import ./handover { confirmed_season, count_all, counting, enter_count }
import ./main { play }

fn seen_shortfall(librarian: TestClient, batch_id: Str) -> Seen<Shortfall> {
  shown = librarian.send(Server.desk.sheet(batch_id)).shortfall
  Seen.of(shown else Shortfall { handed_over: [] })
}

pub fn finishing(librarian: TestClient, batch_id: Str) -> ExportCall<()> {
  Server.short_jars.finish(batch_id, seen_shortfall(librarian, batch_id))
}

fn status(librarian: TestClient, batch_id: Str) -> Status {
  librarian.send(Server.desk.sheet(batch_id)).batch.status
}

// The jar's label without its variety and date, or "" if there's none.
fn label(desk: BrowserTab) -> Text {
  desk.texts(css(".next-step b"))
    .join("")
    .replace("Bean, Hidatsa · ", "")
    .replace(" · Mar 1, 2027", "")
}

test "a short jar is finished as it is, and labeled with what came in" with scenarios, test_tabs {
  (fewest_plants, wanted) = each((50, " (50 wanted)"), (31, " (31 wanted)"), (30, ""))
  play(() => {
    Season { librarian, beans, .. } = confirmed_season(fewest_plants: fewest_plants)
    wait(1m)
    since = checkpoint()
    count_all(librarian, beans, [("Ann", 150), ("Bo", 300), ("Cy", 0)])
    desk = librarian.open_tab("/desk/{beans}")
    expect label(desk) == ""
    desk.click("Finish as it is")
    expect desk.has_text(
      css("dialog"),
      "The jar has 450 seeds from 30 plants{wanted}. Nobody is mailed",
    )
    desk.click("Finish it")
    expect label(desk) == "450 seeds from 30 plants{wanted} · as varied as 30 plants · 2 growers"
    expect status(librarian, beans).label == "In the library"
    wait(1m)
    for name in ["Ann", "Bo", "Cy"] {
      expect since.outgoing_calls("MAIL {name}@example.com").is_empty()
    }

    enter_count(desk, "Cy", "12")
    expect status(librarian, beans).label == "Short" and label(desk) == ""
  })
}

test "finishing is undone by a tick or a count that changes, even if it's changed back"
    with scenarios {
  (name, was, came, expected) = each<(Str, Int, Int?, Status)>(
    ("Cy", 0, 0, :complete),
    ("Bo", 300, 300, :complete),
    ("Cy", 0, 1, :short),
    ("Bo", 300, none, :confirmed),
  )
  play(() => {
    Season { librarian, beans, .. } = confirmed_season()
    count_all(librarian, beans, [("Ann", 150), ("Bo", 300), ("Cy", 0)])
    librarian.send(finishing(librarian, beans))
    librarian.send(counting(librarian, beans, name, came))
    expect status(librarian, beans) == expected
    librarian.send(counting(librarian, beans, name, was))
    expect status(librarian, beans) == if came == was { Status.complete } else { Status.short }
  })
}

test "an empty jar has no label" with scenarios, test_tabs {
  play(() => {
    Season { librarian, beans, cy, .. } = confirmed_season()
    count_all(librarian, beans, [("Ann", 0), ("Bo", 0), ("Cy", 0)])
    expect cy.send(finishing(librarian, beans)) fails e and e.kind is :forbidden
    desk = librarian.open_tab("/desk/{beans}")
    desk.click("Finish as it is")
    desk.click("Finish it")
    expect desk.is_visible("No seed came in") and label(desk) == ""
    expect status(librarian, beans) is :complete
  })
}
