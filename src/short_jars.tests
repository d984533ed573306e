import test_tabs { BrowserTab, css }
import server/scenarios { TestClient, checkpoint, power_loss, set_peer, start, wait }
import ../share/status { Status }
import ./desk
import ./helpers/accounts { disabling, enabling, invited, joined, signed_in }
import ./helpers/growers { changing, figures_for, holding, only_letter, reporting, split }
import ./helpers/librarians {
  count_all, counting, enter_count, finishing, open_beans, review_and_confirm, set_target,
  setting_aside, topping_up,
}
import ./helpers/races { race }
import ./helpers/seasons {
  Season, Setup, confirmed_season, count_cy_short, open_season, short_season,
}
import ./main { play }

fn status(librarian: TestClient, batch_id: Str) -> Status {
  librarian.send(Server.desk.sheet(batch_id)).batch.status
}

// The jar's label without its variety and date, or "" if there's none.
fn label(desk: BrowserTab) -> Text {
  desk.texts(css(".next-step b"))
    .join("")
    .replace("Bean, Hidatsa · ", "")
    .replace(" · Mar 1, 2027", "")
}

test "a short jar is finished as it is, and labeled with what came in" with scenarios, test_tabs {
  (fewest_plants, wanted) = each((50, " (50 wanted)"), (31, " (31 wanted)"), (30, ""))
  play(() => {
    Season { librarian, beans, .. } = confirmed_season(Setup { fewest_plants: fewest_plants })
    wait(1m)
    since = checkpoint()
    count_cy_short(librarian, beans)
    desk = librarian.open_tab("/desk/{beans}")
    expect label(desk) == ""
    desk.click("Finish as it is")
    expect desk.has_text(
      css("dialog"),
      "The jar has 450 seeds from 30 plants{wanted}. Nobody is mailed",
    )
    desk.click("Finish it")
    expect label(desk) == "450 seeds from 30 plants{wanted} · as varied as 30 plants · 2 growers"
    expect status(librarian, beans).label == "In the library"
    wait(1m)
    for name in ["Ann", "Bo", "Cy"] {
      expect since.outgoing_calls("MAIL {name}@example.com").is_empty()
    }

    enter_count(desk, "Cy", "12")
    expect status(librarian, beans).label == "Short" and label(desk) == ""
  })
}

test "finishing is undone by a tick or a count that changes, even if it's changed back"
    with scenarios {
  (name, was, came, expected) = each<(Str, Int, Int?, Status)>(
    ("Cy", 0, 0, :complete),
    ("Bo", 300, 300, :complete),
    ("Cy", 0, 1, :short),
    ("Bo", 300, none, :awaiting_seed),
  )
  play(() => {
    Season { librarian, beans, .. } = short_season()
    librarian.send(finishing(librarian, beans))
    librarian.send(counting(librarian, beans, name, came))
    expect status(librarian, beans) == expected
    librarian.send(counting(librarian, beans, name, was))
    expect status(librarian, beans) == if came == was { Status.complete } else { Status.short }
  })
}

test "an empty jar has no label" with scenarios, test_tabs {
  play(() => {
    Season { librarian, beans, cy, .. } = confirmed_season()
    count_all(librarian, beans, [("Ann", 0), ("Bo", 0), ("Cy", 0)])
    expect cy.send(finishing(librarian, beans)) fails e and e.kind is :forbidden
    desk = librarian.open_tab("/desk/{beans}")
    desk.click("Finish as it is")
    desk.click("Finish it")
    expect desk.is_visible("No seed came in") and label(desk) == ""
    expect status(librarian, beans) is :complete
  })
}

// ## Topping up

test "nothing is topped up or finished while a grower is awaited" with scenarios {
  play(() => {
    Season { librarian, beans, .. } = confirmed_season()
    count_all(librarian, beans, [("Ann", 150), ("Cy", 0)])
    for call in [topping_up(librarian, beans), finishing(librarian, beans)] {
      expect librarian.send(call) fails e and e.message.contains("nobody is awaited")
    }
  })
}

test "only those whom a top-up asks are mailed" with scenarios {
  play(() => {
    Season { librarian, beans, ann, .. } = short_season()
    (liz, _) = invited("liz", :librarian)
    wait(1m)
    since = checkpoint()
    expect ann.send(topping_up(librarian, beans)) fails e and e.kind is :forbidden
    liz.send(topping_up(liz, beans))
    wait(1m)
    expect only_letter(since, "Ann").replace("\r", "") == """
      Some seed for Hidatsa (Bean) didn't arrive. Please hand over 70 more seeds, and keep 4,780.
      Take them as evenly as you can from your 10 plants. If your seed is already mixed, stir it well first.

      If other seed doesn't arrive, we may ask for some of what you keep, but never for what you hold back.

      Leave it at the front desk.

      https://app.example/batches/{beans}

      """
    expect only_letter(since, "Bo").contains("hand over 80 more seeds, and keep 0.")
    expect since.outgoing_calls("MAIL Cy@example.com").is_empty()
  })
}

test "after an outage, a grower is only mailed the request that's still awaited" with scenarios {
  is_bo_in = each(false, true)
  play(() => {
    Season { librarian, beans, .. } = open_season()
    set_peer("smtp", :down)
    review_and_confirm(librarian, beans)
    count_cy_short(librarian, beans)
    librarian.send(topping_up(librarian, beans))
    if is_bo_in { count_all(librarian, beans, [("Bo", 30)]) }
    power_loss()
    since = checkpoint()
    set_peer("smtp", :ok)
    start([])
    wait(1h)
    expect only_letter(since, "Ann").contains("hand over 70 more seeds")
    expect since.outgoing_calls("MAIL Cy@example.com").is_empty()
    if is_bo_in {
      expect since.outgoing_calls("MAIL Bo@example.com").is_empty()
    } else {
      expect only_letter(since, "Bo").contains("hand over 80 more seeds")
    }
  })
}

fn asks(desk: BrowserTab) -> Text { desk.texts(css(".asks")).join("") }
fn lacking(desk: BrowserTab) -> Text { desk.texts(css(".lacking")).join("") }

fn press_top_up(desk: BrowserTab) {
  desk.click("Top up the jar")
  desk.click("Top it up")
}

fn tick(desk: BrowserTab, names: [Str]) {
  for name in names { desk.click("Received from {name}") }
}

test "a librarian tops a jar up, and its growers are counted in as before"
    with scenarios, test_tabs {
  play(() => {
    Season { librarian, beans, ann, cy, .. } = short_season()
    desk = librarian.open_tab("/desk/{beans}")
    expect asks(desk) == "A top-up would ask Ann for 70 more and Bo for 80 more."
      and lacking(desk) == ""
    desk.click("Top up the jar")
    expect desk.has_text(
      css("dialog"),
      "The jar would have 600 seeds from 30 plants, and be as varied as 30 plants.",
    )
    expect desk.has_text(css("dialog"), "All the earlier ticks and counts become final.")
    desk.click("Top it up")
    expect desk.has_text(
      css(".next-step"),
      "450 of 600 seeds have come in. Still to come: Ann and Bo.",
    )
    expect desk.texts(css(".stats dt + dd")) == ["600", "30", "30 plants", "4,930"]
    expect not desk.is_checked("Received from Ann") and not desk.is_visible("Received from Cy")

    expect figures_for(ann, beans) == "150 70 4,780" and figures_for(cy, beans) == "0 0 150"
    home = ann.open_tab("/")
    expect home.is_visible("Time to hand over") and home.count(css(".due .how-to-take")) == 1
    expect home.texts(css(".due .part"))
      == ["Some seed didn't arrive. You've handed over 150. Hand over 70 more and keep 4,780."]
    expect cy.open_tab("/").count(css(".due")) == 0

    tick(desk, ["Ann", "Bo"])
    expect label(desk) == "600 seeds from 30 plants · as varied as 30 plants · 2 growers"
    expect ann.open_tab("/").texts(css(".past .outcome")) == ["You gave 220 and kept 4,780."]
  })
}

test "a top-up that comes short is followed by another" with scenarios, test_tabs {
  play(() => {
    Season { librarian, beans, bo, .. } = short_season()
    desk = librarian.open_tab("/desk/{beans}")
    press_top_up(desk)
    enter_count(desk, "Bo", "30")
    for came in [some(0), some(12), none] {
      expect librarian.send(counting(librarian, beans, "Cy", came)) fails e
        and e.message.contains("final")
    }

    tick(desk, ["Ann"])
    expect asks(desk) == "A top-up would ask Ann for 50 more."
    wait(1m)
    since = checkpoint()
    press_top_up(desk)
    wait(1m)
    expect only_letter(since, "Ann").contains("hand over 50 more seeds, and keep 4,730.")
    expect since.outgoing_calls("MAIL Bo@example.com").is_empty()

    tick(desk, ["Ann"])
    expect figures_for(bo, beans) == "330 0 50"
    expect label(desk) == "600 seeds from 30 plants · as varied as 28 plants · 2 growers"
    expect desk.texts(css(".hand-over")) == ["150", "300", "150"]
    expect desk.texts(css(".top-ups")) == ["70 + 50", "80", ""]
    expect desk.texts(css(".came")) == ["270", "330", "0"]
  })
}

// The grower holds this many back until the blend is confirmed. Returns the librarian's page.
fn confirm_and_release(library: Season, grower: TestClient, held_back: Int) -> BrowserTab {
  _ = grower.send(holding(grower, library.beans, held_back))
  review_and_confirm(library.librarian, library.beans)
  _ = grower.send(holding(grower, library.beans, 0))
  library.librarian.open_tab("/desk/{library.beans}")
}

test "a top-up asks nothing of someone who has already given more per plant"
    with scenarios, test_tabs {
  play(() => {
    library = open_season()
    Season { librarian, beans, cy, .. } = library
    _ = cy.send(changing(cy, beans, 1_500, 30))
    desk = confirm_and_release(library, cy, 1_500)
    expect desk.texts(css(".hand-over")) == ["220", "380", "0"]
    count_all(librarian, beans, [("Ann", 220), ("Bo", 0)])
    wait(1m)
    expect asks(desk) == "A top-up would ask Cy for 380 more."

    since = checkpoint()
    desk.click("Top up the jar")
    expect desk.has_text(
      css("dialog"),
      "The jar would have 600 seeds from 40 plants, and be as varied as 37 plants.",
    )
    desk.click("Top it up")
    wait(1m)
    expect only_letter(since, "Cy").contains("hand over 380 more seeds, and keep 1,120.")
    for name in ["Ann", "Bo"] {
      expect since.outgoing_calls("MAIL {name}@example.com").is_empty()
    }
  })
}

test "a top-up draws on the plants that the jar lacks" with scenarios, test_tabs {
  play(() => {
    library = open_season()
    Season { librarian, beans, ann, bo, cy } = library
    set_target(librarian, beans, 20, 20)
    for grower in [ann, bo, cy] { _ = grower.send(changing(grower, beans, 500, 10)) }
    desk = confirm_and_release(library, cy, 500)
    expect desk.texts(css(".hand-over")) == ["10", "10", "0"]
    count_all(librarian, beans, [("Ann", 10), ("Bo", 0)])
    wait(15s)
    expect asks(desk) == "A top-up would ask Cy for 10 more." and lacking(desk) == ""
    press_top_up(desk)
    expect split(cy, beans) == (10, 490) and split(ann, beans) == (0, 490)
  })
}

test "a top-up raises those whom it asks to one level" with scenarios, test_tabs {
  play(() => {
    library = open_season()
    desk = confirm_and_release(library, library.bo, 100)
    expect desk.texts(css(".hand-over")) == ["170", "280", "150"]
    count_all(library.librarian, library.beans, [("Ann", 170), ("Bo", 280), ("Cy", 70)])
    wait(15s)
    expect asks(desk) == "A top-up would ask Ann for 7 more and Bo for 73 more."
  })
}

test "a top-up needs the batch's fewest plants" with scenarios, test_tabs {
  play(() => {
    Season { librarian, beans, .. } = short_season(Setup { fewest_plants: 50 })
    desk = librarian.open_tab("/desk/{beans}")
    expect lacking(desk) == "It can't be topped up, since 20 plants would be lacking."
    expect not desk.is_visible("Top up the jar")
    expect librarian.send(topping_up(librarian, beans)) fails e
      and e.message.contains("20 plants would be lacking")

    desk.click("Finish as it is")
    desk.click("Finish it")
    enter_count(desk, "Cy", "12")
    expect lacking(desk) == "It can't be topped up, since 8 plants would be lacking."
    enter_count(desk, "Cy", "25")
    expect asks(desk) == "A top-up would ask Ann for 45 more and Bo for 80 more."
    press_top_up(desk)
    tick(desk, ["Ann", "Bo"])
    expect label(desk) == "600 seeds from 55 plants · as varied as 33 plants · 3 growers"
  })
}

test "a jar that everyone left short can only be finished" with scenarios, test_tabs {
  play(() => {
    Season { librarian, beans, .. } = confirmed_season()
    count_all(librarian, beans, [("Ann", 100), ("Bo", 200), ("Cy", 0)])
    desk = librarian.open_tab("/desk/{beans}")
    expect asks(desk) == "Nobody can be asked for more."
    expect lacking(desk) == "It can't be topped up, since 300 seeds would be lacking."
    desk.click("Finish as it is")
    desk.click("Finish it")
    expect desk.is_visible("Finished as it is")
    expect label(desk) == "300 seeds from 30 plants · as varied as 30 plants · 2 growers"
  })
}

test "a top-up asks nothing of a grower who is set aside or disabled" with scenarios, test_tabs {
  play(() => {
    Season { librarian, beans, .. } = open_season()
    joined("Di").send(reporting(beans, 9_000, 40))
    librarian.send(setting_aside(librarian, beans, "Di"))
    review_and_confirm(librarian, beans)
    count_cy_short(librarian, beans)
    desk = librarian.open_tab("/desk/{beans}")
    expect asks(desk) == "A top-up would ask Ann for 70 more and Bo for 80 more."

    desk.click("Top up the jar")
    _ = librarian.send(disabling(librarian, "Ann"))
    desk.click("Top it up")
    wait(15s)
    expect status(librarian, beans) is :short
    expect lacking(desk) == "It can't be topped up, since 70 seeds would be lacking."

    _ = librarian.send(enabling(librarian, "Ann"))
    wait(15s)
    expect asks(desk) == "A top-up would ask Ann for 70 more and Bo for 80 more."
      and lacking(desk) == ""
  })
}

// Mail is down at first, so Di's letter that all her seed is hers would come after her top-up's.
test "a grower whose share rounded to nothing can be asked" with scenarios, test_tabs {
  play(() => {
    librarian = signed_in("admin")
    beans = open_beans(librarian, seeds: 2, fewest_plants: 2)
    for name in ["Ann", "Bo", "Cy", "Di", "Ed"] { joined(name).send(reporting(beans, 100, 5)) }
    set_peer("smtp", :down)
    review_and_confirm(librarian, beans)
    desk = librarian.open_tab("/desk/{beans}")
    expect desk.texts(css(".hand-over")) == ["1", "1", "0", "0", "0"]
    expect librarian.send(counting(librarian, beans, "Cy", 0)) fails e
      and e.message.contains("takes no seed")

    enter_count(desk, "Ann", "0")
    tick(desk, ["Bo"])
    expect asks(desk) == "A top-up would ask Cy for 1 more."
    press_top_up(desk)
    enter_count(desk, "Cy", "0")
    expect asks(desk) == "A top-up would ask Di for 1 more."
    press_top_up(desk)

    since = checkpoint()
    set_peer("smtp", :ok)
    wait(15m)
    expect only_letter(since, "Di").contains("Please hand over 1 more seed, and keep 99.")
    expect only_letter(since, "Ed").contains("It takes none of your seed")
    tick(desk, ["Di"])
    expect label(desk) == "2 seeds from 2 plants · as varied as 2 plants · 2 growers"
  })
}

test "a tick or a count from a page that hasn't shown the top-up is refused"
    with scenarios, test_tabs {
  (is_tick, has_caught_up) = (each(true, false), each(false, true))
  play(() => {
    Season { librarian, beans, ann, .. } = confirmed_season()
    desk = invited("liz", :librarian).0.open_tab("/desk/{beans}")
    if not is_tick {
      desk.click("Count Ann's seed")
      desk.type("Seeds that came", "60")
    }

    if not has_caught_up { desk.set_network(:offline) }
    count_cy_short(librarian, beans)
    librarian.send(topping_up(librarian, beans))
    wait(5s)
    expect desk.has_text(
      css(".next-step"),
      if has_caught_up { "450 of 600" } else { "Ann, Bo, and Cy" },
    )
    desk.click(if is_tick { "Received from Ann" } else { "Save the count" })
    desk.set_network(:ok)
    wait(20s)
    expect figures_for(ann, beans) == "150 70 4,780"
    expect not desk.is_checked("Received from Ann")
    if not has_caught_up {
      expect desk.screen().contains("This jar has just been topped up.")
    }

    // They've now been told, and can try again.
    desk.click(if is_tick { "Received from Ann" } else { "Save the count" })
    expect figures_for(ann, beans) == if is_tick { "220 0 4,780" } else { "210 0 4,790" }
  })
}

test "a question that was asked before a count changed decides nothing" with scenarios, test_tabs {
  (button, answer) = each(("Top up the jar", "Top it up"), ("Finish as it is", "Finish it"))
  (pause, is_cleared_first) = (each(0s, 15s), each(false, true))
  play(() => {
    Season { librarian, beans, .. } = short_season()
    desk = invited("liz", :librarian).0.open_tab("/desk/{beans}")
    desk.click(button)
    if is_cleared_first { librarian.send(counting(librarian, beans, "Cy", none)) }
    wait(pause)
    count_all(librarian, beans, [("Cy", 25)])
    wait(pause)
    if desk.is_visible(answer) { desk.click(answer) }
    wait(15s)
    expect status(librarian, beans) is :short
    expect asks(desk) == "A top-up would ask Ann for 45 more and Bo for 80 more."
  })
}

test "if librarians decide about a jar at once, just one of them goes through" with scenarios {
  set_time_limit(2m)
  rival = each(0..3)
  play(() => {
    Season { librarian, beans, ann, .. } = short_season()
    (liz, _) = invited("liz", :librarian)
    topping = topping_up(librarian, beans)
    rivals = [topping_up(liz, beans), finishing(liz, beans), counting(liz, beans, "Cy", 150)]
    saved = race(librarian, topping, liz, rivals[rival])
    expect saved[0] != saved[1]
    expect split(ann, beans) == if saved[0] or rival == 0 { (70, 4_780) } else { (0, 4_850) }
  })
}

test "a top-up is saved once, even if the server crashes or its disk fails" with scenarios {
  set_time_limit(2m)
  play(() => {
    Season { librarian, beans, ann, .. } = short_season()
    (same_press, call) =
      (librarian.with_header("idempotency-key", "k1"), topping_up(librarian, beans))
    _ = simulate(() => same_press.post_call(call))
    same_press.send(call)
    expect split(ann, beans) == (70, 4_780)
    expect librarian.send(Server.desk.sheet(beans)).round == 1
  })
}
