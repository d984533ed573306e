import calls { Seen }
import test_tabs { css }
import server/scenarios { TestClient, becomes_true }
import ./desk
import ./helpers/accounts { joined, signed_in }
import ./helpers/growers { figures_for, reporting }
import ./helpers/librarians {
  calling_off, count_all, counting, enter_count, line_of, open_beans, review_and_confirm, reviewing,
  set_target,
}
import ./helpers/seasons { Lopsided, Season, Setup, confirmed_season, lopsided, open_season }
import ./main { play }

test "a grower is told what to hand over, until the librarian ticks it off"
    with scenarios, test_tabs {
  play(() => {
    Season { librarian, beans, bo, .. } = open_season(Setup { bo_saved: 400 })
    review_and_confirm(librarian, beans)
    (home, desk) = (bo.open_tab("/"), librarian.open_tab("/desk/{beans}"))
    expect home.texts(css(".due .packet .part")) == ["Hand over 300 and keep 100."]
    expect home.is_visible("Leave it at the front desk.")

    desk.click("Received from Bo")
    expect desk.has_text(
      css(".next-step"),
      "300 of 600 seeds have come in. Still to come: Ann and Cy.",
    )
    expect becomes_true(15s, () => home.count(css(".due")) == 0)
    expect home.texts(css(".past .outcome")) == ["You gave 300 and kept 100."]
    home.click("Hidatsa")
    expect home.texts(css(".division dd")) == ["300", "0", "100"]
    expect home.is_visible("The library has your seed. Thank you!")
      and not home.is_visible("Change my return")

    for name in ["Ann", "Cy"] { desk.click("Received from {name}") }
    expect desk.has_text(
      css(".next-step"),
      "Bean, Hidatsa · 600 seeds from 60 plants · 3 growers · Mar 1, 2027",
    )
    desk.click("Received from Cy")
    expect desk.has_text(css(".next-step"), "450 of 600 seeds have come in. Still to come: Cy.")
  })
}

test "a grower is warned that a change would restart the review" with scenarios, test_tabs {
  play(() => {
    Season { librarian, beans, bo, .. } = open_season()
    librarian.send(reviewing(librarian, beans))
    expect bo.open_tab("/batches/{beans}").has_text(css(".alert"), "they'll review it again")
  })
}

test "only a librarian ticks seed off, and only what a confirmed blend takes" with scenarios {
  play(() => {
    Season { librarian, beans, ann, .. } = open_season()
    ticking = counting(librarian, beans, "Ann", 150)
    expect librarian.send(ticking) fails e and e.message.contains("once its blend is confirmed")
    review_and_confirm(librarian, beans)
    expect ann.send(ticking) fails e and e.kind is :forbidden
    expect librarian.send(Server.handover.count_in(beans, "nobody", Seen.of(0), 1)) fails e
      and e.message.contains("takes no seed")
  })
}

test "a grower who was still editing when the blend was confirmed is told so"
    with scenarios, test_tabs {
  play(() => {
    Season { librarian, beans, bo, .. } = open_season(Setup { bo_saved: 400 })
    tab = bo.open_tab("/batches/{beans}")
    tab.click("Change my return")
    tab.type("Seeds saved", "250")
    review_and_confirm(librarian, beans)
    tab.click("Save")
    expect tab.is_visible("This batch has been confirmed, so it can't be changed.")
    tab.click("Cancel")
    expect tab.texts(css(".division dd")) == ["0", "300", "100"]
  })
}

test "a batch doesn't wait for a grower whose share rounds to nothing" with scenarios, test_tabs {
  play(() => {
    Season { librarian, beans, ann, .. } = open_season()
    set_target(librarian, beans, 2, 2)
    review_and_confirm(librarian, beans)
    expect librarian.send(counting(librarian, beans, "Ann", 0)) fails e
      and e.message.contains("takes no seed")

    desk = librarian.open_tab("/desk/{beans}")
    for name in ["Bo", "Cy"] { desk.click("Received from {name}") }
    expect desk.is_visible("All the seed is in") and not desk.is_visible("Received from Ann")
    expect ann.open_tab("/batches/{beans}").has_text(css(".alert"), "None of your seed goes")
    expect advice_at(ann, "/batches/{beans}").is_empty()
  })
}

test "a jar's label only counts the growers whose seed is in it" with scenarios, test_tabs {
  play(() => {
    Season { librarian, beans, ann, .. } = open_season()
    set_target(librarian, beans, 2, 2)
    review_and_confirm(librarian, beans)
    desk = librarian.open_tab("/desk/{beans}")
    for name in ["Bo", "Cy"] { desk.click("Received from {name}") }
    expect desk.has_text(css(".next-step"), "2 seeds from 2 plants · 2 growers")
    expect ann.open_tab("/batches/{beans}").has_text(css("aside"), "2 growers have seed in it.")
  })
}

test "a lopsided blend is confirmed and labeled as what it is" with scenarios, test_tabs {
  play(() => {
    Lopsided { librarian, beans, .. } = lopsided()
    desk = librarian.open_tab("/desk/{beans}")
    expect desk.texts(css(".hand-over")) == ["981", "19"]
    expect desk.has_text(css(".lopsided"), "only as varied as 1 plant.")
    desk.click("Review the blend")
    desk.click("Confirm the blend")
    expect desk.has_text(
      css("dialog"),
      "It takes 1,000 seeds from 20 plants. It's lopsided, and only as varied as 1 plant. Each",
    )
    desk.click("Confirm it")
    for name in ["Ann", "Bo"] { desk.click("Received from {name}") }
    expect desk.texts(css(".next-step b")) == [
      "Bean, Hidatsa · 1,000 seeds from 20 plants · as varied as 1 plant · 2 growers · Mar 1, 2027",
    ]
  })
}

// Cy's shortage leaves the season's 60 plants as varied as 48.
test "an uneven blend is only called lopsided if it's less varied than its target"
    with scenarios, test_tabs {
  (fewest_plants, in_question, on_label) = each(
    (48, "", ""),
    (49, "It's lopsided, and only as varied as 48 plants. ", "as varied as 48 plants · "),
  )
  play(() => {
    Season { librarian, beans, .. } = open_season()
    set_target(librarian, beans, 600, fewest_plants)
    desk = librarian.open_tab("/desk/{beans}")
    desk.click("Review the blend")
    desk.click("Confirm the blend")
    expect desk.has_text(css("dialog"), "from 60 plants. {in_question}Each grower")
    desk.click("Confirm it")
    for name in ["Ann", "Bo", "Cy"] { desk.click("Received from {name}") }
    expect desk.has_text(css(".next-step"), "600 seeds from 60 plants · {on_label}3 growers")
  })
}

test "a grower's page says to take seed from each plant, while that seed is awaited"
    with scenarios, test_tabs {
  is_home = each(false, true)
  play(() => {
    Lopsided { librarian, beans, ann, bo } = lopsided()
    address: Text = if is_home { "/" } else { "/batches/{beans}" }
    expect advice_at(bo, address).is_empty()
    review_and_confirm(librarian, beans)
    expect advice_at(bo, address) == [
      "Take them as evenly as you can from your 19 plants. If your seed is already mixed, stir it well first.",
    ]
    expect advice_at(ann, address).is_empty()
    librarian.open_tab("/desk/{beans}").click("Received from Bo")
    expect advice_at(bo, address).is_empty()
  })
}

fn advice_at(grower: TestClient, address: Str) -> List<Text> {
  tab = grower.open_tab(address)
  advice = tab.texts(css(".how-to-take"))
  tab.close()
  advice
}

// ## Seed that comes short

test "a grower who comes short is no longer awaited, and the totals follow what came"
    with scenarios, test_tabs {
  play(() => {
    Season { librarian, beans, bo, cy, .. } = confirmed_season()
    count_all(librarian, beans, [("Ann", 150), ("Cy", 0)])
    desk = librarian.open_tab("/desk/{beans}")
    expect desk.has_text(css(".next-step"), "150 of 600 seeds have come in. Still to come: Bo.")
    expect figures_for(bo, beans) == "0 300 80" and figures_for(cy, beans) == "0 0 150"
    expect not bo.open_tab("/batches/{beans}").screen().contains("final")
    expect cy.open_tab("/").texts(css(".past .outcome")) == ["You gave 0 and kept 150."]

    desk.click("Received from Bo")
    expect desk.has_text(css(".next-step"), "450 of 600 seeds have come in, from 30 plants.")
    expect librarian.open_tab("/desk").texts(css("tbody tr > *"))
      == ["Hidatsa", "Bean", "Short", "2", "30 / 20", "5,530 / 600", "Mar 1, 2027"]

    // Twelve seeds can't stand for more than twelve of Cy's plants.
    count_all(librarian, beans, [("Cy", 12)])
    expect figures_for(cy, beans) == "12 0 138"
    expect bo.open_tab("/batches/{beans}").texts(css("aside .gauge b")) == ["42", "5,530"]

    librarian.send(counting(librarian, beans, "Cy", none))
    expect figures_for(cy, beans) == "0 150 0"
    expect librarian.send(Server.desk.sheet(beans)).batch.status is :awaiting_seed
  })
}

test "a count is of no more than was asked for, and the whole amount is a tick"
    with scenarios, test_tabs {
  play(() => {
    Season { librarian, beans, cy, .. } = confirmed_season()
    expect librarian.send(counting(librarian, beans, "Cy", 151)) fails e
      and e.message == "They were only asked for 150 seeds."
    expect cy.send(counting(librarian, beans, "Cy", 100)) fails e and e.kind is :forbidden
    expect line_of(librarian, beans, "Cy").tally?.came is none

    count_all(librarian, beans, [("Cy", 100), ("Cy", 150), ("Ann", 150), ("Bo", 300)])
    expect librarian.send(Server.desk.sheet(beans)).batch.status is :complete
    desk = librarian.open_tab("/desk/{beans}")
    expect desk.is_checked("Received from Cy")
    expect desk.texts(css(".next-step b"))
      == ["Bean, Hidatsa · 600 seeds from 60 plants · 3 growers · Mar 1, 2027"]
  })
}

test "nothing is counted in a batch that's open or called off" with scenarios {
  (is_called_off, came) = (each(false, true), each(some(0), some(100), none))
  play(() => {
    Season { librarian, beans, .. } = open_season()
    if is_called_off { librarian.send(calling_off(librarian, beans)) }
    expect librarian.send(counting(librarian, beans, "Cy", came)) fails e
      and e.message.contains("once its blend is confirmed")
  })
}

test "a librarian enters a count, corrects it and clears it, and the sheet follows"
    with scenarios, test_tabs {
  play(() => {
    Season { librarian, beans, .. } = confirmed_season()
    desk = librarian.open_tab("/desk/{beans}")
    desk.click("Received from Ann")
    enter_count(desk, "Cy", "12")
    expect desk.texts(css(".hand-over")) == ["150", "300", "150"]
    expect desk.texts(css(".came")) == ["150", "0", "12"]
    expect desk.texts(css("tbody tr:has(.badge.warning) .grower b")) == ["Cy"]
    expect not desk.is_checked("Received from Cy")

    // Bo's 300 are awaited, so they count. 462² / (150² / 10 + 300² / 20 + 12² / 12) is 31.6.
    expect desk.texts(css(".stats dt + dd")) == ["462", "42", "32 plants", "5,068"]
    expect desk.texts(css(".chart .rate")) == ["10 × 15.0", "20 × 15.0", "30 × 0.4"]
    expect desk.texts(css("tbody tr:has(.grower) > :nth-child(7)")) == ["4,850", "80", "138"]

    enter_count(desk, "Cy", "150")
    expect desk.is_checked("Received from Cy") and not desk.is_visible("Came short")

    enter_count(desk, "Cy", "0")
    desk.click("Count Cy's seed")
    expect desk.has_text(css(".asked"), "They were asked for 150 seeds. It's recorded that 0 came.")
    desk.click("Clear the count")
    expect desk.has_text(
      css(".next-step"),
      "150 of 600 seeds have come in. Still to come: Bo and Cy.",
    )
    expect desk.count(css("dialog")) == 0
  })
}

test "a count that's too large, negative, a fraction or blank is refused"
    with scenarios, test_tabs {
  (typed, message) = each(
    ("151", "They were only asked for 150 seeds."),
    ("-1", "Enter a whole number of seeds, or 0 if none are coming."),
    ("1.5", "whole number"),
    (" ", "This is required."),
  )
  play(() => {
    Season { librarian, beans, .. } = confirmed_season()
    count_all(librarian, beans, [("Cy", 100)])
    desk = librarian.open_tab("/desk/{beans}")
    enter_count(desk, "Cy", typed)
    expect desk.has_text(css("dialog .field-error"), message)
    expect line_of(librarian, beans, "Cy").tally?.came == 100
  })
}

test "a grower's three figures are side by side on a phone, however long they are"
    with scenarios, test_tabs {
  set_time_limit(2m)
  (saved, size) = each((5_000, 150), (100_000_000, 20), (100_000_000, 50_000_000))
  play(() => {
    (librarian, ann) = (signed_in("admin"), joined("Ann"))
    beans = open_beans(librarian, seeds: size)
    ann.send(reporting(beans, saved, 20))
    review_and_confirm(librarian, beans)
    tab = ann.open_tab("/batches/{beans}")
    for width in [320, 390] {
      tab.resize(width, 800)
      boxes = tab.bounding_boxes(css(".division dd"))
      expect boxes.size == 3 and not tab.overflows_horizontally(css(".division"))
      for i in 1..3 {
        expect (boxes[i].y - boxes[0].y).abs() < 0.5
        expect boxes[i].x > boxes[i - 1].x + boxes[i - 1].width
      }
    }
  })
}
