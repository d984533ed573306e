import test_tabs { css }
import server/scenarios { TestClient, becomes_true }
import ./account { joined, signed_in }
import ./batches { open_beans }
import ./desk { Season, season }
import ./main { play }
import ./returns { reporting }
import ./reviews { review_and_confirm, reviewing, set_target }

test "a grower is told what to hand over, until the librarian ticks it off"
    with scenarios, test_tabs {
  play(() => {
    Season { librarian, beans, bo, .. } = season()
    review_and_confirm(librarian, beans)
    (home, desk) = (bo.open_tab("/"), librarian.open_tab("/desk/{beans}"))
    expect home.texts(css(".due .packet .part")) == ["Hand over 300 and keep 100."]
    expect home.is_visible("Leave it at the front desk.")

    desk.click("Received from Bo")
    expect desk.has_text(
      css(".next-step"),
      "300 of 600 seeds have come in. Still to come: Ann and Cy.",
    )
    expect becomes_true(15s, () => home.count(css(".due")) == 0)
    expect home.texts(css(".past .outcome")) == ["You gave 300 and kept 100."]
    home.click("Hidatsa")
    expect home.texts(css(".division dd")) == ["300", "100"]
    expect home.is_visible("The library has your seed. Thank you!")
      and not home.is_visible("Change my return")

    for name in ["Ann", "Cy"] { desk.click("Received from {name}") }
    expect desk.has_text(
      css(".next-step"),
      "Bean, Hidatsa · 600 seeds from 60 plants · 3 growers · Mar 1, 2027",
    )
    desk.click("Received from Cy")
    expect desk.has_text(css(".next-step"), "450 of 600 seeds have come in. Still to come: Cy.")
  })
}

test "a grower is warned that a change would restart the review" with scenarios, test_tabs {
  play(() => {
    Season { librarian, beans, bo, .. } = season()
    librarian.send(reviewing(librarian, beans))
    expect bo.open_tab("/batches/{beans}").has_text(css(".alert"), "they'll review it again")
  })
}

test "only a librarian ticks seed off, and only what a confirmed blend takes" with scenarios {
  play(() => {
    Season { librarian, beans, ann, .. } = season()
    ann_id = copy librarian.send(Server.desk.sheet(beans)).lines[0].grower_id
    ticking = Server.handover.set_received(beans, ann_id, true)
    expect librarian.send(ticking) fails e and e.message.contains("once its blend is confirmed")
    review_and_confirm(librarian, beans)
    expect ann.send(ticking) fails e and e.kind is :forbidden
    expect librarian.send(Server.handover.set_received(beans, "nobody", true)) fails e
      and e.message.contains("takes no seed")
  })
}

test "a grower who was still editing when the blend was confirmed is told so"
    with scenarios, test_tabs {
  play(() => {
    Season { librarian, beans, bo, .. } = season()
    tab = bo.open_tab("/batches/{beans}")
    tab.click("Change my return")
    tab.type("Seeds saved", "250")
    review_and_confirm(librarian, beans)
    tab.click("Save")
    expect tab.is_visible("This batch has been confirmed, so it can't be changed.")
    tab.click("Cancel")
    expect tab.texts(css(".division dd")) == ["300", "100"]
  })
}

test "a batch doesn't wait for a grower whose share rounds to nothing" with scenarios, test_tabs {
  play(() => {
    Season { librarian, beans, ann, .. } = season()
    set_target(librarian, beans, 2, 2)
    review_and_confirm(librarian, beans)
    ann_id = copy librarian.send(Server.desk.sheet(beans)).lines[0].grower_id
    expect librarian.send(Server.handover.set_received(beans, ann_id, true)) fails e
      and e.message.contains("takes no seed")

    desk = librarian.open_tab("/desk/{beans}")
    for name in ["Bo", "Cy"] { desk.click("Received from {name}") }
    expect desk.is_visible("All the seed is in") and not desk.is_visible("Received from Ann")
    expect ann.open_tab("/batches/{beans}").has_text(css(".alert"), "None of your seed goes")
    expect advice_at(ann, "/batches/{beans}").is_empty()
  })
}

test "a jar's label only counts the growers whose seed is in it" with scenarios, test_tabs {
  play(() => {
    Season { librarian, beans, ann, .. } = season()
    set_target(librarian, beans, 2, 2)
    review_and_confirm(librarian, beans)
    desk = librarian.open_tab("/desk/{beans}")
    for name in ["Bo", "Cy"] { desk.click("Received from {name}") }
    expect desk.has_text(css(".next-step"), "2 seeds from 2 plants · 2 growers")
    expect ann.open_tab("/batches/{beans}").has_text(css("aside"), "2 growers have seed in it.")
  })
}

pub data Lopsided { librarian: TestClient, beans: Text, ann: TestClient, bo: TestClient }

// The batch needs 1,000 seeds from 20 plants. Ann's one plant gives 981, and Bo's 19 give one each.
pub fn lopsided() -> Lopsided {
  (librarian, ann, bo) = (signed_in("admin"), joined("Ann"), joined("Bo"))
  beans = open_beans(librarian, seeds: 1_000)
  ann.send(reporting(beans, 5_000, 1))
  bo.send(reporting(beans, 19, 19))
  Lopsided { librarian, beans, ann, bo }
}

test "a lopsided blend is confirmed and labeled as what it is" with scenarios, test_tabs {
  play(() => {
    Lopsided { librarian, beans, .. } = lopsided()
    desk = librarian.open_tab("/desk/{beans}")
    expect desk.texts(css(".hand-over")) == ["981", "19"]
    expect desk.has_text(css(".lopsided"), "only as varied as 1 plant.")
    desk.click("Review the blend")
    desk.click("Confirm the blend")
    expect desk.has_text(
      css("dialog"),
      "It takes 1,000 seeds from 20 plants. It's lopsided, and only as varied as 1 plant. Each",
    )
    desk.click("Confirm it")
    for name in ["Ann", "Bo"] { desk.click("Received from {name}") }
    expect desk.texts(css(".next-step b")) == [
      "Bean, Hidatsa · 1,000 seeds from 20 plants · as varied as 1 plant · 2 growers · Mar 1, 2027",
    ]
  })
}

// Cy's shortage leaves the season's 60 plants as varied as 48.
test "an uneven blend is only called lopsided if it's less varied than its target"
    with scenarios, test_tabs {
  (fewest_plants, in_question, on_label) = each(
    (48, "", ""),
    (49, "It's lopsided, and only as varied as 48 plants. ", "as varied as 48 plants · "),
  )
  play(() => {
    Season { librarian, beans, .. } = season()
    set_target(librarian, beans, 600, fewest_plants)
    desk = librarian.open_tab("/desk/{beans}")
    desk.click("Review the blend")
    desk.click("Confirm the blend")
    expect desk.has_text(css("dialog"), "from 60 plants. {in_question}Each grower")
    desk.click("Confirm it")
    for name in ["Ann", "Bo", "Cy"] { desk.click("Received from {name}") }
    expect desk.has_text(css(".next-step"), "600 seeds from 60 plants · {on_label}3 growers")
  })
}

test "a grower's page says to take seed from each plant, while that seed is awaited"
    with scenarios, test_tabs {
  is_home = each(false, true)
  play(() => {
    Lopsided { librarian, beans, ann, bo } = lopsided()
    address: Text = if is_home { "/" } else { "/batches/{beans}" }
    expect advice_at(bo, address).is_empty()
    review_and_confirm(librarian, beans)
    expect advice_at(bo, address) == [
      "Take them as evenly as you can from your 19 plants. If your seed is already mixed, stir it well first.",
    ]
    expect advice_at(ann, address).is_empty()
    librarian.open_tab("/desk/{beans}").click("Received from Bo")
    expect advice_at(bo, address).is_empty()
  })
}

fn advice_at(grower: TestClient, address: Str) -> List<Text> {
  tab = grower.open_tab(address)
  advice = tab.texts(css(".how-to-take"))
  tab.close()
  advice
}
