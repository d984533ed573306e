import calls { Edit }
import test_tabs { BrowserTab, css }
import server/scenarios { becomes_true, kill, wait }
import ./desk
import ./helpers/accounts { invited, joined }
import ./helpers/growers { changing, reporting, split, withdrawing }
import ./helpers/librarians {
  confirming, open_beans, putting_back, review_and_confirm, reviewing, set_target, setting_aside,
}
import ./helpers/races { race }
import ./helpers/seasons { Season, Setup, open_season }
import ./main { play }
import ./people

test "a blend that's one plant or one seed short can't be reviewed or confirmed" with scenarios {
  (seeds, plants, lacking) = each((5_550, 61, "parent plants"), (5_551, 60, "seeds"))
  play(() => {
    Season { librarian, beans, .. } = open_season(Setup { bo_saved: 400 })
    set_target(librarian, beans, seeds, plants)
    expect librarian.send(reviewing(librarian, beans)) fails e
      and e.message == "This blend has too few {lacking}. It needs 1 more."
    expect librarian.send(confirming(librarian, beans)) fails e and e.kind is :invalid
    set_target(librarian, beans, 5_550, 60)
    review_and_confirm(librarian, beans)
  })
}

type Interruption = recount | note | there_and_back | withdrawal | newcomer | new_target

test "any change during a review calls for another" with scenarios {
  interruption = Interruption.all[each(0..Interruption.all.size)]
  play(() => {
    Season { librarian, beans, ann, cy, .. } = open_season()
    (late_review, late_confirm) = (reviewing(librarian, beans), confirming(librarian, beans))
    librarian.send(late_review)
    match interruption {
      :recount => _ = ann.send(changing(ann, beans, 4_999, 10))
      :note => _ = cy.send(changing(cy, beans, 150, 30, note: "They may have crossed."))
      :there_and_back => for seeds in [151, 150] { _ = cy.send(changing(cy, beans, seeds, 30)) }
      :withdrawal => cy.send(withdrawing(cy, beans))
      :newcomer => joined("Di").send(reporting(beans, 90, 3))
      :new_target => set_target(librarian, beans, 601, 20)
    }

    expect librarian.send(late_review) fails e and e.message.contains("just changed")
    for call in [late_confirm, confirming(librarian, beans)] {
      expect librarian.send(call) fails e and e.message == must_review_again
    }

    // A new review doesn't bring the old press of Confirm back to life.
    librarian.send(reviewing(librarian, beans))
    expect librarian.send(late_confirm) fails e and e.message == must_review_again
    librarian.send(confirming(librarian, beans))
  })
}

test "a review outlasts a restart, new instructions, an unchanged save and other batches"
    with scenarios {
  play(() => {
    Season { librarian, beans, bo, .. } = open_season(Setup { bo_saved: 400 })
    librarian.send(reviewing(librarian, beans))
    call = confirming(librarian, beans)
    _ = bo.send(changing(bo, beans, 400, 20))
    set_target(librarian, beans, 600, 20)
    bo.send(reporting(open_beans(librarian, name: "Calypso"), 900, 9))
    kill()
    scenarios.start([])
    librarian.send(call)
    expect split(bo, beans) == (300, 100)
  })
}

test "a grower can't start a review, or take one over" with scenarios {
  play(() => {
    Season { librarian, beans, ann, .. } = open_season()
    call = reviewing(librarian, beans)
    expect ann.send(call) fails e and e.kind is :forbidden
    expect librarian.send(Server.desk.sheet(beans)).batch.status is :ready
    librarian.send(call)
    expect ann.send(call) fails e and e.kind is :forbidden
    librarian.send(confirming(librarian, beans))
  })
}

test "a librarian who is made a grower can't confirm what they reviewed" with scenarios {
  play(() => {
    Season { librarian, beans, .. } = open_season()
    (liz, liz_id) = invited("liz", :librarian)
    liz.send(reviewing(liz, beans))
    _ = librarian.send(Server.people.set_role(liz_id, :grower))
    expect liz.send(confirming(librarian, beans)) fails e and e.kind is :forbidden
  })
}

test "only the librarian who reviewed a blend confirms it" with scenarios {
  play(() => {
    Season { librarian, beans, ann, .. } = open_season()
    (liz, _) = invited("liz", :librarian)
    librarian.send(reviewing(librarian, beans))
    expect ann.send(confirming(librarian, beans)) fails e and e.kind is :forbidden
    expect liz.send(confirming(liz, beans)) fails e and e.message.contains("yourself")
    review_and_confirm(liz, beans)
  })
}

test "a confirmed batch is closed, and the variety's next batch starts empty" with scenarios {
  play(() => {
    Season { librarian, beans, ann, .. } = open_season()
    review_and_confirm(librarian, beans)
    closed = "This batch has been confirmed, so it can't be changed."
    expect ann.send(changing(ann, beans, 20, 10)) fails e and e.message == closed
    for call in [withdrawing(ann, beans), reporting(beans, 90, 3), reviewing(librarian, beans)] {
      expect librarian.send(call) fails e and e.message == closed
    }

    expect set_target(librarian, beans, 700, 20) fails e and e.message == closed

    next_year = open_beans(librarian)
    ann.send(reporting(next_year, 700, 5))
    expect split(ann, beans) == (150, 4_850) and split(ann, next_year) == (600, 100)
  })
}

test "if a recount races a confirmation, just one of them goes through" with scenarios {
  set_time_limit(2m)
  play(() => {
    Season { librarian, beans, bo, .. } = open_season(Setup { bo_saved: 400 })
    librarian.send(reviewing(librarian, beans))
    (confirmation, recount) = (confirming(librarian, beans), changing(bo, beans, 100, 20))
    saved = race(librarian, confirmation, bo, recount)
    expect saved[0] != saved[1]
    expect split(bo, beans) == if saved[0] { (300, 100) } else { (100, 0) }
  })
}

test "a confirmation is saved once, even if the server crashes or its disk fails" with scenarios {
  set_time_limit(2m)
  play(() => {
    Season { librarian, beans, bo, .. } = open_season(Setup { bo_saved: 400 })
    librarian.send(reviewing(librarian, beans))
    (same_press, call) =
      (librarian.with_header("idempotency-key", "k1"), confirming(librarian, beans))
    _ = simulate(() => same_press.post_call(call))
    same_press.send(call)
    expect split(bo, beans) == (300, 100)
    expect bo.send(withdrawing(bo, beans)) fails e and e.message.contains("confirmed")
  })
}

test "a librarian isn't told that a withdrawal was undone" with scenarios {
  play(() => {
    Season { librarian, beans, bo, .. } = open_season()
    librarian.send(setting_aside(librarian, beans, "Bo"))
    librarian.send(reviewing(librarian, beans))
    bo.send(withdrawing(bo, beans))
    expect librarian.send(Server.desk.sheet(beans)).changes == [
      "The blend has the same returns. Perhaps a change was undone, or was to one that's set aside.",
    ]
  })
}

test "a librarian isn't told that a grower added seed which a colleague put back" with scenarios {
  play(() => {
    Season { librarian, beans, bo, .. } = open_season(Setup { bo_saved: 400 })
    librarian.send(setting_aside(librarian, beans, "Bo"))
    librarian.send(reviewing(librarian, beans))
    _ = bo.send(changing(bo, beans, 380, 20))
    (liz, _) = invited("liz", :librarian)
    liz.send(putting_back(liz, beans, "Bo"))
    expect librarian.send(Server.desk.sheet(beans)).changes
      == ["Bo's 380 seeds from 20 plants came into the blend."]
  })
}

// ## Through the page

fn comes_to_show(tab: BrowserTab, text: Str) -> Bool {
  becomes_true(45s, () => tab.is_visible(text))
}

test "a librarian is told what changed, reviews again, and confirms" with scenarios, test_tabs {
  play(() => {
    Season { librarian, beans, ann, bo, cy } = open_season(Setup { bo_saved: 400 })
    tab = librarian.open_tab("/desk/{beans}")
    tab.click("Review the blend")
    expect tab.is_visible("Confirm the blend")

    _ = ann.send(changing(ann, beans, 5_000, 10, note: "Some had rust."))
    _ = bo.send(changing(bo, beans, 380, 18))
    cy.send(withdrawing(cy, beans))
    joined("Di").send(reporting(beans, 90, 2))
    set_target(librarian, beans, 300, 25)
    expect becomes_true(15s, () => tab.count(css(".changes li")) == 5)
    expect tab.texts(css(".changes li")) == [
      "Ann's return was edited. Its counts are the same, so check its note.",
      "Bo changed 400 seeds from 20 plants to 380 seeds from 18 plants.",
      "Di's 90 seeds from 2 plants came into the blend.",
      "Cy withdrew 150 seeds from 30 plants.",
      "The target went from 600 seeds and 20 plants to 300 seeds and 25 plants.",
    ]
    expect not tab.is_visible("Confirm the blend")

    tab.click("Review it again")
    tab.click("Confirm the blend")
    expect tab.has_text(css("dialog"), "It takes 300 seeds from 30 plants.")
    tab.set_network(each(:ok, :lost_reply(1)))
    tab.click("Confirm it")
    expect comes_to_show(tab, "Confirmed by Admin") and not tab.is_visible("Edit batch")
    expect tab.texts(css(".hand-over")) == ["100", "180", "20"]
    expect tab.is_visible("Received from Di") and not tab.is_visible("Set aside Di's return")
  })
}

test "a change that overtakes a press of Confirm stops it" with scenarios, test_tabs {
  play(() => {
    Season { librarian, beans, bo, .. } = open_season()
    tab = librarian.open_tab("/desk/{beans}")
    tab.click("Review the blend")
    tab.click("Confirm the blend")
    tab.set_network(:late_request(2s))
    tab.click("Confirm it")
    _ = bo.send(changing(bo, beans, 100, 20))
    expect comes_to_show(tab, "Review it again")
    wait(5s)
    expect librarian.send(Server.desk.sheet(beans)).batch.status is :changed
  })
}

test "a change while the librarian is being asked takes the question away"
    with scenarios, test_tabs {
  play(() => {
    Season { librarian, beans, bo, .. } = open_season()
    tab = librarian.open_tab("/desk/{beans}")
    tab.click("Review the blend")
    tab.click("Confirm the blend")
    _ = bo.send(changing(bo, beans, 100, 20))
    expect comes_to_show(tab, "Review it again") and not tab.is_visible("Confirm it")
  })
}

test "a blend that falls short during its review says what it lacks" with scenarios, test_tabs {
  play(() => {
    Season { librarian, beans, ann, cy, .. } = open_season(Setup { bo_saved: 400 })
    set_target(librarian, beans, 600, 25)
    librarian.send(reviewing(librarian, beans))
    for grower in [ann, cy] { grower.send(withdrawing(grower, beans)) }
    tab = librarian.open_tab("/desk/{beans}")
    expect tab.has_text(
      css(".next-step"),
      "It needs 5 more parent plants. It's 200 seeds short of its size.",
    )
    expect tab.count(css(".next-step button")) == 0
    expect librarian.send(confirming(librarian, beans)) fails e and e.message == must_review_again
  })
}

test "a librarian whose batch only lacks seeds is told to make it smaller"
    with scenarios, test_tabs {
  play(() => {
    Season { librarian, beans, .. } = open_season()
    set_target(librarian, beans, 6_000, 20)
    expect librarian.open_tab("/desk/{beans}").has_text(
      css(".next-step"),
      "It's 470 seeds short of its size. To blend it now, edit the batch and make it smaller.",
    )
  })
}

test "a second librarian takes over a review, and the first is told" with scenarios, test_tabs {
  play(() => {
    Season { librarian, beans, .. } = open_season()
    first = librarian.open_tab("/desk/{beans}")
    first.click("Review the blend")
    second = invited("liz", :librarian).0.open_tab("/desk/{beans}")
    expect second.is_visible("Admin is reviewing this blend")
    second.click("Take over the review")
    expect comes_to_show(first, "liz is reviewing this blend")
    expect second.is_visible("Confirm the blend") and not first.is_visible("Confirm the blend")
  })
}
