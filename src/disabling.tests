// What disabling a grower, and enabling them again, does to the batches that they have seed in.
import test_tabs { css }
import server/scenarios { TestClient, becomes_true, checkpoint, wait }
import ./desk
import ./helpers/accounts { disabling, enabling, id_of, invited, joined, signed_in }
import ./helpers/growers { changing, reporting, split }
import ./helpers/librarians {
  calling_off, confirming, open_beans, putting_back, review_and_confirm, reviewing, set_target,
  setting_aside,
}
import ./helpers/races { race }
import ./helpers/seasons { Season, open_season }
import ./main { play }
import ./people

data Pair { librarian: TestClient, beans: Text, ann: TestClient, bo: TestClient }

// The batch needs 600 seeds from 50 plants, and Ann and Bo have 30 plants each.
fn pair_in_review() -> Pair {
  (librarian, ann, bo) = (signed_in("admin"), joined("Ann"), joined("Bo"))
  beans = open_beans(librarian, fewest_plants: 50)
  for grower in [ann, bo] { grower.send(reporting(beans, 900, 30)) }
  librarian.send(reviewing(librarian, beans))
  Pair { librarian, beans, ann, bo }
}

test "disabling a grower during a review takes their plants out of the blend"
    with scenarios, test_tabs {
  play(() => {
    Pair { librarian, beans, ann, .. } = pair_in_review()
    late = confirming(librarian, beans)
    _ = librarian.send(disabling(librarian, "Bo"))
    for call in [late, confirming(librarian, beans)] {
      expect librarian.send(call) fails e and e.message.contains("Review it again.")
    }

    tab = librarian.open_tab("/desk/{beans}")
    expect tab.texts(css(".changes li")) == ["Bo's return was set aside."]
    expect tab.texts(css(".grower:has(.badge) b")) == ["Bo"]
    expect tab.is_visible("Account disabled")
      and tab.is_visible("Set aside: This account was disabled.")
    expect tab.has_text(css(".next-step"), "It needs 20 more parent plants.")
    expect split(ann, beans) == (600, 300)
  })
}

test "a disabled grower's seed can be put back and blended, though they aren't mailed"
    with scenarios, test_tabs {
  play(() => {
    Pair { librarian, beans, .. } = pair_in_review()
    _ = librarian.send(disabling(librarian, "Bo"))
    tab = librarian.open_tab("/desk/{beans}")
    tab.click("Put back Bo's return")
    expect tab.texts(css(".hand-over")) == ["300", "300"]

    put_back = librarian.send(Server.desk.sheet(beans))
    _ = librarian.send(disabling(librarian, "Bo"))
    expect librarian.send(Server.desk.sheet(beans)) == put_back

    since = checkpoint()
    tab.click("Review it again")
    tab.click("Confirm the blend")
    expect tab.has_text(css("dialog"), "Bo won't be mailed, since their account is disabled.")
    tab.click("Confirm it")
    wait(1m)
    expect since.outgoing_calls("MAIL Ann@example.com").size == 1
    expect since.outgoing_calls("MAIL Bo@example.com").is_empty()

    for name in ["Ann", "Bo"] { tab.click("Received from {name}") }
    expect tab.texts(css(".next-step b"))
      == ["Bean, Hidatsa · 600 seeds from 60 plants · 2 growers · Mar 1, 2027"]
  })
}

test "disabling leaves closed batches and earlier reasons alone, and enabling puts nothing back"
    with scenarios, test_tabs {
  play(() => {
    (librarian, ann, cy) = (signed_in("admin"), joined("Ann"), joined("Cy"))
    ids = ["Confirmed", "Weevily", "Drawn on", "Also drawn on", "Called off"].map(
      name => open_beans(librarian, name: name)
    )
    for id in ids {
      for grower in [ann, cy] { grower.send(reporting(id, 900, 30)) }
    }

    review_and_confirm(librarian, ids[0])
    librarian.send(setting_aside(librarian, ids[1], "Cy", reason: "Weevils"))
    librarian.send(reviewing(librarian, ids[1]))
    librarian.send(calling_off(librarian, ids[4]))

    tab = librarian.open_tab("/desk")
    disabled: Text? = "This account was disabled."
    expected: List<(Int, Text?)> = [
      (300, none),
      (0, "Weevils"),
      (0, disabled),
      (0, disabled),
      (0, none),
    ]
    for is_disabled in [true, false] {
      _ = librarian.send(Server.people.set_disabled(id_of(librarian, "Cy"), is_disabled))
      sheets = ids.map(id => librarian.send(Server.desk.sheet(id)))
      expect sheets.map(it => (it.lines[1].original_share, it.lines[1].state.why_set_aside))
        == expected
      expect sheets.map(it => it.batch.status)
        == [:awaiting_seed, :in_review, :ready, :ready, :called_off]
      for id in ids {
        tab.visit("/desk/{id}")
        expect tab.texts(css(".grower:has(.badge) b")).join(" ")
          == if is_disabled { "Cy" } else { "" }
      }
    }

    theirs = signed_in("Cy").open_tab("/batches/{ids[2]}")
    expect theirs.texts(css(".division dd")) == ["0", "900"]
    expect theirs.has_text(css(".alert"), "This account was disabled.")
  })
}

test "an open page follows a disabling and an enabling that change no return"
    with scenarios, test_tabs {
  play(() => {
    Season { librarian, beans, .. } = open_season()
    review_and_confirm(librarian, beans)
    tab = librarian.open_tab("/desk/{beans}")
    _ = librarian.send(disabling(librarian, "Bo"))
    expect becomes_true(15s, () => tab.is_visible("Account disabled"))
    _ = librarian.send(enabling(librarian, "Bo"))
    expect becomes_true(15s, () => not tab.is_visible("Account disabled"))
  })
}

test "the question before Confirm names just the disabled growers whom it takes seed from"
    with scenarios, test_tabs {
  // Ann's share of two seeds is nothing.
  (size, put_back, said) = each(
    (600, "", "Each grower"),
    (600, "Ann", "Ann won't be mailed, since their account is disabled. Each other grower"),
    (
      600,
      "Ann Bo",
      "Ann and Bo won't be mailed, since their accounts are disabled. Each other grower",
    ),
    (2, "Ann Bo", "Bo won't be mailed, since their account is disabled. Each other grower"),
  )
  play(() => {
    Season { librarian, beans, cy, .. } = open_season()
    _ = cy.send(changing(cy, beans, 900, 30))
    set_target(librarian, beans, size, 2)
    for name in ["Ann", "Bo"] {
      _ = librarian.send(disabling(librarian, name))
      if put_back.contains(name) { librarian.send(putting_back(librarian, beans, name)) }
    }

    tab = librarian.open_tab("/desk/{beans}")
    tab.click("Review the blend")
    tab.click("Confirm the blend")
    expect tab.has_text(css("dialog"), "plants. {said} is mailed their share, and nothing can")
  })
}

test "nothing is set aside if the disabling is refused" with scenarios {
  play(() => {
    Season { librarian, beans, ann, .. } = open_season()
    (liz, _) = invited("liz", :librarian)
    librarian.send(reporting(beans, 900, 30))
    before = librarian.send(Server.desk.sheet(beans))
    expect liz.send(disabling(liz, "admin")) fails e and e.kind is :forbidden
    expect ann.send(disabling(liz, "Bo")) fails e and e.kind is :forbidden
    expect librarian.send(Server.desk.sheet(beans)) == before
  })
}

test "if a disabling races a confirmation, the blend is either confirmed first or not at all"
    with scenarios {
  set_time_limit(2m)
  play(() => {
    Pair { librarian, beans, ann, .. } = pair_in_review()
    (liz, _) = invited("liz", :librarian)
    (confirmation, removal) = (confirming(librarian, beans), disabling(liz, "Bo"))
    saved = race(librarian, confirmation, liz, removal)
    expect saved[1]
    expect split(ann, beans) == if saved[0] { (300, 600) } else { (600, 300) }
  })
}

test "a report that races its grower's disabling doesn't get into the blend" with scenarios {
  set_time_limit(2m)
  is_slow = each(false, true)
  play(() => {
    (librarian, bo) = (signed_in("admin"), joined("Bo"))
    (beans, removal) = (open_beans(librarian), disabling(librarian, "Bo"))
    saved = race(bo, reporting(beans, 900, 30), librarian, removal, is_first_slow: is_slow)
    sheet = librarian.send(Server.desk.sheet(beans))
    expect saved[1] and sheet.lines.size == if saved[0] { 1 } else { 0 }
    expect sheet.blend.shares.is_empty()
  })
}
