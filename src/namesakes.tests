// Anyone may take any name, so a librarian tells growers apart by their email addresses.
import test_tabs { css }
import server/scenarios { TestClient, checkpoint, kill, start, wait }
import ./desk
import ./helpers/accounts { disabling, id_of, joined, rename, signed_in }
import ./helpers/growers { changing, own_return, reporting, withdrawing }
import ./helpers/librarians { open_beans, review_and_confirm, reviewing }
import ./helpers/seasons { Season, Setup, open_season, short_season }
import ./main { play }
import ./people

test "two growers of one name are told apart, but only for a librarian" with scenarios, test_tabs {
  play(() => {
    (librarian, ann, bo, cy) = (signed_in("admin"), joined("ann"), joined("bo"), joined("cy"))
    beans = open_beans(librarian)
    for (grower, name) in [(ann, "Ann"), (bo, "Bo"), (cy, "ann")] {
      rename(grower, name)
      grower.send(reporting(beans, 900, 30))
    }

    (theirs, since) = (bo.open_tab("/batches/{beans}"), checkpoint())
    review_and_confirm(librarian, beans)
    tab = librarian.open_tab("/desk/{beans}")
    expect tab.texts(css(".grower b")) == ["ann", "Ann", "Bo"]
    expect tab.texts(css(".grower .email"))
      == ["cy@example.com", "ann@example.com", "bo@example.com"]
    expect tab.has_text(
      css(".next-step"),
      "Still to come: Ann (ann@example.com), Bo, and ann (cy@example.com).",
    )

    wait(1m)
    theirs.visit("/")
    letters = since.outgoing_calls("MAIL bo@example.com")
    expect letters.size == 1 and theirs.received_text().contains("Hidatsa")
    for address in ["ann@example.com", "cy@example.com"] {
      expect not theirs.received_text().contains(address) and not letters[0].contains(address)
    }

    tab.click("Received from ann (cy@example.com)")
    expect own_return(cy, beans).step is :received and own_return(ann, beans).step is :hand_over
    expect tab.has_text(css(".next-step"), "Still to come: Ann (ann@example.com) and Bo.")
  })
}

test "the dialog for setting a return aside has its grower's address" with scenarios, test_tabs {
  play(() => {
    Season { librarian, beans, .. } = open_season()
    tab = librarian.open_tab("/desk/{beans}")
    tab.click("Set aside Bo's return")
    expect tab.texts(css("dialog hgroup > *")) == ["Set aside Bo's seed?", "Bo@example.com"]
  })
}

test "a top-up and the dialog for counting say which namesake they mean" with scenarios, test_tabs {
  play(() => {
    Season { librarian, beans, bo, .. } = short_season()
    rename(bo, "Ann")
    tab = librarian.open_tab("/desk/{beans}")
    expect tab.texts(css(".asks")) == [
      "A top-up would ask Ann (Ann@example.com) for 70 more and Ann (Bo@example.com) for 80 more.",
    ]
    tab.click("Count Ann (Bo@example.com)'s seed")
    expect tab.texts(css("dialog hgroup > *")) == ["How much of Ann's seed came?", "Bo@example.com"]
  })
}

test "what changed, and the question before Confirm, say which namesake they mean"
    with scenarios, test_tabs {
  play(() => {
    Season { librarian, beans, ann, bo, cy } = open_season(Setup { bo_saved: 400 })
    rename(cy, "Ann")
    librarian.send(reviewing(librarian, beans))
    _ = librarian.send(disabling(librarian, "Ann"))
    _ = bo.send(changing(bo, beans, 380, 20))
    cy.send(withdrawing(cy, beans))
    tab = librarian.open_tab("/desk/{beans}")
    expect tab.texts(css(".changes li")) == [
      "Ann (Ann@example.com)'s return was set aside.",
      "Bo changed 400 seeds from 20 plants to 380 seeds from 20 plants.",
      "Ann (Cy@example.com) withdrew 150 seeds from 30 plants.",
    ]

    tab.click("Put back Ann (Ann@example.com)'s return")
    tab.click("Review it again")
    tab.click("Confirm the blend")
    expect tab.has_text(css("dialog"), "Ann (Ann@example.com) won't be mailed")
  })
}

fn called(librarian: TestClient, batch_id: Str) -> List<Text> {
  librarian.send(Server.desk.sheet(batch_id)).lines.map(line => line.distinct_name)
}

test "capitals and spacing don't make another name, and other letters do" with scenarios {
  (other, is_same) = each(
    ("Ann Lee", true),
    (" ANN  lee ", true),
    ("AnnLee", true),
    ("Ann\u{a0}Lee\u{200b}", true),
    ("Ann Leek", false),
    ("Ann", false),
  )
  play(() => {
    Season { librarian, beans, ann, .. } = open_season()
    rename(ann, "Ann Lee")
    rename(joined("Di"), other)
    expect called(librarian, beans)
      == [if is_same { "Ann Lee (Ann@example.com)" } else { "Ann Lee" }, "Bo", "Cy"]
  })
}

test "any other account is a namesake, for as long as it has the name" with scenarios {
  play(() => {
    Season { librarian, beans, .. } = open_season()
    rename(librarian, "Ann")
    librarian.send(Server.people.invite("Bo", "guest@example.com", :grower))
    rename(joined("Di"), "Cy")
    _ = librarian.send(disabling(librarian, "Di"))
    kill()
    start([])
    expect called(librarian, beans)
      == ["Ann (Ann@example.com)", "Bo (Bo@example.com)", "Cy (Cy@example.com)"]

    rename(librarian, "Lee")
    librarian.send(Server.people.withdraw(id_of(librarian, "guest")))
    expect called(librarian, beans) == ["Ann", "Bo", "Cy (Cy@example.com)"]
  })
}

test "the longest name can be shared too" with scenarios {
  name = "\u{fb2c}".repeat(100)  // This letter is three in a name's key.
  play(() => {
    Season { librarian, beans, ann, bo, .. } = open_season()
    for grower in [ann, bo] { rename(grower, name) }
    shown: Text = "\u{2068}{name}\u{2069}"
    expect called(librarian, beans)
      == ["{shown} (Ann@example.com)", "{shown} (Bo@example.com)", "Cy"]
  })
}

test "a long address is wrapped to fit a phone" with scenarios, test_tabs {
  set_time_limit(2m)
  play(() => {
    Season { librarian, beans, .. } = open_season()
    mailbox = "annabel".repeat(8)
    namesake = joined(mailbox)
    rename(namesake, "Ann")
    namesake.send(reporting(beans, 900, 30))
    librarian.send(reviewing(librarian, beans))
    _ = librarian.send(disabling(librarian, mailbox))
    tab = librarian.open_tab("/desk/{beans}")
    tab.resize(390, 800)
    expect not tab.overflows_horizontally(css("html, .next-step, .grower"))
    tab.click("Put back Ann ({mailbox}@example.com)'s return")
    tab.click("Review it again")
    tab.click("Confirm the blend")
    expect not tab.overflows_horizontally(css("dialog"))
    tab.click("Confirm it")
    expect tab.has_text(css(".next-step"), "Still to come")
    expect not tab.overflows_horizontally(css("html, .next-step, .grower"))
  })
}
