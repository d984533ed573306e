import test_tabs { css }
import server/scenarios { wait }
import ./helpers/accounts { disabling, invited, joined }
import ./helpers/growers { changing, own_return, reporting, split, withdrawing }
import ./helpers/librarians { putting_back, review_and_confirm, setting_aside }
import ./helpers/seasons { Season, Setup, open_season }
import ./main { play }

test "a librarian sets a return aside, its grower is told why, and it's put back"
    with scenarios, test_tabs {
  play(() => {
    Season { librarian, beans, bo, .. } = open_season(Setup { bo_saved: 400 })
    tab = librarian.open_tab("/desk/{beans}")
    tab.click("Review the blend")
    tab.click("Set aside Bo's return")
    tab.type("Reason", "These look like Calypso.")
    tab.click("Set it aside")
    expect tab.texts(css(".hand-over")) == ["450", "0", "150"]
    expect tab.texts(css(".chart .name")) == ["Ann", "Cy"]
    expect tab.texts(css(".stats dt + dd")) == ["600", "40", "17 plants", "4,950"]
    expect tab.texts(css(".changes li")) == ["Bo's return was set aside."]

    theirs = bo.open_tab("/")
    expect theirs.texts(css(".packet .part")) == ["Your return has been set aside. See why →"]
    theirs.click("Hidatsa")
    expect theirs.texts(css(".division dd")) == ["0", "400"]
    expect theirs.has_text(css(".alert"), "These look like Calypso.")

    tab.click("Review it again")
    tab.click("Put back Bo's return")
    expect tab.texts(css(".hand-over")) == ["150", "300", "150"]
    expect tab.texts(css(".changes li")) == ["Bo's return was put back."]
  })
}

test "a grower can't get round it by withdrawing and reporting again" with scenarios {
  play(() => {
    Season { librarian, beans, ann, bo, .. } = open_season()
    librarian.send(setting_aside(librarian, beans, "Ann"))
    ann.send(withdrawing(ann, beans))
    ann.send(reporting(beans, 5_000, 10))
    _ = bo.send(changing(bo, beans, 900, 20))
    review_and_confirm(librarian, beans)
    expect split(ann, beans) == (0, 5_000) and split(bo, beans) == (450, 450)
  })
}

test "a return isn't set aside by a grower, unseen, or once it's confirmed" with scenarios {
  play(() => {
    Season { librarian, beans, ann, bo, .. } = open_season()
    call = setting_aside(librarian, beans, "Ann")
    expect bo.send(call) fails e and e.kind is :forbidden
    _ = ann.send(changing(ann, beans, 500, 10))
    expect librarian.send(call) fails e and e.message == has_changed
    review_and_confirm(librarian, beans)
    expect librarian.send(setting_aside(librarian, beans, "Ann")) fails e
      and e.message.contains("confirmed")
  })
}

test "a return isn't put back by a grower, unseen, or once it's confirmed" with scenarios {
  play(() => {
    Season { librarian, beans, ann, bo, .. } = open_season()
    librarian.send(setting_aside(librarian, beans, "Bo"))
    call = putting_back(librarian, beans, "Bo")
    for grower in [ann, bo] { expect grower.send(call) fails e and e.kind is :forbidden }
    _ = bo.send(changing(bo, beans, 500, 20))
    expect librarian.send(call) fails e and e.message == has_changed
    review_and_confirm(librarian, beans)
    expect librarian.send(putting_back(librarian, beans, "Bo")) fails e
      and e.message.contains("confirmed")
    expect split(bo, beans) == (0, 500)
  })
}

test "a late Put back doesn't undo another librarian's newer reason" with scenarios {
  play(() => {
    Season { librarian, beans, bo, .. } = open_season(Setup { bo_saved: 400 })
    (liz, _) = invited("liz", :librarian)
    librarian.send(setting_aside(librarian, beans, "Bo", reason: "The count looks high"))
    late = putting_back(librarian, beans, "Bo")
    liz.send(putting_back(liz, beans, "Bo"))
    liz.send(setting_aside(liz, beans, "Bo", reason: "Crossed with Calypso"))
    expect librarian.send(late) fails e and e.message == has_changed
    expect split(bo, beans) == (0, 400)
  })
}

test "a late Put back doesn't bring back a grower who has just been disabled" with scenarios {
  play(() => {
    Season { librarian, beans, ann, .. } = open_season()
    (liz, _) = invited("liz", :librarian)
    librarian.send(setting_aside(librarian, beans, "Bo", reason: "The count looks high"))
    late = putting_back(librarian, beans, "Bo")
    _ = liz.send(disabling(liz, "Bo"))
    expect librarian.send(late) fails e and e.message == has_changed
    expect split(ann, beans) == (450, 4_550)
  })
}

test "a librarian who is typing a reason is told that another has just given one"
    with scenarios, test_tabs {
  play(() => {
    Season { librarian, beans, bo, .. } = open_season()
    (liz, _) = invited("liz", :librarian)
    tab = librarian.open_tab("/desk/{beans}")
    tab.click("Set aside Bo's return")
    tab.type("Reason", "The count looks high")
    liz.send(setting_aside(liz, beans, "Bo", reason: "Crossed with Calypso"))
    wait(15s)
    expect tab.is_visible("It's already set aside: Crossed with Calypso")
    tab.click("Set it aside")
    expect own_return(bo, beans).why_set_aside == "Crossed with Calypso"

    // Once they've been told, they may still replace it.
    tab.click("Set it aside")
    expect own_return(bo, beans).why_set_aside == "The count looks high"
  })
}

test "a reason that's being typed stays when its row moves to the next page"
    with scenarios, test_tabs {
  set_time_limit(2m)
  play(() => {
    Season { librarian, beans, cy, .. } = open_season()
    for i in 0..22 { joined("Al{i}").send(reporting(beans, 90, 3)) }
    tab = librarian.open_tab("/desk/{beans}")
    tab.click("Set aside Cy's return")
    tab.type("Reason", "These look like Calypso.")
    joined("Abe").send(reporting(beans, 90, 3))
    wait(15s)
    expect not tab.texts(css(".grower b")).has("Cy")
    expect tab.is_visible("Set it aside")
    tab.click("Set it aside")
    expect own_return(cy, beans).why_set_aside == "These look like Calypso."
  })
}

test "a return that's withdrawn while a reason is typed isn't set aside" with scenarios, test_tabs {
  play(() => {
    Season { librarian, beans, ann, .. } = open_season()
    tab = librarian.open_tab("/desk/{beans}")
    tab.click("Set aside Ann's return")
    expect tab.is_visible("They saved 5,000 seeds from 10 plants.")
      and tab.is_visible("Their note: From the south plot.")
    tab.type("Reason", "Crossed")
    ann.send(withdrawing(ann, beans))
    wait(15s)
    tab.click("Set it aside")
    expect tab.has_text(css("dialog"), "That return has been withdrawn.")
  })
}

test "a reason that was begun for one grower isn't offered for another" with scenarios, test_tabs {
  leaving = each("cancel", "reload", "back")
  play(() => {
    Season { librarian, beans, .. } = open_season()
    tab = librarian.open_tab("/desk/{beans}")
    tab.click("Set aside Ann's return")
    tab.type("Reason", "Ann's shed is damp.")
    wait(5s)
    match leaving {
      "cancel" => tab.click("Cancel")
      "reload" => tab.reload()
      else => {
        tab.visit("/desk")
        tab.back()
      }
    }

    tab.click("Set aside Bo's return")
    expect tab.value("Reason") == ""
  })
}
