import test_tabs { css }
import server/scenarios { becomes_true, kill, start }
import ./helpers/accounts { joined, signed_in }
import ./helpers/growers { changing, reporting, split, withdrawing }
import ./helpers/librarians { open_beans }
import ./main { play }

test "a grower's share follows everyone's returns" with scenarios {
  play(() => {
    (beans, ann, bo) = (open_beans(signed_in("admin")), joined("ann"), joined("bo"))
    ann.send(reporting(beans, 1_000, 10))
    expect split(ann, beans) == (600, 400)
    bo.send(reporting(beans, 500, 20))
    expect split(ann, beans) == (200, 800) and split(bo, beans) == (400, 100)
    _ = bo.send(changing(bo, beans, 250, 20))
    expect split(ann, beans) == (350, 650) and split(bo, beans) == (250, 0)
    bo.send(withdrawing(bo, beans))
    expect split(ann, beans) == (600, 400) and bo.send(Server.returns.mine()).is_empty()
  })
}

test "seed of another variety doesn't make up a shortage" with scenarios {
  play(() => {
    (librarian, ann) = (signed_in("admin"), joined("ann"))
    (hidatsa, calypso) = (open_beans(librarian), open_beans(librarian, name: "Calypso"))
    ann.send(reporting(hidatsa, 100, 5))
    ann.send(reporting(calypso, 9_000, 50))
    shown = ann.send(Server.returns.mine()).map(it => it.batch)
    expect shown.map(it => (it.totals.seeds, it.totals.parent_plants, it.status))
      == [(9_000, 50, :ready), (100, 5, :collecting)]
  })
}

test "a second return, or one for no batch, is refused" with scenarios {
  play(() => {
    (beans, ann) = (open_beans(signed_in("admin")), joined("ann"))
    ann.send(reporting(beans, 100, 5))
    expect ann.send(reporting(beans, 200, 5)) fails e and e.message.contains("already have")
    expect ann.send(reporting("peas", 200, 5)) fails e and e.message == "There's no such batch."
  })
}

test "impossible counts are refused, even without the page" with scenarios {
  (seeds, plants) = each((0, 0), (-5, 1), (5, 0), (5, 6), (100_000_001, 1))
  play(() => {
    (beans, ann) = (open_beans(signed_in("admin")), joined("ann"))
    var call = reporting(beans, 77_777, 55_555)
    call.body = call.body.replace("77777", "{seeds}").replace("55555", "{plants}")
    expect ann.send(call) fails e and e.kind is :invalid
    expect ann.send(Server.returns.mine()).is_empty()
  })
}

test "a return that's sent again after a restart is saved once" with scenarios {
  play(() => {
    (beans, ann) = (open_beans(signed_in("admin")), joined("ann"))
    same_call = ann.with_header("idempotency-key", "k1")
    same_call.send(reporting(beans, 1_000, 10))
    kill()
    start([])
    same_call.send(reporting(beans, 1_000, 10))
    expect split(ann, beans) == (600, 400)
  })
}

// ## Through the page

test "a grower reports their seed, and watches their share change" with scenarios, test_tabs {
  play(() => {
    (beans, tab) = (open_beans(signed_in("admin")), joined("ann").open_tab("/"))
    tab.click("Hidatsa")
    expect tab.is_visible("If you can, keep each plant's seed apart.")
    tab.type("Seeds saved", "1,000")
    tab.type("Plants they came from", "10")
    tab.set_network(each(:ok, :lost_reply(1)))
    tab.click("Report my seed")
    expect becomes_true(45s, () => tab.texts(css(".division dd")) == ["600", "400"])
    expect tab.texts(css(".gauge .figure")) == ["10 of 20 needed", "1,000 of 600 needed"]
    expect tab.attribute(css(".gauge:not(.met) .fill"), "style") == "width: 50%;"

    joined("bo").send(reporting(beans, 500, 20))
    expect becomes_true(15s, () => tab.texts(css(".division dd")) == ["200", "800"])
    expect tab.count(css(".seed.given")) == 10 and tab.count(css(".seed")) == 50
    expect tab.is_visible("You saved 1,000 seeds from 10 plants.")
    tab.visit("/")
    expect tab.texts(css(".packet .part")) == ["So far, you'd hand over 200 and keep 800."]
    expect tab.is_visible("Bean · 2 growers")
  })
}

test "swapped counts are explained, and what was typed stays" with scenarios, test_tabs {
  play(() => {
    tab = joined("ann").open_tab("/batches/{open_beans(signed_in("admin"))}")
    tab.type("Seeds saved", "10")
    tab.type("Plants they came from", "400")
    tab.click("Report my seed")
    expect tab.has_text(css("form"), "There can't be more plants than seeds.")
    expect tab.value("Plants they came from") == "400"
  })
}

test "a grower changes their return, and then withdraws it" with scenarios, test_tabs {
  play(() => {
    (beans, ann) = (open_beans(signed_in("admin")), joined("ann"))
    ann.send(reporting(beans, 1_000, 10))
    tab = ann.open_tab("/batches/{beans}")
    tab.click("Change my return")
    tab.type("Seeds saved", "750")
    tab.click("Save")
    expect tab.texts(css(".division dd")) == ["600", "150"]
    tab.click("Withdraw")
    tab.click("Withdraw it")
    expect tab.is_visible("Report my seed") and tab.value("Seeds saved") == ""
  })
}

test "each packet has the grower's share of its own batch" with scenarios, test_tabs {
  play(() => {
    (librarian, ann) = (signed_in("admin"), joined("ann"))
    ann.send(reporting(open_beans(librarian, seeds: 100, name: "Calypso"), 350, 5))
    ann.send(reporting(open_beans(librarian), 1_000, 10))
    _ = open_beans(librarian, name: "Tiger's Eye")
    expect ann.open_tab("/").texts(css(".packet .part")) == [
      "So far, you'd hand over 100 and keep 250.",
      "So far, you'd hand over 600 and keep 400.",
      "Grew this? Report your seed →",
    ]
  })
}
