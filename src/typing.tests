// Screens follow other people's changes, and that mustn't take away what someone is typing.
import test_tabs { BrowserTab }
import server/scenarios { wait }
import ./helpers/accounts { disabling, invited, joined }
import ./helpers/growers { reporting, withdrawing }
import ./helpers/librarians {
  calling_off, counting, finishing, review_and_confirm, set_target, setting_aside, topping_up,
}
import ./helpers/seasons { Season, open_season, short_season }
import ./main { play }

table Form   | field: Str {
  new_batch  | "Variety's name"
  plan       | "How to hand seed over"
  reason     | "Reason"
  new_return | "Note for the librarian"
  own_return | "Note for the librarian"
}

type Meanwhile =
  | page_fills
  | cy_withdraws
  | cy_is_set_aside
  | cy_is_disabled
  | new_target
  | confirmed
  | called_off

fn tab_with(form: Form, library: Season) -> BrowserTab {
  Season { librarian, beans, bo, .. } = library
  (tab, button) = match form {
    :new_batch => (librarian.open_tab("/desk"), "Open a batch")
    :plan => (librarian.open_tab("/desk/{beans}"), "Edit batch")
    :reason => (librarian.open_tab("/desk/{beans}"), "Set aside Cy's return")
    :new_return => return joined("Di").open_tab("/batches/{beans}")
    :own_return => (bo.open_tab("/batches/{beans}"), "Change my return")
  }

  tab.click(button)
  tab
}

test "what's typed in a form stays, whatever others do" with scenarios, test_tabs {
  set_time_limit(5m)
  form = Form.all[each(0..Form.all.size)]
  meanwhile = Meanwhile.all[each(0..Meanwhile.all.size)]
  play(() => {
    (library, (liz, _)) = (open_season(), invited("liz", :librarian))
    Season { beans, cy, .. } = library
    tab = tab_with(form, library)
    tab.type(form.field, "Half a thought")

    match meanwhile {
      :page_fills => for i in 0..25 { joined("Al{i}").send(reporting(beans, 90, 3)) }
      :cy_withdraws => cy.send(withdrawing(cy, beans))
      :cy_is_set_aside => liz.send(setting_aside(liz, beans, "Cy"))
      :cy_is_disabled => _ = liz.send(disabling(liz, "Cy"))
      :new_target => set_target(liz, beans, 500, 20)
      :confirmed => review_and_confirm(liz, beans)
      :called_off => liz.send(calling_off(liz, beans))
    }

    wait(15s)
    if form is :new_return and meanwhile is :confirmed | :called_off {
      // It can never be sent now, and the page says why in its place.
      expect tab.is_visible("This batch has closed, so it isn't taking any more returns.")
    } else {
      expect tab.is_visible(form.field) and tab.value(form.field) == "Half a thought"
    }
  })
}

test "a count that's being typed stays, whatever others do to the jar" with scenarios, test_tabs {
  meanwhile = each(0..4)
  play(() => {
    (Season { librarian, beans, .. }, (liz, _)) = (short_season(), invited("liz", :librarian))
    tab = librarian.open_tab("/desk/{beans}")
    tab.click("Count Cy's seed")
    tab.type("Seeds that came", "12")
    match meanwhile {
      0 => liz.send(counting(liz, beans, "Cy", 150))
      1 => _ = liz.send(disabling(liz, "Cy"))
      2 => liz.send(topping_up(liz, beans))
      else => liz.send(finishing(liz, beans))
    }

    wait(15s)
    expect tab.is_visible("Seeds that came") and tab.value("Seeds that came") == "12"
  })
}

test "a number to hold back that's being typed stays, whatever others do to the jar"
    with scenarios, test_tabs {
  meanwhile = each(0..3)
  play(() => {
    Season { librarian, beans, ann, .. } = short_season()
    tab = ann.open_tab("/batches/{beans}")
    tab.click("Change what I hold back")
    tab.type("Seeds to hold back", "12")
    calls = [
      counting(librarian, beans, "Cy", 150),
      topping_up(librarian, beans),
      finishing(librarian, beans),
    ]
    librarian.send(calls[meanwhile])
    wait(15s)
    expect tab.is_visible("Seeds to hold back") and tab.value("Seeds to hold back") == "12"
  })
}

test "a count that was begun for one grower isn't offered for another" with scenarios, test_tabs {
  play(() => {
    Season { librarian, beans, .. } = short_season()
    tab = librarian.open_tab("/desk/{beans}")
    tab.click("Count Cy's seed")
    tab.type("Seeds that came", "12")
    tab.reload()
    tab.click("Count Ann's seed")
    expect tab.value("Seeds that came") == ""
  })
}
