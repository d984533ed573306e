// A page may be behind, and a request may arrive late. This tries each of a librarian's decisions
// after each thing that someone else could have done meanwhile.
import calls { ExportCall }
import server/scenarios { TestClient }
import ../share/seeds { Harvest, Target }
import ./desk
import ./helpers/accounts { disabling, enabling, invited }
import ./helpers/growers { changing, holding, withdrawing }
import ./helpers/librarians {
  calling_off, confirming, counting, finishing, putting_back, reviewing, set_target, setting_aside,
  topping_up,
}
import ./helpers/seasons { Season, Setup, open_season, short_season }
import ./main { play }

type Press = set_bo_aside | put_bo_back | review | confirm | call_off

type Meanwhile =
  | nothing
  | bo_recounts
  | bo_adds_a_note
  | bo_holds_back
  | bo_withdraws
  | bo_is_set_aside
  | bo_is_put_back
  | bo_is_disabled
  | ann_recounts
  | new_target

// What a press is a decision about. Each return is its counts, what's held back, its note and why
// it's set aside.
data Subject {
  target: Target?,
  returns: List<(Harvest, Int, Text, Text?)>,
  is_about_disabled: Bool,
}

fn subject_of(press: Press, librarian: TestClient, batch_id: Str) -> Subject {
  sheet = librarian.send(Server.desk.sheet(batch_id))
  is_about_bo = press is :set_bo_aside | :put_bo_back
  lines = sheet.lines.filter(line => not is_about_bo or line.name == "Bo")
  Subject {
    target: if is_about_bo { none } else { sheet.batch.target },
    returns: lines.map(line => (line.harvest, line.held_back, line.note, line.state.why_set_aside)),
    is_about_disabled: is_about_bo and lines.any(line => line.state.is_disabled),
  }
}

fn call_for(press: Press, librarian: TestClient, batch_id: Str) -> ExportCall<()> {
  match press {
    :set_bo_aside => setting_aside(librarian, batch_id, "Bo", reason: "Weevils")
    :put_bo_back => putting_back(librarian, batch_id, "Bo")
    :review => reviewing(librarian, batch_id)
    :confirm => confirming(librarian, batch_id)
    :call_off => calling_off(librarian, batch_id)
  }
}

test "a late press goes through exactly when what it's about is as it was shown" with scenarios {
  set_time_limit(3m)
  press = Press.all[each(0..Press.all.size)]
  meanwhile = Meanwhile.all[each(0..Meanwhile.all.size)]
  starts_set_aside = each(false, true)
  play(() => {
    Season { librarian, beans, ann, bo, .. } = open_season(Setup { bo_saved: 400 })
    (liz, _) = invited("liz", :librarian)
    if starts_set_aside {
      librarian.send(setting_aside(librarian, beans, "Bo", reason: "Damp"))
    }

    librarian.send(reviewing(librarian, beans))
    (shown, call) = (subject_of(press, librarian, beans), call_for(press, librarian, beans))

    match meanwhile {
      :nothing => {}
      :bo_recounts => _ = bo.send(changing(bo, beans, 450, 20))
      :bo_adds_a_note => _ = bo.send(changing(bo, beans, 400, 20, note: "Some had rust."))
      :bo_holds_back => _ = bo.send(holding(bo, beans, 10))
      :bo_withdraws => bo.send(withdrawing(bo, beans))
      :bo_is_set_aside => liz.send(setting_aside(liz, beans, "Bo", reason: "Crossed"))
      :bo_is_put_back => liz.send(putting_back(liz, beans, "Bo"))
      :bo_is_disabled => _ = liz.send(disabling(liz, "Bo"))
      :ann_recounts => _ = ann.send(changing(ann, beans, 4_000, 10))
      :new_target => set_target(liz, beans, 500, 20)
    }

    if subject_of(press, librarian, beans) == shown { return librarian.send(call) }
    before = librarian.send(Server.desk.sheet(beans))
    expect librarian.send(call) fails e and e.kind is :invalid | :not_found
    expect librarian.send(Server.desk.sheet(beans)) == before
  })
}

// ## A jar that's short

type JarPress = top_up | finish | count_ann

table JarMeanwhile   | lets_jar_be_decided: Bool | lets_ann_be_counted: Bool {
  nothing            | true                      | true
  cy_is_recounted    | false                     | true
  cy_is_cleared      | false                     | true
  cy_counts_the_same | true                      | true
  ann_is_disabled    | false                     | true
  ann_is_back        | true                      | true
  bo_holds_back      | false                     | true
  ann_holds_spare    | true                      | true
  cy_is_disabled     | true                      | true
  topped_up          | false                     | false
  short_again        | false                     | false
  finished           | false                     | true
}

test "a late press about a jar goes through exactly when that's as it was shown" with scenarios {
  set_time_limit(3m)
  press = JarPress.all[each(0..JarPress.all.size)]
  meanwhile = JarMeanwhile.all[each(0..JarMeanwhile.all.size)]
  play(() => {
    Season { librarian, beans, ann, bo, .. } = short_season()
    (liz, _) = invited("liz", :librarian)
    (call, goes_through) = match press {
      :top_up => (topping_up(librarian, beans), meanwhile.lets_jar_be_decided)
      :finish => (finishing(librarian, beans), meanwhile.lets_jar_be_decided)
      :count_ann => (counting(librarian, beans, "Ann", 60), meanwhile.lets_ann_be_counted)
    }

    match meanwhile {
      :nothing => {}
      :cy_is_recounted => liz.send(counting(liz, beans, "Cy", 1))
      :cy_is_cleared => liz.send(counting(liz, beans, "Cy", none))
      :cy_counts_the_same => liz.send(counting(liz, beans, "Cy", 0))
      :ann_is_disabled => _ = liz.send(disabling(liz, "Ann"))
      :ann_is_back => for change in [disabling(liz, "Ann"), enabling(liz, "Ann")] {
        _ = liz.send(change)
      }
      :cy_is_disabled => _ = liz.send(disabling(liz, "Cy"))
      :bo_holds_back => _ = bo.send(holding(bo, beans, 50))
      :ann_holds_spare => _ = ann.send(holding(ann, beans, 4_000))
      :topped_up => liz.send(topping_up(liz, beans))
      :short_again => {
        liz.send(topping_up(liz, beans))
        for (name, came) in [("Ann", 70), ("Bo", 0)] { liz.send(counting(liz, beans, name, came)) }
      }
      :finished => liz.send(finishing(liz, beans))
    }

    if goes_through { return librarian.send(call) }
    before = librarian.send(Server.desk.sheet(beans))
    expect librarian.send(call) fails e and e.kind is :invalid
    expect librarian.send(Server.desk.sheet(beans)) == before
  })
}
