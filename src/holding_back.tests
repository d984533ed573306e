// Seed that growers hold back to sow, from reporting it to the jar's last top-up.
import calls { Edit }
import test_tabs { BrowserTab, css }
import server/scenarios { TestClient, checkpoint, set_peer, wait }
import ../share/seeds { Harvest }
import ./desk
import ./helpers/accounts { joined, signed_in }
import ./helpers/growers {
  changing, figures_for, holding, only_letter, own_return, reporting, split, withdrawing,
}
import ./helpers/librarians {
  calling_off, confirming, count_all, counting, finishing, open_beans, review_and_confirm,
  reviewing, setting_aside, topping_up,
}
import ./helpers/races { race }
import ./helpers/seasons {
  Season, Setup, confirmed_season, count_cy_short, open_season, shares, short_season,
}
import ./main { play }
import ./returns { Report }

fn enter_held_back(tab: BrowserTab, typed: Str, button: Str = "Change my return") {
  tab.click(button)
  tab.type("Seeds to hold back", typed)
  tab.click("Save")
}

test "a grower holds seed back as they report, and the others make it up"
    with scenarios, test_tabs {
  play(() => {
    library = open_season()
    Season { beans, bo, cy, .. } = library
    cy.send(withdrawing(cy, beans))
    tab = cy.open_tab("/batches/{beans}")
    tab.type("Seeds saved", "150")
    tab.type("Plants they came from", "30")
    tab.type("Seeds to hold back", "50")
    tab.click("Report my seed")
    expect shares(library) == [167, 333, 100]
    expect tab.texts(css(".division dd")) == ["100", "50"]
    expect tab.is_visible("That includes 50 held back to sow")
    expect figures_for(bo, beans) == "333 47"
    expect not bo.open_tab("/batches/{beans}").screen().contains("held back")
  })
}

test "a number that's blanked is 0" with scenarios, test_tabs {
  play(() => {
    library = open_season(Setup { bo_holds: 100, cy_holds: 50 })
    expect shares(library) == [220, 280, 100]
    tab = library.cy.open_tab("/batches/{library.beans}")
    enter_held_back(tab, each("", "0"))
    expect shares(library) == [170, 280, 150] and not tab.screen().contains("held back")
    tab.click("Change my return")
    expect tab.value("Seeds to hold back") == ""
  })
}

test "holding back seed that wasn't needed changes no share" with scenarios, test_tabs {
  play(() => {
    library = open_season(Setup { ann_holds: 4_000 })
    expect shares(library) == [150, 300, 150]
    tab = library.ann.open_tab("/batches/{library.beans}")
    expect tab.texts(css(".division dd")) == ["150", "4,850"]
    expect tab.is_visible("That includes 4,000 held back to sow")
  })
}

test "a grower holds back a whole number of seeds, up to all that they saved"
    with scenarios, test_tabs {
  (field, typed, message) = each(
    ("Seeds to hold back", "151", "You can't hold back more seeds than you saved."),
    ("Seeds to hold back", "-1", "Enter a whole number of seeds, or leave this blank."),
    ("Seeds to hold back", "1.5", "whole number"),
    ("Seeds saved", "40", "You can't hold back more seeds than you saved."),
  )
  play(() => {
    library = open_season(Setup { cy_holds: 50 })
    tab = library.cy.open_tab("/batches/{library.beans}")
    tab.click("Change my return")
    tab.type(field, typed)
    tab.click("Save")
    expect tab.has_text(css("form"), message) and shares(library) == [167, 333, 100]

    tab.type("Seeds saved", "150")
    tab.type("Seeds to hold back", "150")
    tab.click("Save")
    expect shares(library) == [220, 380, 0]
  })
}

// No page sends a fraction, so the server takes that for another release's page.
test "an impossible number is refused, even without the page" with scenarios {
  sent = each("151", "-1", "1.5", "9223372036854775807")
  play(() => {
    Season { beans, cy, .. } = open_season()
    var call = holding(cy, beans, 149)
    call.body = call.body.replace(":149", ":{sent}")
    if sent == "1.5" {
      expect cy.post_call(call).status() == 400
    } else {
      expect cy.send(call) fails e and e.kind is :invalid
    }

    expect split(cy, beans) == (150, 0)
  })
}

test "a number goes with its return when that's withdrawn, and is for that batch alone"
    with scenarios {
  play(() => {
    Season { librarian, beans, cy, .. } = open_season(Setup { cy_holds: 50 })
    calypso = open_beans(librarian, name: "Calypso")
    cy.send(reporting(calypso, 150, 30))
    expect split(cy, calypso) == (150, 0)
    cy.send(withdrawing(cy, beans))
    cy.send(reporting(beans, 40, 30))
    expect split(cy, beans) == (40, 0)
  })
}

test "a new number calls for a new review, and the same one doesn't" with scenarios {
  (was, now) = each((0, 0), (50, 50), (0, 50), (50, 0))
  play(() => {
    Season { librarian, beans, ann, .. } = open_season(Setup { ann_holds: was })
    librarian.send(reviewing(librarian, beans))
    _ = ann.send(holding(ann, beans, now))
    if was == now { return librarian.send(confirming(librarian, beans)) }
    expect librarian.send(confirming(librarian, beans)) fails e
      and e.message.contains("Review it again")
  })
}

// ## What a librarian sees

test "a librarian sees the number on its grower's row, and that it leaves them short"
    with scenarios, test_tabs {
  play(() => {
    Season { librarian, beans, cy, .. } = open_season()
    desk = librarian.open_tab("/desk/{beans}")
    expect not desk.screen().contains("Held back")
    _ = cy.send(holding(cy, beans, 50))
    wait(15s)
    expect desk.texts(css(".held-back")) == ["0", "0", "50"]
    expect desk.texts(css(".hand-over")) == ["167", "333", "100"]
    expect desk.texts(css(".column:has(.shortage) .name")) == ["Cy"]
  })
}

// How many pixels of a column's hatching have no other bar in the same place. Those that rise
// from below it hide its foot, and any other is taken to hide it all.
fn clear_hatching(desk: BrowserTab, name: Str) -> F64 {
  at = desk.texts(css(".chart .name")).find(name) else panic("they have a column")
  column: Text = ".column:nth-child({at + 1})"
  if desk.count(css("{column} .shortage")) == 0 { return 0.0 }
  hatching = desk.bounding_box(css("{column} .shortage"))
  var foot = hatching.y + hatching.height
  for bar in desk.bounding_boxes(css("{column} .bars > :not(.shortage)")) {
    if bar.y + bar.height > hatching.y + 0.5 { foot = min(foot, bar.y) }
  }

  max(0.0, foot - hatching.y)
}

fn is_seen_short(desk: BrowserTab, name: Str) -> Bool { clear_hatching(desk, name) >= 5.0 }

test "the chart shows that a grower is short because of what they hold back"
    with scenarios, test_tabs {
  set_time_limit(2m)
  play(() => {
    library = open_season(Setup { ann_holds: 4_900 })
    expect shares(library) == [100, 350, 150]
    desk = library.librarian.open_tab("/desk/{library.beans}")
    expect ["Ann", "Bo", "Cy"].map(name => is_seen_short(desk, name)) == [true, false, true]
  })
}

// Each grower's numbers leave them far below the highest draw, just below it, at it or with seed to
// spare.
test "whatever is held back, just those who give all the rest are seen to be short"
    with scenarios, test_tabs {
  set_time_limit(5m)
  held: [Int] = [each(0, 4_826, 4_900, 5_000), each(0, 100), each(0, 50)]
  saved: [Int] = [5_000, 380, 150]
  play(() => {
    library = open_season(Setup { ann_holds: held[0], bo_holds: held[1], cy_holds: held[2] })
    (desk, drawn) = (library.librarian.open_tab("/desk/{library.beans}"), shares(library))
    for i, name in ["Ann", "Bo", "Cy"] {
      expect is_seen_short(desk, name) == (drawn[i] + held[i] == saved[i])
    }
  })
}

test "at every stage, a gauge's label says which seeds it counts" with scenarios, test_tabs {
  (held, stage) = (each(0, 4_900), each(0..5))
  play(() => {
    Season { librarian, beans, bo, .. } = open_season(Setup { ann_holds: held })
    if stage >= 1 { librarian.send(reviewing(librarian, beans)) }
    if stage == 2 { _ = bo.send(changing(bo, beans, 380, 20, note: "Damp")) }
    if stage >= 3 { librarian.send(confirming(librarian, beans)) }
    if stage == 4 {
      count_all(librarian, beans, [("Ann", 0), ("Bo", 0), ("Cy", 0)])
    }

    (label, seeds) = if stage < 3 {
      ("Seeds offered", 5_530 - held)
    } else {
      ("Seeds saved", 5_530)
    }

    gauge: Text = "{label} {seeds.with_commas()} of 600 needed"
    expect bo.open_tab("/batches/{beans}").texts(css(".gauge:last-child")) == [gauge]
    expect bo.open_tab("/").texts(css(".gauge:last-child")) == if stage < 3 { [gauge] } else { [] }
  })
}

test "an open batch's seeds are called offered, and a confirmed one's saved"
    with scenarios, test_tabs {
  play(() => {
    Season { librarian, beans, bo, .. } = open_season(Setup { ann_holds: 4_900 })
    tab = bo.open_tab("/batches/{beans}")
    expect tab.texts(css(".gauge:last-child > span")) == ["Seeds offered", "630 of 600 needed"]
    expect librarian.open_tab("/desk").texts(css("thead th:nth-child(6)")) == ["Seeds"]
    review_and_confirm(librarian, beans)
    wait(15s)
    expect tab.texts(css(".gauge:last-child > span")) == ["Seeds saved", "5,530 of 600 needed"]
  })
}

test "an open batch's progress counts only seed that isn't held back" with scenarios, test_tabs {
  play(() => {
    Season { librarian, beans, bo, .. } =
      open_season(Setup { ann_holds: 4_950, bo_holds: 100, cy_holds: 50 })
    for address in [Text("/"), "/batches/{beans}"] {
      expect bo.open_tab(address).texts(css(".gauge .figure"))
        == ["60 of 20 needed", "430 of 600 needed"]
    }

    expect librarian.open_tab("/desk").has_text(css("tbody"), "430 / 600")
    desk = librarian.open_tab("/desk/{beans}")
    expect desk.has_text(css(".next-step"), "It's 170 seeds short of its size.")
    expect not desk.is_visible("Review the blend")
    expect librarian.send(reviewing(librarian, beans)) fails e
      and e.message == "This blend has too few seeds. It needs 170 more."
  })
}

test "a closed batch's seeds saved are as reported" with scenarios {
  play(() => {
    Season { librarian, beans, .. } = open_season(Setup { cy_holds: 50 })
    if each(true, false) {
      review_and_confirm(librarian, beans)
    } else {
      librarian.send(calling_off(librarian, beans))
    }

    expect librarian.send(Server.desk.sheet(beans)).batch.totals.seeds == 5_530
  })
}

test "the advice on a batch's size counts only seed that isn't held back"
    with scenarios, test_tabs {
  (ann, bo, cy, advice) = each(
    (
      4_950,
      100,
      50,
      "Growers have saved 430 seeds from 60 plants. Every plant counts equally in a batch of up to 200. ",
    ),
    (
      0,
      0,
      150,
      "Growers have saved 5,380 seeds from 30 plants. Every plant counts equally in a batch of up to 570. ",
    ),
    (5_000, 380, 150, ""),
  )
  play(() => {
    Season { librarian, beans, .. } =
      open_season(Setup { ann_holds: ann, bo_holds: bo, cy_holds: cy })
    desk = librarian.open_tab("/desk/{beans}")
    desk.click("Edit batch")
    expect desk.texts(css(".advice")) == ["{advice}Seed that's held back isn't counted."]
  })
}

test "a reviewer is told whose number has changed" with scenarios {
  (saved, told) = each(
    (150, "Cy went from holding back 50 seeds to 80."),
    (
      160,
      "Cy changed 150 seeds from 30 plants to 160 seeds from 30 plants, and went from holding back 50 seeds to 80.",
    ),
  )
  play(() => {
    Season { librarian, beans, cy, .. } = open_season(Setup { cy_holds: 50 })
    librarian.send(reviewing(librarian, beans))
    changed = Report { harvest: Harvest { seeds: saved, plants: 30 }, held_back: 80, note: "" }
    _ = cy.send(Server.returns.change(beans, Edit.of(own_return(cy, beans).report, changed)))
    expect librarian.send(Server.desk.sheet(beans)).changes == [told]
  })
}

// ## Once the blend is confirmed

test "a top-up asks for nothing that's held back" with scenarios {
  play(() => {
    Season { librarian, beans, ann, bo, .. } = short_season(Setup { bo_holds: 50 })
    wait(1m)
    since = checkpoint()
    librarian.send(topping_up(librarian, beans))
    wait(1m)
    expect split(ann, beans) == (120, 4_730) and split(bo, beans) == (30, 50)
    expect only_letter(since, "Bo").contains("hand over 30 more seeds, and keep 50.")
  })
}

test "a top-up is refused if too much is held back" with scenarios {
  play(() => {
    Season { librarian, beans, .. } = short_season(Setup { ann_holds: 4_800, bo_holds: 50 })
    expect librarian.send(topping_up(librarian, beans)) fails e
      and e.message == "This jar can't be topped up, since 70 seeds would be lacking."
  })
}

const change_number = "Change what I hold back"

test "a number that's altered after confirming leaves the blend alone, and a top-up goes by it"
    with scenarios, test_tabs {
  (typed, asked, kept) = each(("80", 0, 80), ("10", 70, 10), ("", 80, 0))
  play(() => {
    Season { librarian, beans, ann, bo, .. } = short_season(Setup { bo_holds: 50 })
    before = librarian.send(Server.desk.sheet(beans))
    enter_held_back(bo.open_tab("/batches/{beans}"), typed, button: change_number)
    after = librarian.send(Server.desk.sheet(beans))
    expect (after.batch, after.revision, after.blend)
      == (before.batch, before.revision, before.blend)
    expect after.lines.map(line => line.held_back) == [0, kept, 0]
    librarian.send(topping_up(librarian, beans))
    expect split(bo, beans) == (asked, kept) and split(ann, beans).0 == 150 - asked
  })
}

test "a grower can't hold back seed that's been asked for or handed over"
    with scenarios, test_tabs {
  (is_ticked, is_topped_up) = each((false, false), (true, false), (true, true))
  play(() => {
    Season { librarian, beans, bo, .. } = confirmed_season(Setup { bo_holds: 50 })
    if is_ticked { count_cy_short(librarian, beans) }
    if is_topped_up { librarian.send(topping_up(librarian, beans)) }
    (kept, tab) = (if is_topped_up { 50 } else { 80 }, bo.open_tab("/batches/{beans}"))
    enter_held_back(tab, "{kept + 1}", button: change_number)
    expect tab.has_text(css(".field-error"), "no more than you keep, which is {kept} seeds.")
    tab.type("Seeds to hold back", "{kept}")
    tab.click("Save")
    expect tab.is_visible("That includes {kept} held back to sow")

    // The rest of the return stays as it was.
    expect bo.send(changing(bo, beans, 400, 20)) fails e and e.message.contains("been confirmed")
  })
}

test "a number that was being typed as the blend was confirmed is saved" with scenarios, test_tabs {
  play(() => {
    Season { librarian, beans, bo, .. } = open_season()
    tab = bo.open_tab("/batches/{beans}")
    tab.click("Change my return")
    tab.type("Seeds to hold back", "80")
    review_and_confirm(librarian, beans)
    wait(15s)
    tab.click("Save")
    expect tab.is_visible("That includes 80 held back to sow") and split(bo, beans) == (300, 80)
  })
}

test "a number can't be altered once its batch is called off or in the library"
    with scenarios, test_tabs {
  (came, message) =
    each((none, "called off"), (some(100), "in the library"), (some(0), "in the library"))
  play(() => {
    Season { librarian, beans, cy, .. } = open_season(Setup { cy_holds: 50 })
    if came is some(seeds) {
      review_and_confirm(librarian, beans)
      count_all(librarian, beans, [("Ann", 167), ("Bo", 333), ("Cy", seeds)])
      if seeds == 0 { librarian.send(finishing(librarian, beans)) }
    } else {
      librarian.send(calling_off(librarian, beans))
    }

    expect cy.send(holding(cy, beans, 40)) fails e and e.message.contains(message)
    tab = cy.open_tab("/batches/{beans}")
    expect tab.is_visible("That includes 50 held back to sow")
    expect not tab.is_visible(change_number) and not tab.is_visible("Change my return")
  })
}

test "a count isn't cleared or raised into seed that's since been held back"
    with scenarios, test_tabs {
  play(() => {
    Season { librarian, beans, cy, .. } = short_season()
    _ = cy.send(holding(cy, beans, 100))
    for came in [none, some(51), some(150)] {
      expect librarian.send(counting(librarian, beans, "Cy", came)) fails e
        and e.message.contains("holding back 100 seeds, so no more than 50 can be")
    }

    desk = librarian.open_tab("/desk/{beans}")
    desk.click("Count Cy's seed")
    desk.click("Clear the count")
    expect desk.screen().contains("Only they can lower that number.")
    desk.type("Seeds that came", "50")
    desk.click("Save the count")
    expect figures_for(cy, beans) == "50 0 100"

    _ = cy.send(holding(cy, beans, 0))
    librarian.send(counting(librarian, beans, "Cy", none))
    expect figures_for(cy, beans) == "0 150 0"
  })
}

test "a recount brings a batch back from the library, and its numbers can be altered again"
    with scenarios {
  play(() => {
    Season { librarian, beans, ann, bo, cy } = confirmed_season()
    count_all(librarian, beans, [("Ann", 150), ("Bo", 300), ("Cy", 150)])
    expect bo.send(holding(bo, beans, 70)) fails e
      and e.message == "This batch is in the library, so it can't be changed."
    expect bo.send(changing(bo, beans, 380, 20)) succeeds

    count_all(librarian, beans, [("Cy", 100)])
    expect bo.send(holding(bo, beans, 70)).held_back == 70
    librarian.send(topping_up(librarian, beans))
    expect [ann, bo, cy].map(grower => split(grower, beans).0) == [40, 10, 0]
  })
}

test "a number isn't saved if it comes with a note that's too late" with scenarios {
  play(() => {
    Season { beans, bo, .. } = confirmed_season()
    was = own_return(bo, beans).report
    with_note = Edit.of(was, Report { ..was, held_back: 50, note: "Damp" })
    expect bo.send(Server.returns.change(beans, with_note)) fails e
      and e.message == "This batch has been confirmed, so it can't be changed."
    expect own_return(bo, beans).report == was and was.held_back is none

    _ = bo.send(holding(bo, beans, 50))
    expect own_return(bo, beans).report == Report { ..was, held_back: 50 }
  })
}

test "a top-up's count and what's held back each leave room for the other"
    with scenarios, test_tabs {
  play(() => {
    Season { librarian, beans, bo, .. } = short_season()
    librarian.send(topping_up(librarian, beans))
    desk = librarian.open_tab("/desk/{beans}")
    desk.click("Count Bo's seed")
    expect desk.texts(css(".asked"))
      == ["The latest top-up asked them for 80 more seeds. Count only those."]

    count_all(librarian, beans, [("Bo", 30)])
    expect bo.send(holding(bo, beans, 51)) fails e
      and e.message.contains("no more than you keep, which is 50 seeds.")
    _ = bo.send(holding(bo, beans, 40))
    for came in [some(41), some(80), none] {
      expect librarian.send(counting(librarian, beans, "Bo", came)) fails e
        and e.message
          == "They're now holding back 40 seeds, so no more than 40 can be counted or awaited. Only they can lower that number."
    }

    count_all(librarian, beans, [("Bo", 40)])
    expect figures_for(bo, beans) == "340 0 40"
  })
}

test "if seed is held back just as it's asked for, only one of those goes through" with scenarios {
  set_time_limit(2m)
  rival = each(0..3)
  play(() => {
    library = if rival == 0 { open_season() } else { short_season() }
    Season { librarian, beans, bo, cy, .. } = library
    if rival == 0 { librarian.send(reviewing(librarian, beans)) }
    (grower, seeds, asking) = match rival {
      0 => (bo, 100, confirming(librarian, beans))
      1 => (bo, 50, topping_up(librarian, beans))
      else => (cy, 50, counting(librarian, beans, "Cy", none))
    }

    keeping = holding(grower, beans, seeds)
    saved = race(grower, keeping, librarian, asking)
    own = own_return(grower, beans)
    expect saved[0] != saved[1] and (own.keep >= seeds) == saved[0]
    expect (own.report.held_back else 0) == if saved[0] { seeds } else { 0 }
  })
}

// ## The warning that a top-up may follow

const warning = "If other seed doesn't arrive, we may ask for some of what you keep, but never for what you hold back."

fn is_warned(grower: TestClient, batch_id: Str) -> Bool {
  tab = grower.open_tab("/batches/{batch_id}")
  is_shown = tab.is_visible(warning)
  tab.close()
  is_shown
}

test "only those who have more to give are warned, until the seed is all in"
    with scenarios, test_tabs {
  play(() => {
    Season { librarian, beans, ann, bo, cy } = open_season(Setup { bo_holds: 100, cy_holds: 50 })
    di = joined("Di")
    di.send(reporting(beans, 9_000, 40))
    librarian.send(setting_aside(librarian, beans, "Di"))
    expect not is_warned(ann, beans)
    since = checkpoint()
    review_and_confirm(librarian, beans)
    wait(1m)
    expect only_letter(since, "Ann")
      .replace("\r", "")
      .contains("stir it well first.\n\n{warning}\n\nLeave it at the front desk.")
    for name in ["Bo", "Cy", "Di"] {
      expect not only_letter(since, name).contains("If other seed")
    }

    expect [ann, bo, cy, di].map(grower => is_warned(grower, beans)) == [true, false, false, false]

    desk = librarian.open_tab("/desk/{beans}")
    desk.click("Received from Ann")
    expect is_warned(ann, beans)
    for name in ["Bo", "Cy"] { desk.click("Received from {name}") }
    expect not is_warned(ann, beans)
    expect desk.has_text(css(".next-step"), "600 seeds from 60 plants · 3 growers")
  })
}

test "a short jar's warning follows what's held back, and isn't for someone who came short"
    with scenarios, test_tabs {
  play(() => {
    Season { librarian, beans, ann, bo, cy } = short_season()
    expect [ann, bo, cy].map(grower => is_warned(grower, beans)) == [true, true, false]
    for seeds in [80, 79] {
      _ = bo.send(holding(bo, beans, seeds))
      expect is_warned(bo, beans) == (seeds == 79)
    }

    librarian.send(finishing(librarian, beans))
    expect not is_warned(ann, beans)
  })
}

test "someone whose share rounded to nothing is warned, unless the jar is full before their letter goes"
    with scenarios, test_tabs {
  is_full = each(false, true)
  play(() => {
    (librarian, ann, bo) = (signed_in("admin"), joined("Ann"), joined("Bo"))
    beans = open_beans(librarian, seeds: 1, fewest_plants: 1)
    for grower in [ann, bo] { grower.send(reporting(beans, 100, 5)) }
    set_peer("smtp", :down)
    review_and_confirm(librarian, beans)
    if is_full { count_all(librarian, beans, [("Ann", 1)]) }
    since = checkpoint()
    set_peer("smtp", :ok)
    wait(15m)
    letter = only_letter(since, "Bo")
    expect letter.contains("It takes none of your seed") and letter.contains(warning) != is_full
    expect is_warned(bo, beans) != is_full
  })
}
