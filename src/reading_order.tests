// Nothing that someone types may reorder the words or figures around it.
import calls { Seen }
import test_tabs { BrowserTab, css, in_row }
import server/scenarios { TestClient, checkpoint, last_as_reply, wait }
import ../share/seeds { Target, Variety }
import ./batches { NewBatch, Plan }
import ./desk
import ./exclusions
import ./helpers/accounts { disabling, invited, joined, rename, signed_in }
import ./helpers/growers { reporting }
import ./helpers/librarians {
  confirming, count_all, open_beans, review_and_confirm, reviewing, topping_up,
}
import ./helpers/seasons { Season, short_season }
import ./main { play }
import ./people

// Shows where each isolate begins and ends, as Unicode's bidirectional algorithm (UAX 9) finds
// them. What's in one is laid out by itself, and takes its place in the line as a picture would.
fn bracketed(text: Str) -> Text {
  var shown = "", depth = 0
  for c in text.chars {
    if c is '\u{2066}'..='\u{2068}' {
      if depth == 0 { shown.add("«") }
      depth += 1
    } else if c == '\u{2069}' {
      if depth == 1 { shown.add("»") }
      depth = max(0, depth - 1)
    } else {
      // The end of a paragraph ends every isolate.
      if depth > 0 and c is '\n' | '\r' | '\u{1c}'..='\u{1e}' | '\u{85}' | '\u{2029}' {
        shown.add("»")
        depth = 0
      }

      shown.push_char(c)
    }
  }

  shown
}

test "a variety that runs from right to left keeps its place on the label"
    with scenarios, test_tabs {
  play(() => {
    (librarian, ann) = (signed_in("admin"), joined("Ann"))
    beans = open_beans(librarian, name: "فول بلدي")
    ann.send(reporting(beans, 900, 30))
    review_and_confirm(librarian, beans)
    count_all(librarian, beans, [("Ann", 600)])
    expect librarian.open_tab("/desk/{beans}").texts(css(".next-step b")).map(it => bracketed(it))
      == ["Bean, «فول بلدي» · 600 seeds from 30 plants · 1 grower · Mar 1, 2027"]
  })
}

test "an override in a name doesn't turn a sentence around" with scenarios, test_tabs {
  play(() => {
    Season { librarian, beans, ann, .. } = short_season()
    rename(ann, "\u{202e}Ann")
    expect librarian.open_tab("/desk/{beans}").texts(css(".asks"))
      == ["A top-up would ask Ann for 70 more and Bo for 80 more."]
  })
}

// ## Every screen and letter

// All that's typed below is beyond ASCII, apart from an address's domain. So any other ASCII letter
// or digit is the app's own.
fn has_own_words(text: Str) -> Bool {
  text.replace("@example.com", "").chars.any(c => c is 'a'..='z' | 'A'..='Z' | '0'..='9')
}

fn is_typed(c: Char) -> Bool {
  c is '\u{590}'..='\u{6ff}' | '\u{200f}' | '\u{202a}'..='\u{202e}'
}

// The app's words are all outside the isolates, and all that was typed is inside them.
fn is_kept_apart(line: Str) -> Bool {
  for i, piece in bracketed(line).replace("»", "«").split_text("«").list() {
    is_mixed = if i % 2 == 0 { piece.chars.any(is_typed) } else { has_own_words(piece) }
    if is_mixed { return false }
  }

  true
}

fn check_lines(text: Str) {
  expect text.lines().filter(line => has_own_words(line) and not is_kept_apart(line)) == []
}

fn check(tab: BrowserTab) {
  wait(15s)
  check_lines(tab.title())

  // An avatar's initials are in a box of their own.
  check_lines(tab.texts(css("body :not(:has(.avatar))")).join("\n"))
}

fn check_dialog(tab: BrowserTab, button: Str) {
  tab.click(button)
  check(tab)
  tab.press("escape")
}

fn check_grower(grower: TestClient, batch_id: Str) {
  tab = grower.open_tab("/")
  check(tab)
  tab.visit("/batches/{batch_id}")
  check(tab)
  tab.close()
}

test "no screen or letter lets what's typed reorder its words" with scenarios, test_tabs {
  set_time_limit(2m)
  typed = each(
    "فول بلدي",
    "שעועית ٣!",
    "\u{202e}א",
    "\u{2069}\u{202b}א",
    "א\u{2067}\u{2066}",
    "א\u{2029}ב\u{85}\u{202e}",
  )
  play(() => {
    (librarian, (liz, _)) = (signed_in("admin"), invited("liz", :librarian))
    (ann, bo, cy, di) = (joined("Ann"), joined("Bo"), joined("דן"), joined("Di"))
    for user in [librarian, ann, cy, di] { rename(user, typed) }
    rename(liz, "{typed}ל")
    rename(bo, "{typed}ב")
    plan = Plan { target: Target { seeds: 600, fewest_plants: 20 }, instructions: typed }
    batch = NewBatch { variety: Variety { crop: typed, name: typed }, plan }
    beans = librarian.send(Server.batches.open(batch))
    check_grower(ann, beans)
    for grower in [ann, bo, cy, di] { grower.send(reporting(beans, 900, 30, note: typed)) }

    desk = librarian.open_tab("/desk/{beans}")
    liz.send(reviewing(liz, beans))
    check(desk)
    check_lines(desk.attribute(css(".column:first-child"), "data-tip") else panic("it has a tip"))
    desk.click(css("tbody tr:first-child button"))
    for line in liz.send(Server.desk.sheet(beans)).lines {
      liz.send(Server.exclusions.set_aside(beans, line.grower_id, Seen.of(line.state), typed))
    }

    check(desk)
    desk.press("escape")
    check(desk)
    check_grower(di, beans)
    _ = liz.send(disabling(liz, "Ann"))
    for line in liz.send(Server.desk.sheet(beans)).lines[..3] {
      liz.send(Server.exclusions.put_back(beans, line.grower_id, Seen.of(line.state)))
    }

    librarian.send(reviewing(librarian, beans))
    wait(15s)
    check_dialog(desk, "Confirm the blend")
    since = checkpoint()
    librarian.send(confirming(librarian, beans))
    check(desk)
    check_dialog(desk, in_row("Bo@example.com", css(".received button")))
    check_grower(bo, beans)

    count_all(librarian, beans, [("Ann", 100), ("Bo", 200), ("דן", 200)])
    check(desk)
    for button in ["Top up the jar", "Finish as it is"] { check_dialog(desk, button) }
    librarian.send(topping_up(librarian, beans))
    check_grower(bo, beans)
    count_all(librarian, beans, [("Bo", 50), ("דן", 50)])
    check(desk)
    check_grower(bo, beans)

    letters =
      since.outgoing_calls("MAIL Bo@example.com") + since.outgoing_calls("MAIL Di@example.com")
    expect letters.size == 3
    for body in letters.map(letter => last_as_reply([letter]).body) {
      expect body.chars.any(is_typed)
      check_lines(body)
    }

    desk.visit("/desk")
    desk.click(css("button:not(th *)", showing: "Crop"))
    check(desk)

    _ = invited("max", :admin)
    librarian.send(Server.people.invite(typed, "לי@example.com", :librarian))
    desk.visit("/people")
    desk.click("Manage max@example.com")
    desk.click("Disable")
    check(desk)
  })
}

// Stet puts this text in its own sentence, just as it was typed.
test "an edit that clashes doesn't reorder the message about it, or its buttons"
    with scenarios, test_tabs {
  set_time_limit(2m)
  typed = each("\u{202e}Ann", "\u{2069}\u{202e}Ann")
  play(() => {
    ann = joined("Ann")
    tab = ann.open_tab("/account")
    tab.type("Your name", "Annie")
    rename(ann, typed)
    tab.click("Save name")
    expect tab.has_text(
      css(".field-error"),
      "While you were editing, this changed to “\u{2068}{typed}\u{2069}”.",
    )
    (mine, theirs) = (tab.bounding_box("Keep mine"), tab.bounding_box("Use theirs"))
    expect (mine.y, mine.x) < (theirs.y, theirs.x)
  })
}
