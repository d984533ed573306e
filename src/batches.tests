import test_tabs { css }
import server/scenarios { anonymous }
import ./helpers/accounts { joined, signed_in }
import ./helpers/growers { withdrawing }
import ./helpers/librarians { confirming, open_beans, reviewing }
import ./helpers/seasons { Season, Setup, open_season }
import ./main { play }

test "only a librarian opens a batch, and a visitor sees none" with scenarios {
  play(() => {
    expect open_beans(joined("ann")) fails e and e.kind is :forbidden
    expect anonymous().send(Server.batches.list_open()) fails e and e.kind is :signed_out
  })
}

test "a variety has one open batch, however it's typed" with scenarios {
  play(() => {
    librarian = signed_in("admin")
    _ = open_beans(librarian)
    expect open_beans(librarian, name: " HIDATSA ") fails e
      and e.message == "That variety already has an open batch."
  })
}

test "a pasted no-break space doesn't make another variety" with scenarios {
  play(() => {
    librarian = signed_in("admin")
    _ = open_beans(librarian, name: "Black Turtle")
    expect open_beans(librarian, name: "Black\u{a0}Turtle") fails e
      and e.message == "That variety already has an open batch."
  })
}

// Spaces, controls, marks that only affect their neighbors, and characters that are drawn blank.
const blanks: List<Text> = [
  " ",
  "\u{1}",
  "\u{7f}",
  "\u{9c}",
  "\u{ad}",
  "\u{34f}",
  "\u{61c}",
  "\u{180e}",
  "\u{200b}",
  "\u{200d}",
  "\u{202e}",
  "\u{2060}",
  "\u{2067}",
  "\u{2800}",
  "\u{3000}",
  "\u{3164}",
  "\u{fe0f}",
  "\u{feff}",
  "\u{fff9}",
  "\u{fffc}",
  "\u{1d159}",
  "\u{e0041}",
]

const visible: List<Text> = ["a", "7", "?", "ف", "ש", "豆", "🌽"]

type Blanks = List<u8> where 1 <= it.size <= 5

test "a batch is opened just if its variety and its crop each have something visible" (
  drawn: Blanks,
  letter: u8?,
  is_crop: Bool,
) with scenarios {
  var pieces = drawn.map(it => blanks[it % blanks.size])
  if letter is some(it) {
    pieces.insert(it % (pieces.size + 1), visible[it % visible.size])
  }

  typed = Name.of(pieces.join("")) else return  // No form sends one that's only spaces.
  variety = if is_crop {
    Variety { crop: typed, name: "Early" }
  } else {
    Variety { crop: "Bean", name: typed }
  }

  plan = Plan { target: Target { seeds: 9, fewest_plants: 1 }, instructions: "" }
  play(() => {
    opening = Server.batches.open(NewBatch { variety, plan })
    if letter is none {
      expect signed_in("admin").send(opening) fails e
        and e.message == "Enter a name that can be seen."
    } else {
      expect signed_in("admin").send(opening) succeeds
    }
  })
}

test "a grower sees the open batches in order" with scenarios, test_tabs {
  play(() => {
    (librarian, tab) = (signed_in("admin"), joined("ann").open_tab("/"))
    expect tab.is_visible("The library isn't collecting any seed just now.")
    for name in ["Tiger's Eye", " Hidatsa"] { _ = open_beans(librarian, name: name) }
    tab.reload()
    expect tab.texts(css(".packet h3")) == ["Hidatsa", "Tiger's Eye"]
  })
}

test "when a batch is called off, the growers keep everything" with scenarios, test_tabs {
  play(() => {
    Season { librarian, beans, bo, .. } = open_season(Setup { bo_saved: 400 })
    librarian.send(reviewing(librarian, beans))
    tab = librarian.open_tab("/desk/{beans}")
    tab.click("Call off")
    tab.click("Call it off")
    expect tab.is_visible("Called off") and tab.texts(css(".hand-over")) == ["0", "0", "0"]
    expect bo.open_tab("/").texts(css(".past .outcome")) == ["You gave 0 and kept 400."]

    expect bo.send(withdrawing(bo, beans)) fails e and e.message.contains("called off")
    expect librarian.send(confirming(librarian, beans)) fails e and e.message.contains("called off")
    _ = open_beans(librarian)
  })
}

test "a batch isn't called off by a grower, or from a page that's behind" with scenarios {
  play(() => {
    Season { librarian, beans, bo, .. } = open_season()
    call = Server.batches.call_off(beans, Seen.of(0))
    expect bo.send(call) fails e and e.kind is :forbidden
    expect librarian.send(call) fails e and e.message.contains("just changed")
  })
}
