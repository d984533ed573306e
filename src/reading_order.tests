// Nothing that someone types may reorder the words or figures around it.
import test_tabs { css }
import server/scenarios
import ./account { joined, signed_in }
import ./batches { open_beans }
import ./desk { Season }
import ./handover { count_all }
import ./main { play }
import ./namesakes { rename }
import ./returns { reporting }
import ./reviews { review_and_confirm }
import ./short_jars { short_season }

// Shows where each isolate begins and ends, as Unicode's bidirectional algorithm (UAX 9) finds
// them. What's in one is laid out by itself, and takes its place in the line as a picture would.
fn bracketed(text: Str) -> Text {
  var shown = "", depth = 0
  for c in text.chars {
    if c is '\u{2066}'..='\u{2068}' {
      if depth == 0 { shown.add("«") }
      depth += 1
    } else if c == '\u{2069}' {
      if depth == 1 { shown.add("»") }
      depth = max(0, depth - 1)
    } else {
      // The end of a paragraph ends every isolate.
      if depth > 0 and c is '\n' | '\r' | '\u{1c}'..='\u{1e}' | '\u{85}' | '\u{2029}' {
        shown.add("»")
        depth = 0
      }

      shown.push_char(c)
    }
  }

  shown
}

test "a variety that runs from right to left keeps its place on the label"
    with scenarios, test_tabs {
  play(() => {
    (librarian, ann) = (signed_in("admin"), joined("Ann"))
    beans = open_beans(librarian, name: "فول بلدي")
    ann.send(reporting(beans, 900, 30))
    review_and_confirm(librarian, beans)
    count_all(librarian, beans, [("Ann", 600)])
    expect librarian.open_tab("/desk/{beans}").texts(css(".next-step b")).map(it => bracketed(it))
      == ["Bean, «فول بلدي» · 600 seeds from 30 plants · 1 grower · Mar 1, 2027"]
  })
}

test "an override in a name doesn't turn a sentence around" with scenarios, test_tabs {
  play(() => {
    Season { librarian, beans, ann, .. } = short_season()
    rename(ann, "\u{202e}Ann")
    expect librarian.open_tab("/desk/{beans}").texts(css(".asks"))
      == ["A top-up would ask Ann for 70 more and Bo for 80 more."]
  })
}
