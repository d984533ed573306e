// Returns come and go while a librarian pages through them.
import test_tabs { BrowserTab, css }
import server/scenarios { TestClient, wait }
import ./helpers/accounts { joined, signed_in }
import ./helpers/growers { reporting, withdrawing }
import ./helpers/librarians { open_beans }
import ./main { play }

fn name_at(i: Int) -> Text { "G{i.zero_pad(2)}" }

fn growers_of(batch_id: Str, count: Int) -> List<TestClient> {
  var growers = List<TestClient>()
  for i in 0..count {
    growers.push(joined(name_at(i)))
    growers[i].send(reporting(batch_id, 90, 3))
  }

  growers
}

fn can_press(desk: BrowserTab, button: Str) -> Bool {
  desk.is_visible(button) and desk.is_enabled(button)
}

// The names on every page that the table's buttons lead to.
fn reachable(desk: BrowserTab) -> List<Text> {
  while can_press(desk, "Previous page") { desk.click("Previous page") }
  var names = desk.texts(css(".grower b"))
  while can_press(desk, "Next page") {
    desk.click("Next page")
    names.extend(desk.texts(css(".grower b")))
  }

  names
}

test "every return can still be reached when growers withdraw" with scenarios, test_tabs {
  (page, left) = (each(3, 1), each(25, 11))
  play(() => {
    librarian = signed_in("admin")
    beans = open_beans(librarian)
    growers = growers_of(beans, 26)
    desk = librarian.open_tab("/desk/{beans}")
    desk.type("Rows per page", "10")
    for _ in 1..page { desk.click("Next page") }
    for grower in growers[left..] { grower.send(withdrawing(grower, beans)) }
    wait(15s)
    expect reachable(desk) == List.filled_by(left, name_at)
  })
}

// Each count is at an end of a page, or just past one.
const counts: List<Int> = [0, 1, 10, 11, 20, 21, 25, 26, 27]
const page_sizes: List<Text> = ["10", "25", "50"]

// The librarian may choose a page size and turn some pages, and then the number of returns changes.
data Turn { page_size: u8?, pages_back: u8, count: u8 }
type Turns = List<Turn> where 1 <= it.size <= 5

test "every return can be reached, whatever page is shown as their number changes" (turns: Turns)
    with scenarios, test_tabs {
  set_time_limit(2m)
  play(() => {
    librarian = signed_in("admin")
    beans = open_beans(librarian)
    growers = growers_of(beans, 27)
    desk = librarian.open_tab("/desk/{beans}")
    var count = growers.size
    for turn in turns {
      if turn.page_size is some(size) and desk.is_visible("Rows per page") {
        desk.type("Rows per page", page_sizes[size % page_sizes.size])
      }

      _ = reachable(desk)
      for _ in 0..turn.pages_back % 3 {
        if can_press(desk, "Previous page") { desk.click("Previous page") }
      }

      next = counts[turn.count % counts.size]
      for i in next..count { growers[i].send(withdrawing(growers[i], beans)) }
      for i in count..next { growers[i].send(reporting(beans, 90, 3)) }
      count = next
      wait(15s)
      expect desk.texts(css(".grower b")).is_empty() == (count == 0)
      expect reachable(desk) == List.filled_by(count, name_at)
    }
  })
}
