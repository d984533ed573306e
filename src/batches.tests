import test_tabs { css }
import server/scenarios { TestClient, anonymous }
import ./account { joined, signed_in }
import ./main { play }

// Opens a batch of beans, and returns its id.
pub fn open_beans(
  librarian: TestClient,
  seeds: Int = 600,
  fewest_plants: Int = 20,
  name: Str = "Hidatsa",
) -> Text {
  plan = Plan {
    target: Target { seeds, fewest_plants },
    instructions: "Leave it at the front desk.",
  }

  librarian.send(Server.batches.open(NewBatch { variety: Variety { crop: "Bean", name }, plan }))
}

test "only a librarian opens a batch, and a visitor sees none" with scenarios {
  play(() => {
    expect open_beans(joined("ann")) fails e and e.kind is :forbidden
    expect anonymous().send(Server.batches.list_open()) fails e and e.kind is :signed_out
  })
}

test "a variety has one open batch, however it's typed" with scenarios {
  play(() => {
    librarian = signed_in("admin")
    _ = open_beans(librarian)
    expect open_beans(librarian, name: " HIDATSA ") fails e
      and e.message == "That variety already has an open batch."
  })
}

test "a grower sees the open batches in order" with scenarios, test_tabs {
  play(() => {
    (librarian, tab) = (signed_in("admin"), joined("ann").open_tab("/"))
    expect tab.is_visible("The library isn't collecting any seed just now.")
    for name in ["Tiger's Eye", " Hidatsa"] { _ = open_beans(librarian, name: name) }
    tab.reload()
    expect tab.texts(css(".packet h3")) == ["Hidatsa", "Tiger's Eye"]
  })
}
