import test_tabs { BrowserTab, css }
import server/scenarios
import ./helpers/accounts { joined, signed_in }
import ./helpers/growers { reporting }
import ./helpers/librarians { open_beans }
import ./helpers/seasons { Season, Setup, open_season }
import ./main { play }

test "a librarian opens a batch, after a target that can't be met is explained"
    with scenarios, test_tabs {
  play(() => {
    tab = signed_in("admin").open_tab("/")
    tab.click("Blending desk")
    tab.click("Open a batch")
    tab.type("Variety's name", "Golden Bantam")
    tab.type("Kind of crop", "cor")
    tab.click(css("[role=option]", text: "Corn"))
    expect tab.is_visible("For corn, 200 plants is a common rule of thumb.")
    tab.type("Batch size, in seeds", "150")
    tab.type("Fewest parent plants", "200")
    tab.click("Open it")
    expect tab.has_text(css("dialog"), "A batch needs at least one seed for each parent plant.")
    tab.type("Batch size, in seeds", "4000")
    tab.click("Open it")
    expect tab.is_visible("Corn · 4,000 seeds from at least 200 plants")
  })
}

test "the desk lists each batch's totals against its target" with scenarios, test_tabs {
  play(() => {
    (librarian, ann) = (signed_in("admin"), joined("ann"))
    ann.send(reporting(open_beans(librarian), 1_500, 12))
    expect librarian.open_tab("/desk").texts(css("tbody tr > *"))
      == ["Hidatsa", "Bean", "Collecting", "1", "12 / 20", "1,500 / 600", "Mar 1, 2027"]
    expect not ann.open_tab("/").is_visible("Blending desk")
    expect ann.send(Server.desk.list()) fails e and e.kind is :forbidden
  })
}

test "the sheet shows how each return is divided" with scenarios, test_tabs {
  play(() => {
    Season { librarian, beans, ann, .. } = open_season(Setup { bo_saved: 400 })
    tab = librarian.open_tab("/desk/{beans}")
    expect tab.texts(css(".grower b")) == ["Ann", "Bo", "Cy"]
      and tab.is_visible("From the south plot.")
    columns =
      [2, 3, 4, 5, 6].map(n => tab.texts(css("tbody tr:has(.grower) > :nth-child({n})")).join(" "))
    expect columns == ["10 20 30", "5,000 400 150", "150 300 150", "15.0 15.0 5.0", "4,850 100 0"]

    // 600² / (150² / 10 + 300² / 20 + 150² / 30) is 48.
    expect tab.texts(css(".stats dt + dd")) == ["600", "60", "48 plants", "4,950"]
    expect tab.count(css(".lopsided")) == 0
    expect ann.send(Server.desk.sheet(beans)) fails e and e.kind is :forbidden
  })
}

test "a librarian who makes the batch too large is warned that it's lopsided"
    with scenarios, test_tabs {
  play(() => {
    Season { librarian, beans, .. } = open_season(Setup { bo_saved: 400 })
    tab = librarian.open_tab("/desk/{beans}")
    tab.click("Edit batch")
    expect tab.has_text(
      css(".advice"),
      "Growers have saved 5,550 seeds from 60 plants. Every plant counts equally in a batch of up to 300.",
    )
    tab.type("Batch size, in seeds", "5000")
    tab.click("Save")
    expect tab.texts(css(".hand-over")) == ["4,450", "400", "150"]
    expect tab.has_text(css(".lopsided"), "only as varied as 13 plants. In a batch of 300 seeds")
  })
}

test "the chart draws each return to scale" with scenarios, test_tabs {
  play(() => {
    Season { librarian, beans, .. } = open_season(Setup { bo_saved: 400 })
    tab = librarian.open_tab("/desk/{beans}")
    expect tab.texts(css(".chart .name")) == ["Ann", "Bo", "Cy"]
    expect tab.texts(css(".chart .rate")) == ["10 × 15.0", "20 × 15.0", "30 × 5.0"]
    expect tab.texts(css(".column:has(.shortage) .name")) == ["Cy"]
    expect column_styles(tab, "") == "flex-grow: 10; flex-grow: 20; flex-grow: 30;"

    // Fifteen seeds a plant is 70%, and they saved 500, 20 and 5 a plant.
    expect column_styles(tab, " .drawn") == "height: 70%; height: 70%; height: 23%;"
    expect column_styles(tab, " .kept")
      == "bottom: 0%; height: 100%; bottom: 0%; height: 93%; bottom: 70%; height: 0%;"
  })
}

// The texts of the labels that are in their slots. One that's partly out of its slot fails the
// test.
fn labels_in_sight(tab: BrowserTab, label: Str) -> List<Text> {
  (texts, boxes) = (tab.texts(css(label)), tab.bounding_boxes(css(label)))
  slots = tab.bounding_boxes(css(".slot:has({label})"))
  var shown = List<Text>()
  for i, box in boxes {
    if box.y >= slots[i].y + slots[i].height - 0.1 { continue }
    expect box.width <= slots[i].width + 0.1
    shown.push(texts[i])
  }

  shown
}

test "a narrow column shows its figures whole or not at all, and never a name's first letter alone"
    with scenarios, test_tabs {
  set_time_limit(2m)
  play(() => {
    librarian = signed_in("admin")
    beans = open_beans(librarian, seeds: 1_005)
    growers: [(Text, Int)] = [
      ("Bo", 6), ("Dolores", 5), ("Wilhelmina-Margarethe", 16), ("Yan", 10), ("Zoe", 30),
    ]
    for (name, plants) in growers { joined(name).send(reporting(beans, plants * 100, plants)) }
    tab = librarian.open_tab("/desk/{beans}")
    expect labels_in_sight(tab, ".name") == growers.map(it => it.0)
    expect labels_in_sight(tab, ".rate") == growers.map(it => "{it.1} × 15.0")

    tab.resize(390, 800)
    expect labels_in_sight(tab, ".name") == ["Bo", "Wilhelmina-Margarethe", "Yan", "Zoe"]
    expect labels_in_sight(tab, ".rate") == ["16 × 15.0", "30 × 15.0"]
    expect not tab.overflows_horizontally(css(".rate"))
    for n in [1, 4, 5] {
      expect not tab.overflows_horizontally(css(".column:nth-child({n}) .name"))
    }

    // The name that's cut short has room for several letters.
    expect tab.bounding_box(css(".name", text: "Wilhelmina-Margarethe")).width >= 45.0
  })
}

fn column_styles(tab: BrowserTab, part: Str) -> Text {
  [1, 2, 3].map(n => tab.attribute(css(".column:nth-child({n}){part}"), "style") else "").join(" ")
}

test "a variety or a crop with nothing visible in it is refused at its field"
    with scenarios, test_tabs {
  (field, place) = each(("Variety's name", ".pair > :first-child"), ("Kind of crop", ".crop-field"))
  play(() => {
    librarian = signed_in("admin")
    tab = librarian.open_tab("/desk")
    tab.click("Open a batch")
    tab.type("Variety's name", "Hidatsa")
    tab.type("Kind of crop", "Bean")
    tab.type(field, "\u{200b}")
    tab.type("Batch size, in seeds", "600")
    tab.type("Fewest parent plants", "20")
    tab.click("Open it")
    expect librarian.send(Server.desk.list()).is_empty()
    expect tab.texts(css("{place} .field-error")) == ["Enter a name that can be seen."]
    expect tab.count(css(".field-error")) == 1
  })
}

test "a second batch of a variety is refused at its name" with scenarios, test_tabs {
  play(() => {
    librarian = signed_in("admin")
    _ = open_beans(librarian)
    tab = librarian.open_tab("/desk")
    tab.click("Open a batch")
    tab.type("Kind of crop", "bean")
    tab.type("Variety's name", "hidatsa")
    tab.type("Batch size, in seeds", "100")
    tab.type("Fewest parent plants", "10")
    tab.click("Open it")
    expect tab.texts(css(".pair .field-error")) == ["That variety already has an open batch."]
  })
}
