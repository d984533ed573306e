import test_tabs { css }
import server/scenarios
import ./account { joined, signed_in }
import ./batches { open_beans }
import ./main { play }
import ./returns { reporting }

test "a librarian opens a batch, after a target that can't be met is explained"
    with scenarios, test_tabs {
  play(() => {
    tab = signed_in("admin").open_tab("/")
    tab.click("Blending desk")
    tab.click("Open a batch")
    tab.type("Variety's name", "Golden Bantam")
    tab.type("Kind of crop", "cor")
    tab.click(css("[role=option]", text: "Corn"))
    expect tab.is_visible("For corn, 200 plants is a common rule of thumb.")
    tab.type("Batch size, in seeds", "150")
    tab.type("Fewest parent plants", "200")
    tab.click("Open it")
    expect tab.has_text(css("dialog"), "A batch needs at least one seed for each parent plant.")
    tab.type("Batch size, in seeds", "4000")
    tab.click("Open it")
    expect tab.is_visible("Corn · 4,000 seeds from at least 200 plants")
  })
}

test "the desk lists each batch's totals against its target" with scenarios, test_tabs {
  play(() => {
    (librarian, ann) = (signed_in("admin"), joined("ann"))
    ann.send(reporting(open_beans(librarian), 1_500, 12))
    expect librarian.open_tab("/desk").texts(css("tbody tr > *"))
      == ["Hidatsa", "Bean", "1", "12 / 20", "1,500 / 600"]
    expect not ann.open_tab("/").is_visible("Blending desk")
    expect ann.send(Server.desk.list()) fails e and e.kind is :forbidden
  })
}
