// Follows the example in README.md, press by press, in one browser. Change the two together.
import test_tabs { css, open_tab }
import server/scenarios { checkpoint, wait }
import ./helpers/accounts { join_by_form, sign_in_by_form }
import ./helpers/growers { only_letter }
import ./helpers/librarians { enter_count }
import ./main { play }

test "the README's batch goes from its opening to its label" with scenarios, test_tabs {
  play(() => {
    tab = open_tab("/")
    sign_in_by_form(tab, "admin", "a-password")
    for target in ["Blending desk", "Open a batch"] { tab.click(target) }
    tab.type("Variety's name", "Hidatsa")
    tab.type("Kind of crop", "Bean")
    tab.type("Batch size, in seeds", "600")
    tab.type("Fewest parent plants", "20")
    for target in ["Open it", "Sign out"] { tab.click(target) }

    for (name, seeds, plants) in [
      ("Ann", "5,000", "10"), ("Bo", "380", "20"), ("Cy", "150", "30"),
    ] {
      join_by_form(tab, name)
      tab.click("Hidatsa")
      tab.type("Seeds saved", seeds)
      tab.type("Plants they came from", plants)
      for target in ["Report my seed", "Sign out"] { tab.click(target) }
    }

    sign_in_by_form(tab, "admin", "a-password")
    for target in ["Blending desk", "Hidatsa"] { tab.click(target) }
    expect tab.texts(css(".hand-over")) == ["150", "300", "150"]
    since = checkpoint()
    for target in ["Review the blend", "Confirm the blend", "Confirm it"] { tab.click(target) }
    wait(1m)
    expect only_letter(since, "Bo").contains("Please hand over 300 seeds, and keep 80.")

    for name in ["Ann", "Bo"] { tab.click("Received from {name}") }
    enter_count(tab, "Cy", "0")
    expect tab.is_visible("The jar is short") and tab.is_visible("Finish as it is")
    expect tab.texts(css(".asks")) == ["A top-up would ask Ann for 70 more and Bo for 80 more."]

    for target in ["Top up the jar", "Top it up"] { tab.click(target) }
    for name in ["Ann", "Bo"] { tab.click("Received from {name}") }
    expect tab.texts(css(".next-step b")) == [
      "Bean, Hidatsa · 600 seeds from 30 plants · as varied as 30 plants · 2 growers · Mar 1, 2027",
    ]
  })
}
