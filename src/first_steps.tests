// The example in README.md, step by step. If this has to change, change that too.
import test_tabs { css, open_tab }
import server/scenarios
import ./account { sign_in_by_form }
import ./main { play }

with scenarios, test_tabs

test "a new lead gets from an empty collection to a suggested join and a flagged cluster" {
  set_time_limit(2m)
  play(() => {
    tab = open_tab("/")
    sign_in_by_form(tab, "admin", "a-password")
    tab.click("Register the first sherds")
    rows = "1, 40, Pit 4\n2, 35, Pit 4\n3, 0, Pit 4\n4, 60, Ditch 2\n5, 55, Ditch 2"
    tab.type("One sherd to a row", rows)
    tab.click("Register them all")

    tab.click("Report a fit")
    for (first, second, finding) in [(1, 2, "Joins"), (2, 3, "Might join"), (4, 5, "Joins")] {
      tab.type("First sherd", "{first}")
      tab.type("Second sherd", "{second}")
      tab.click(finding)
      tab.click("Save report")
    }

    tab.click("Bench")
    expect tab.texts(css(".best h2")) == ["2 + 3 would unite 3 sherds"]
    expect tab.texts(css(".caption"))
      == ["Cluster 4 2 sherds More than a whole rim 115%", "Cluster 1 2 sherds 75%"]
    tab.click("Cluster 4")
    expect tab.texts(css(".flag h2, .flag .pair-link")) == ["This can't be one vessel", "4 + 5"]
  })
}
