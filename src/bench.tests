// The bench, which is the first screen.
import test_tabs { BrowserTab, becomes_true, css }
import server/scenarios
import ./account { signed_in }
import ./lab { Lab, busy_lab, lab_with, reports, rules }
import ./main { play }

with scenarios, test_tabs

fn cards(tab: BrowserTab) -> List<Text> { tab.texts(css(".caption")) }

test "the bench counts everything, and shows flagged clusters first and then the largest" {
  play(() => {
    tab = busy_lab().sam.open_tab("/")
    expect tab.texts(css(".stats > div"))
      == ["Sherds 30", "Joined clusters 5", "Flagged clusters 1", "Disputed joins 1"]
    expect cards(tab) == [
      "Cluster 14 6 sherds More than a whole rim 115%",
      "Cluster 1 9 sherds 62.5%",
      "Cluster 10 4 sherds 25%",
      "Cluster 20 3 sherds 55%",
      "Cluster 23 2 sherds 0%",
    ]
    expect tab.texts(css(".loose a")) == ["25", "26", "27", "28", "29", "30"]
  })
}

test "a card draws its own sherds and joins, and an arc for each share of the rim" {
  play(() => {
    tab = busy_lab().sam.open_tab("/")
    card = `[aria-label="Cluster 20"]`
    expect tab.texts(css("{card} .sherd-number")) == ["20", "21", "22"]
    expect tab.texts(css("{card} .sherd-rim")) == ["55%"]
    expect tab.count(css("{card} .bridge")) == 2
    for join in ["20 + 21", "21 + 22"] {
      expect tab.count(css("{card} .bridge[aria-label='{join}: joined']")) == 1
    }

    // The rims are 40, 30 and 45, so the third is cut short and 15 goes around the outside.
    for dashes in ["0 0.0 39.0 100", "0 40.0 29.0 100", "0 70.0 29.0 100", "15.0 100"] {
      expect tab.count(css(".flagged circle[stroke-dasharray='{dashes}']")) == 1
    }
  })
}

test "an open bench follows a join, its dispute and the ruling" {
  play(() => {
    Lab { lead, cora, sam } = lab_with([30, 20])
    tab = sam.open_tab("/")
    expect tab.has_text(css("main"), "Nothing is joined yet.")
    reports(sam, :joins, [(1, 2)])
    expect becomes_true(15s, () => cards(tab) == ["Cluster 1 2 sherds 50%"])
    reports(cora, :no_join, [(1, 2)])
    expect becomes_true(15s, () => tab.texts(css(".loose a")) == ["1", "2"])
    rules(lead, 1, 2, :joins)
    expect becomes_true(15s, () => cards(tab) == ["Cluster 1 2 sherds 50%"])
  })
}

test "the second page of clusters starts where the first one ends" {
  play(() => {
    sam = lab_with(List.filled(87, 0)).sam
    reports(sam, :joins, List.filled_by(13, i => (2 * i + 1, 2 * i + 2)))
    tab = sam.open_tab("/")
    expect cards(tab).size == 12 and cards(tab)[11] == "Cluster 23 2 sherds 0%"
    expect tab.texts(css(".loose a"))[59..] == ["86", "and 1 more"]
    tab.visit("/?page={each(2, 99)}")
    expect cards(tab) == ["Cluster 25 2 sherds 0%"]
  })
}

test "an empty bench tells the lead where to begin" {
  play(() => {
    tab = signed_in("admin").open_tab("/")
    tab.click("Register the first sherds")
    expect tab.address() == "/register"
  })
}
