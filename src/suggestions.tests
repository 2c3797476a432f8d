import test_tabs { BrowserTab, becomes_true, css }
import server/scenarios
import ../share/fit { Pair }
import ./lab { Lab, busy_lab, lab_with, reports, rules }
import ./main { play }
import ./pairs

with scenarios, test_tabs

fn best(tab: BrowserTab) -> List<Text> { tab.texts(css(".best h2")) }

test "doubtful joins are ranked, and each that's held back says why" {
  play(() => {
    tab = busy_lab().sam.open_tab("/next")
    expect best(tab) == ["3 + 10 would unite 13 sherds"]
    expect tab.texts(css(".suggested tbody tr")) == [
      "3 + 10 13 87.5% Try it and report",
      "8 + 26 10 62.5% Try it and report",
      "23 + 27 3 0% Try it and report",
    ]
    expect tab.texts(css(".held-back tbody tr")) == [
      "1 + 20 12 117.5% Leave it: that would be more than a whole rim",
      "8 + 9 9 62.5% Leave it: they're already in one cluster",
      "19 + 25 7 115% Leave it: a flagged cluster gets no additions",
    ]
  })
}

test "the bench draws the best join, and moves on to the next once that has failed" {
  play(() => {
    tab = busy_lab().sam.open_tab("/")
    expect tab.texts(css(".best .summary")) == [
      "It would bring together the 9 sherds of cluster 1 and the 4 sherds of cluster 10, with 87.5% of a rim.",
    ]
    expect tab.texts(css(".best .sherd-card")) == ["3 25% rim", "10 15% rim"]
    expect tab.texts(css(".best .tone-partner .sherd-number")) == ["10", "11", "12", "13"]
    expect tab.attribute(css(".best .bridge.is-doubtful"), "aria-label") == "3 + 10: doubtful"

    tab.click("Report how it went")
    tab.click("Doesn't join")
    tab.click("Save report")
    tab.click("Bench")
    expect best(tab) == ["8 + 26 would unite 10 sherds"]
    expect tab.has_text(css(".best .summary"), "and loose sherd 26, with 62.5%")
  })
}

test "a flagged cluster gets suggestions again once the lead has undone its wrong join" {
  play(() => {
    Lab { lead, sam, .. } = lab_with([60, 50, 0])
    reports(sam, :joins, [(1, 2)])
    reports(sam, :might_join, [(2, 3)])
    tab = sam.open_tab("/next")
    expect best(tab).is_empty() and tab.has_text(css("main"), "There's nothing to suggest.")
    rules(lead, 1, 2, :no_join)
    expect becomes_true(15s, () => best(tab) == ["2 + 3 would unite 2 sherds"])
  })
}

test "a pair keeps its place when its failed trial is withdrawn, and each suggestion says so" {
  play(() => {
    Lab { cora, sam, .. } = lab_with([10, 10, 10, 10])
    reports(cora, :might_join, [(1, 2), (3, 4)])
    reports(sam, :no_join, [(1, 2)])
    reports(sam, :joins, [(3, 4)])
    for low in [1, 3] {
      sam.send(Server.pairs.withdraw(Pair { low, high: low + 1 }, 1))
    }

    warning = "sam's failed trial of 1 + 2 was withdrawn."
    tab = cora.open_tab("/next")
    expect tab.texts(css(".suggested tbody tr"))
      == ["1 + 2 2 20% Try it and report {warning}", "3 + 4 2 20% Try it and report"]
    for (address, place) in [("/next", ".best"), ("/", ".best"), ("/clusters/1", ".additions")] {
      tab.visit(address)
      expect tab.texts(css("{place} .withdrawn-failure")) == [warning]
    }

    tab.visit("/clusters/3")
    expect tab.has_text(css(".additions"), "3 + 4") and not tab.has_text(css("main"), "withdrawn")
  })
}
