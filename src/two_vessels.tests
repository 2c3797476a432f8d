// Flags, suspects and suggestions, once clusters hold vessels.
import test_tabs { BrowserTab, becomes_true, css }
import server/scenarios
import ./lab { Lab, accepts, lab_with, reopens, reports }
import ./main { play }
import ./vessels
import ./clusters

with scenarios, test_tabs

// Sherd 5 has joined Jar A, and might join Bowl B too. So might sherd 6.
fn jar_and_bowl() -> Lab {
  lab = lab_with([10, 10, 10, 10, 0, 0])
  reports(lab.cora, :joins, [(1, 2), (3, 4)])
  accepts(lab.lead, 1, "Jar A")
  accepts(lab.lead, 3, "Bowl B")
  reports(lab.cora, :joins, [(2, 5)])
  reports(lab.cora, :might_join, [(3, 5), (4, 6)])
  lab
}

fn suspects_on(tab: BrowserTab) -> List<Text> { tab.texts(css(".flag .pair-link")) }

test "a pair that would bring two vessels together is held back" {
  play(() => {
    tab = jar_and_bowl().sam.open_tab("/next")
    expect tab.texts(css(".suggested .pair-link")) == ["4 + 6"]
    expect tab.texts(css(".held-back tbody tr"))
      == ["3 + 5 5 40% Leave it: that would bring two vessels together"]
    tab.visit("/pairs/3/5")
    expect tab.is_visible("That would bring two vessels together.")
  })
}

test "a cluster that holds two vessels is flagged, and says which they are, until one is reopened" {
  play(() => {
    Lab { lead, sam, .. } = jar_and_bowl()
    reports(sam, :joins, [(3, 5)])
    tab = sam.open_tab("/")
    expect tab.texts(css(".flagged .caption"))
      == ["Cluster 1 Jar A and Bowl B 5 sherds Holds 2 vessels 40%"]
    tab.click("Cluster 1")
    expect tab.has_text(css(".flag"), "It holds sherds of Jar A and Bowl B")
    expect not tab.has_text(css(".flag"), "rim") and not tab.screen().contains("too much")
    expect suspects_on(tab) == ["2 + 5", "3 + 5"]
    expect accepts(lead, 1, "Jar A") fails e and e.message == "A flagged cluster can't be accepted."
    tab.visit("/next")
    expect tab.texts(css("tbody tr"))
      == ["4 + 6 6 40% Leave it: a flagged cluster gets no additions"]

    reopens(lead, 2, "It's part of the jar")
    tab.reload()
    expect tab.texts(css(".suggested .pair-link")) == ["4 + 6"]
    record = sam.send(Server.clusters.vessel(1))
    expect not record.sketch.is_flagged and record.awaiting == [3, 4, 5]
    expect record.sketch.vessels.map(it => it.name) == ["Jar A"]
  })
}

test "a cluster that holds three vessels names them all, and its new sherd awaits each" {
  play(() => {
    Lab { lead, sam, .. } = lab_with([10, 10, 10, 10, 10, 10, 0])
    reports(sam, :joins, [(1, 2), (3, 4), (5, 6)])
    for (sherd, name) in [(1, "Jar A"), (3, "Bowl B"), (5, "Cup C")] { accepts(lead, sherd, name) }
    reports(sam, :joins, [(2, 7), (3, 7), (5, 7)])
    tab = sam.open_tab("/")
    expect tab.texts(css(".caption"))
      == ["Cluster 1 Jar A, Bowl B and Cup C 7 sherds Holds 3 vessels 60%"]
    tab.visit("/clusters/1")
    expect tab.has_text(css(".flag"), "It holds sherds of Jar A, Bowl B and Cup C")
    expect suspects_on(tab) == []
    expect tab.texts(css(".key")) == ["Joined", "Awaiting acceptance: joined, but in no vessel yet"]
    tab.visit("/sherds/7")
    expect tab.texts(css(".membership")) == ["Awaiting acceptance"]
    tab.visit("/vessels")
    expect tab.texts(css("tbody tr"))
      == ["Bowl B 3; 4 20% 1", "Cup C 5; 6 20% 1", "Jar A 1; 2 20% 1"]
  })
}

test "a vessel's joins aren't suspects while it stands" {
  play(() => {
    Lab { lead, sam, .. } = lab_with([35, 35, 40])
    reports(sam, :joins, [(1, 2)])
    accepts(lead, 1, "Jar A")
    reports(sam, :joins, [(2, 3)])
    tab = sam.open_tab("/clusters/1")
    expect tab.has_text(css(".flag"), "Its rim adds up to 110%") and suspects_on(tab) == ["2 + 3"]
    expect sam.send(Server.vessels.list()).standing.map(it => (it.sherds.size, it.rim)) == [(2, 70)]
    reopens(lead, 1, "Too much rim")
    tab.reload()
    expect suspects_on(tab) == ["1 + 2", "2 + 3"]
  })
}

test "a cluster's table gives each sherd's vessel, for as long as it holds one" {
  play(() => {
    Lab { lead, cora, .. } = lab_with([0, 0, 0, 0, 0])
    reports(cora, :joins, [(1, 2), (3, 4)])
    tab = lead.open_tab("/clusters/1")
    expect tab.texts(css("tbody tr")) == ["1", "2"] and not tab.has_text(css("thead"), "Vessel")
    accepts(lead, 1, "Jar A")
    expect becomes_true(15s, () => tab.texts(css("tbody tr")) == ["1 Jar A", "2 Jar A"])

    accepts(lead, 3, "Bowl B")
    reports(cora, :joins, [(2, 5), (3, 5)])
    tab.reload()
    expect tab.texts(css("tbody tr"))
      == ["1 Jar A", "2 Jar A", "3 Bowl B", "4 Bowl B", "5 Awaits acceptance"]
    expect tab.count(css("main > header button")) == 0
    tab.click(css("thead button", text: "Vessel"))
    expect tab.texts(css("tbody .sherd-tag")) == ["3", "4", "1", "2", "5"]

    for id in [1, 2] { reopens(lead, id, "A second look") }
    expect becomes_true(15s, () => tab.texts(css("tbody tr")) == ["1", "2", "3", "4", "5"])
    expect tab.texts(css("main > header button")) == ["Accept as a vessel"]
  })
}
