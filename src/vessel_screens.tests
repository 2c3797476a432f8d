// Vessels, through the page.
import csv
import test_tabs { BrowserTab, becomes_true, css }
import server/scenarios { wait }
import ./account { joined }
import ./lab { Lab, accepts, lab_with, lab_with_jar, reopens, reports, second_lead }
import ./main { play }
import ./people { invited }
import ./sherds
import ./vessels

with scenarios, test_tabs

test "a lead accepts a cluster on its screen, and later takes in a sherd that has joined it" {
  play(() => {
    Lab { lead, sam, .. } = lab_with([10, 30, 20])
    reports(sam, :joins, [(2, 3)])
    tab = lead.open_tab("/clusters/2")
    tab.click("Accept as a vessel")
    tab.click("Accept")
    expect tab.is_visible("Enter a name of up to 60 characters.")
    tab.type("Name", " Jar A ")
    tab.click("Accept")
    expect tab.is_visible("Jar A has been accepted.")
    expect tab.texts(css("main > header hgroup")) == ["Cluster 2 Jar A · 2 sherds, 1 join"]

    reports(sam, :joins, [(1, 2)])
    tab.reload()
    expect tab.texts(css(".awaiting-sherds")) == ["Awaiting acceptance into Jar A 1"]
    for outcome in ["Jar A has been accepted.", "Nothing is new since Jar A was last accepted."] {
      tab.click("Accept again")
      tab.click("Accept")
      expect tab.is_visible(outcome) and tab.count(css(".awaiting-sherds")) == 0
    }

    tab.click("Cancel")
    tab.click("Jar A")
    expect tab.is_visible("A vessel of 3 sherds, with 60% of a rim")
  })
}

test "the rest of the team sees a cluster's vessel, but isn't offered an acceptance" {
  play(() => {
    tab = lab_with_jar().cora.open_tab("/")
    expect tab.texts(css(".caption")) == ["Cluster 11 Jar A 3 sherds 50%"]
    tab.click("Cluster 11")
    expect tab.texts(css("main > header")) == ["Cluster 11 Jar A · 3 sherds, 2 joins"]
  })
}

test "an acceptance is stopped once if a join has come in while the lead was reading" {
  play(() => {
    Lab { lead, sam, .. } = lab_with(List.filled(8, 0))
    reports(sam, :joins, [(6, 7)])
    tab = lead.open_tab("/clusters/6")
    reports(sam, :joins, [(7, each(8, 1))])
    expect becomes_true(15s, () => tab.is_visible("3 sherds, 2 joins"))
    tab.click("Accept as a vessel")
    tab.type("Name", "Bowl B")
    tab.click("Accept")
    expect tab.has_text(css("body"), "changed since")
    expect sam.send(Server.vessels.list()).standing.is_empty()
    tab.click("Accept")
    expect sam.send(Server.vessels.list()).standing.map(it => (it.name, it.sherds.size))
      == [("Bowl B", 3)]
  })
}

test "accepting again doesn't undo a reopening that the lead hasn't seen" {
  play(() => {
    Lab { lead, sam, .. } = lab_with_jar()
    reports(sam, :joins, [(5, 11)])
    tab = lead.open_tab("/clusters/5")
    tab.click("Accept again")
    reopens(second_lead(), 1, "13 is another fabric")
    tab.click("Accept")
    expect tab.has_text(css("body"), "changed since")
    expect sam.send(Server.vessels.list()).standing.is_empty()
  })
}

test "a name that a lead typed doesn't linger once another lead has named the vessel" {
  play(() => {
    Lab { lead, sam, .. } = lab_with([0, 0, 0])
    reports(sam, :joins, [(1, 2)])
    tab = lead.open_tab("/clusters/1")
    tab.click("Accept as a vessel")
    tab.type("Name", "Bowl B")
    accepts(second_lead(), 1, "Jar A")
    wait(15s)
    if each(false, true) {
      tab.reload()
      tab.click("Accept again")
    }

    expect tab.value("Name") == "Jar A"
  })
}

test "the forms for a ruling and a correction name the vessel that refuses them" {
  play(() => {
    tab = lab_with_jar().lead.open_tab("/pairs/12/13")
    tab.click("Rule that they don't")
    expect tab.is_visible("12 + 13 is one of the joins of Jar A. Reopen the vessel first.")
    tab.visit("/sherds/11")
    tab.click("Correct")
    tab.type("Rim (%)", "80.1")
    tab.click("Save")
    expect tab.is_visible("That would give Jar A 100.1% of a rim. Reopen the vessel first.")
  })
}

test "a vessel's screen draws just what was accepted, and offers the team no reopening" {
  play(() => {
    Lab { cora, sam, .. } = lab_with_jar()
    reports(sam, :joins, [(5, 11), (11, 13)])
    tab = cora.open_tab("/vessels/1")
    expect tab.texts(css("main > header")) == ["Jar A A vessel of 3 sherds, with 50% of a rim"]
    expect tab.texts(css(".sherd-number")) == ["11", "12", "13"]
    expect tab.count(css(".drawing .bridge")) == 2
    expect tab.texts(css(".particulars p"))[..2]
      == ["Found in Ditch 2; Pit 4", "1 sherd awaits acceptance."]
    tab.click("See its cluster and trials")
    expect tab.texts(css("h1")) == ["Cluster 5"]
  })
}

test "a lead reopens a vessel with a reason, and its history says who did what and when" {
  play(() => {
    Lab { lead, sam, .. } = lab_with_jar()
    wait(1h)
    tab = second_lead().open_tab("/vessels/1")
    tab.click("Reopen")
    tab.click("Reopen it")
    expect tab.is_visible("Say why you're reopening it.")
    tab.type("Reason", "13 is another fabric")
    tab.click("Reopen it")
    expect tab.has_text(css("main > header"), "Reopened.")
    expect tab.count(css(".drawing, main button, dialog[open]")) == 0

    reports(sam, :joins, [(5, 11)])
    accepts(lead, 5, "jar a")
    tab.reload()
    expect tab.texts(css("h1")) == ["Jar A"] and tab.count(css(".sherd-number")) == 4
    expect tab.texts(css(".history li")) == [
      "Accepted with 3 sherds 11 12 13 Lead conservator, lead · Mar 1, 2027, 9:00 AM",
      "Reopened 13 is another fabric lea, lead · Mar 1, 2027, 10:00 AM",
      "Accepted with 4 sherds 5 11 12 13 Lead conservator, lead · Mar 1, 2027, 10:00 AM",
    ]
  })
}

test "a reopening is stopped once if the vessel was accepted again, and keeps its reason" {
  play(() => {
    Lab { lead, sam, .. } = lab_with([0, 0, 0])
    reports(sam, :joins, [(1, 2)])
    accepts(lead, 1, "Jar A")
    tab = lead.open_tab("/vessels/1")
    tab.click("Reopen")
    tab.type("Reason", "wrong fabric")
    reports(sam, :joins, [(2, 3)])
    accepts(second_lead(), 1, "Jar A")
    wait(20s)
    tab.click("Reopen it")
    expect sam.send(Server.vessels.one(1)).row.sherds == [1, 2, 3]
    expect tab.has_text(css("dialog[open]"), "changed since")
    expect tab.value("Reason") == "wrong fabric"

    tab.click("Reopen it")
    expect tab.count(css("dialog[open]")) == 0
    expect tab.texts(css(".history strong"))
      == ["Accepted with 2 sherds", "Accepted with 3 sherds", "Reopened"]
    expect tab.has_text(css(".history li:last-child"), "wrong fabric")
  })
}

fn download_from(tab: BrowserTab) -> List<Text> {
  tab.click("Download")
  files = tab.downloads()
  csv.rows(files[files.size - 1].text(), ',').map(row => row.join("|"))
}

test "the catalog and its download give each standing vessel, and a reopened one is listed apart" {
  play(() => {
    Lab { lead, sam, .. } = lab_with_jar()
    tab = sam.open_tab("/sherds")
    tab.click("Vessels")
    expect tab.texts(css("tbody tr")) == ["Jar A 11; 12; 13 50% Ditch 2; Pit 4 0"]
    expect download_from(tab) == [
      "Vessel|Sherds|Rim (%)|Found in|Awaiting acceptance",
      "Jar A|11; 12; 13|50.0|Ditch 2; Pit 4|0",
    ]

    _ = lead.send(Server.sherds.register_list("1,0\n2,0.5"))
    reports(sam, :joins, [(1, 2), (5, 11)])
    accepts(lead, 1, "=1+1")
    tab.reload()
    expect download_from(tab)[1..]
      == ["'=1+1|1; 2|0.5||0", "Jar A|11; 12; 13|50.0|Ditch 2; Pit 4|1"]

    reopens(lead, 1, "13 is another fabric")
    tab.reload()
    expect tab.texts(css("tbody a")) == ["=1+1"] and tab.texts(css(".reopened li")) == ["Jar A"]
    expect download_from(tab)[1..] == ["'=1+1|1; 2|0.5||0"]
    tab.click("Jar A")
    expect tab.address() == "/vessels/1"
  })
}

test "a sherd's screen says whether it's in a vessel or awaits acceptance" {
  play(() => {
    sam = lab_with_jar().sam
    tab = sam.open_tab("/sherds/5")
    expect tab.count(css(".membership")) == 0
    reports(sam, :joins, [(5, 11)])
    tab.reload()
    expect tab.texts(css(".membership")) == ["Awaiting acceptance into Jar A"]
    tab.visit("/sherds/13")
    expect tab.texts(css(".membership")) == ["Part of Jar A"]
  })
}

test "the register's download ends with each sherd's own vessel" {
  play(() => {
    sam = lab_with_jar().sam
    if each(false, true) { reports(sam, :joins, [(5, 11)]) }
    expect download_from(sam.open_tab("/sherds")).map(row => Text(row.cut_last('|').1 else "?"))
      == ["Vessel", "", "Jar A", "Jar A", "Jar A"]
  })
}

test "the Sherds table finds a vessel's sherds by its name, and not those of one that's like it" {
  play(() => {
    Lab { lead, sam, .. } = lab_with([0, 0, 0, 0, 0])
    reports(sam, :joins, [(1, 2), (3, 4)])
    accepts(lead, 1, "Jar A")
    accepts(lead, 3, "Jar B")
    reports(sam, :joins, [(2, 5)])
    tab = sam.open_tab("/sherds")
    for (typed, found) in [("jar", "1 2 3 4"), ("JAR a ", "1 2"), ("Jar B", "3 4"), ("5", "5")] {
      tab.type(css("input[type=search]"), typed)
      wait(1s)
      expect tab.texts(css("tbody .sherd-tag")).join(" ") == found
    }

    tab.visit("/sherds?search=3")
    expect tab.texts(css("tbody tr")) == ["3 Cluster 3 Jar B"]
    tab.click("Jar B")
    expect tab.address() == "/vessels/2"
  })
}

test "an empty catalog says how a vessel gets there" {
  play(() => {
    tab = invited("sam").0.open_tab("/vessels")
    expect tab.has_text(css("main"), "A lead accepts one on its cluster's screen.")
  })
}

test "someone who's waiting to be let in sees no vessel" {
  play(() => {
    _ = lab_with_jar()
    tab = joined("mal").open_tab(each("/vessels", "/vessels/1"))
    expect tab.is_visible("You've signed up. Now ask the lead conservator to let you in.")
    expect not tab.screen().contains("Jar A")
  })
}

test "the bar's links and the longest name fit a phone and a tablet" {
  set_time_limit(2m)
  play(() => {
    Lab { lead, cora, sam } = lab_with([0, 0, 0])
    reports(cora, :joins, [(1, 2)])
    accepts(lead, 1, "W".repeat(60))
    reports(cora, :joins, [(2, 3)])
    reports(sam, :no_join, [(1, 2)])
    tab = lead.open_tab("/")
    var too_wide = List<Text>()
    for address in ["/", "/vessels", "/vessels/1", "/clusters/1", "/sherds/3"] {
      tab.visit(address)
      for width in [390, 660, 720, 744, 768, 769, 820, 900, 1024, 1060] {
        tab.resize(width, 800)
        if tab.overflows_horizontally(css("html")) { too_wide.push("{address} at {width}") }
      }
    }

    expect too_wide == []
  })
}
