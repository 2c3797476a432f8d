// Vessels, through the page.
import csv
import test_tabs { BrowserTab, css }
import server/scenarios { wait }
import ./account { joined }
import ./lab { Lab, accepts, lab_with_jar, reopens, reports }
import ./main { play }
import ./people { invited }
import ./sherds

with scenarios, test_tabs

test "a vessel's screen draws just what was accepted, and offers the team no reopening" {
  play(() => {
    Lab { cora, sam, .. } = lab_with_jar()
    reports(sam, :joins, [(5, 11), (11, 13)])
    tab = cora.open_tab("/vessels/1")
    expect tab.texts(css("main > header")) == ["Jar A A vessel of 3 sherds, with 50% of a rim"]
    expect tab.texts(css(".sherd-number")) == ["11", "12", "13"]
    expect tab.count(css(".drawing .bridge")) == 2
    expect tab.texts(css(".particulars p"))[..2]
      == ["Found in Ditch 2; Pit 4", "1 sherd awaits acceptance."]
    tab.click("See its cluster and trials")
    expect tab.texts(css("h1")) == ["Cluster 5"]
  })
}

test "a lead reopens a vessel with a reason, and its history says who did what and when" {
  play(() => {
    Lab { lead, sam, .. } = lab_with_jar()
    wait(1h)
    tab = invited("lea", :lead).0.open_tab("/vessels/1")
    tab.click("Reopen")
    tab.click("Reopen it")
    expect tab.is_visible("Say why you're reopening it.")
    tab.type("Reason", "13 is another fabric")
    tab.click("Reopen it")
    expect tab.has_text(css("main > header"), "Reopened.")
    expect tab.count(css(".drawing, main button, dialog[open]")) == 0

    reports(sam, :joins, [(5, 11)])
    accepts(lead, 5, "jar a")
    tab.reload()
    expect tab.texts(css("h1")) == ["Jar A"] and tab.count(css(".sherd-number")) == 4
    expect tab.texts(css(".history li")) == [
      "Accepted with 3 sherds 11 12 13 Lead conservator, lead · Mar 1, 2027, 9:00 AM",
      "Reopened 13 is another fabric lea, lead · Mar 1, 2027, 10:00 AM",
      "Accepted with 4 sherds 5 11 12 13 Lead conservator, lead · Mar 1, 2027, 10:00 AM",
    ]
  })
}

fn download_from(tab: BrowserTab) -> List<Text> {
  tab.click("Download")
  files = tab.downloads()
  csv.rows(files[files.size - 1].text(), ',').map(row => row.join("|"))
}

test "the catalog and its download give each standing vessel, and a reopened one is listed apart" {
  play(() => {
    Lab { lead, sam, .. } = lab_with_jar()
    tab = sam.open_tab("/sherds")
    tab.click("Vessels")
    expect tab.texts(css("tbody tr")) == ["Jar A 11; 12; 13 50% Ditch 2; Pit 4 0"]
    expect download_from(tab) == [
      "Vessel|Sherds|Rim (%)|Found in|Awaiting acceptance",
      "Jar A|11; 12; 13|50.0|Ditch 2; Pit 4|0",
    ]

    _ = lead.send(Server.sherds.register_list("1,0\n2,0.5"))
    reports(sam, :joins, [(1, 2), (5, 11)])
    accepts(lead, 1, "=1+1")
    tab.reload()
    expect download_from(tab)[1..]
      == ["'=1+1|1; 2|0.5||0", "Jar A|11; 12; 13|50.0|Ditch 2; Pit 4|1"]

    reopens(lead, 1, "13 is another fabric")
    tab.reload()
    expect tab.texts(css("tbody a")) == ["=1+1"] and tab.texts(css(".reopened li")) == ["Jar A"]
    expect download_from(tab)[1..] == ["'=1+1|1; 2|0.5||0"]
    tab.click("Jar A")
    expect tab.address() == "/vessels/1"
  })
}

test "an empty catalog says how a vessel gets there" {
  play(() => {
    tab = invited("sam").0.open_tab("/vessels")
    expect tab.has_text(css("main"), "A lead accepts one on its cluster's screen.")
  })
}

test "someone who's waiting to be let in sees no vessel" {
  play(() => {
    _ = lab_with_jar()
    tab = joined("mal").open_tab(each("/vessels", "/vessels/1"))
    expect tab.is_visible("You've signed up. Now ask the lead conservator to let you in.")
    expect not tab.screen().contains("Jar A")
  })
}
