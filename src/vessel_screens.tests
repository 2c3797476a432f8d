// Vessels, through the page.
import test_tabs { BrowserTab, css }
import server/scenarios { wait }
import ./account { joined }
import ./lab { Lab, accepts, lab_with_jar, reports }
import ./main { play }
import ./people { invited }

with scenarios, test_tabs

test "a vessel's screen draws just what was accepted, and offers the team no reopening" {
  play(() => {
    Lab { cora, sam, .. } = lab_with_jar()
    reports(sam, :joins, [(5, 11), (11, 13)])
    tab = cora.open_tab("/vessels/1")
    expect tab.texts(css("main > header")) == ["Jar A A vessel of 3 sherds, with 50% of a rim"]
    expect tab.texts(css(".sherd-number")) == ["11", "12", "13"]
    expect tab.count(css(".drawing .bridge")) == 2
    expect tab.texts(css(".particulars p"))[..2]
      == ["Found in Ditch 2; Pit 4", "1 sherd awaits acceptance."]
    tab.click("See its cluster and trials")
    expect tab.texts(css("h1")) == ["Cluster 5"]
  })
}

test "a lead reopens a vessel with a reason, and its history says who did what and when" {
  play(() => {
    Lab { lead, sam, .. } = lab_with_jar()
    wait(1h)
    tab = invited("lea", :lead).0.open_tab("/vessels/1")
    tab.click("Reopen")
    tab.click("Reopen it")
    expect tab.is_visible("Say why you're reopening it.")
    tab.type("Reason", "13 is another fabric")
    tab.click("Reopen it")
    expect tab.has_text(css("main > header"), "Reopened.")
    expect tab.count(css(".drawing, main button, dialog[open]")) == 0

    reports(sam, :joins, [(5, 11)])
    accepts(lead, 5, "jar a")
    tab.reload()
    expect tab.texts(css("h1")) == ["Jar A"] and tab.count(css(".sherd-number")) == 4
    expect tab.texts(css(".history li")) == [
      "Accepted with 3 sherds 11 12 13 Lead conservator, lead · Mar 1, 2027, 9:00 AM",
      "Reopened 13 is another fabric lea, lead · Mar 1, 2027, 10:00 AM",
      "Accepted with 4 sherds 5 11 12 13 Lead conservator, lead · Mar 1, 2027, 10:00 AM",
    ]
  })
}

test "someone who's waiting to be let in sees no vessel" {
  play(() => {
    _ = lab_with_jar()
    tab = joined("mal").open_tab("/vessels/1")
    expect tab.is_visible("You've signed up. Now ask the lead conservator to let you in.")
    expect not tab.screen().contains("Jar A")
  })
}
