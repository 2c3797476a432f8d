// Reporting a fit through the page.
import test_tabs { BrowserTab, becomes_true, css, wait }
import server/scenarios
import ../share/sherd { Details }
import ./lab { Lab, busy_lab, lab_with, reports, rules, status_of, student_after_a_failure }
import ./main { play }
import ./pairs
import ./sherds

with scenarios, test_tabs

fn choose(tab: BrowserTab, first: Str, second: Str) {
  tab.type("First sherd", first)
  tab.type("Second sherd", second)
  tab.press("escape")
}

fn save(tab: BrowserTab, finding: Str) {
  tab.click(finding)
  tab.click("Save report")
}

test "a student reports a join, sees it on record, and withdraws it" {
  play(() => {
    sam = lab_with([30, 12.5]).sam
    tab = sam.open_tab("/")
    tab.click("Report a fit")
    choose(tab, "2", "1")
    expect tab.is_visible("Nobody has tried these two together.")
    expect tab.is_visible("A join would make a cluster with 2 sherds and 42.5% of a rim.")
    tab.type("Note (optional)", "Along the shoulder")
    save(tab, "Joins")
    expect tab.is_visible("Saved. The pair is now joined.")
    expect tab.texts(css(".timeline li > div")) == ["Joins Along the shoulder sam, student · now"]
    expect tab.value("Note (optional)") == "" and tab.value("First sherd") == "2"

    tab.click("Withdraw “Joins”")
    tab.click("Withdraw")
    expect tab.has_text(css(".timeline"), "Joins (withdrawn)") and status_of(sam, 1, 2) == :untried
  })
}

test "each link to the report form fills in its sherds, with the lower number first" {
  (address, link, first, second) = each(
    ("/", "Report how it went", "2", "3"),
    ("/next", "Try it and report", "2", "3"),
    ("/clusters/1", "Report", "2", "3"),
    ("/pairs/3/2", "Report on this pair", "2", "3"),
    ("/sherds/3", "Try it with another", "3", ""),
  )
  play(() => {
    sam = lab_with([0, 0, 0]).sam
    reports(sam, :joins, [(1, 2)])
    reports(sam, :might_join, [(3, 2)])
    tab = sam.open_tab(address)
    tab.click(link)
    expect tab.value("First sherd") == first and tab.value("Second sherd") == second
  })
}

test "a failed trial is shown before anyone tries it again, and contradicting it is warned of" {
  play(() => {
    tab = busy_lab().sam.open_tab("/report?first=29&second=1")
    expect tab.is_visible("These two were tried without success. Don't test their edges again.")
    tab.click("Might join")
    expect not tab.is_visible(css(".alert"))
    tab.click("Joins")
    expect tab.has_text(css(".alert"), "the pair will be disputed")
    tab.click("Save report")
    expect tab.is_visible("Saved. The pair is now disputed.")
    expect not tab.is_visible("Withdraw “Joins”")
  })
}

test "a failed trial is shown when a number is typed with a comma" {
  play(() => {
    Lab { lead, cora, sam } = lab_with([0])
    _ = lead.send(Server.sherds.register(1234, Details { rim: 0 }))
    reports(cora, :no_join, [(1, 1234)])
    tab = sam.open_tab("/report")
    choose(tab, "1", "1,234")
    expect tab.is_visible("These two were tried without success. Don't test their edges again.")
  })
}

test "the report form saves a report only on a pair that it has warned of" {
  set_time_limit(2m)
  (typed, must_be_read) = each(
    (" 1234 ", true),
    ("001234", true),
    ("1,234", true),
    ("１２３４", true),
    ("١٢٣٤", true),
    ("+1234", false),
    ("1 234", false),
    ("1.234", false),
    ("12,34", false),
    ("1234.0", false),
  )
  play(() => {
    sam = student_after_a_failure()
    tab = sam.open_tab("/report?first=7")
    tab.type("Second sherd", typed)
    tab.press("escape")
    is_warned = tab.has_text(css(".known"), "Don't test their edges again.")
    is_described = tab.count(css(".sherd-card")) == 2
    tab.click("Might join")
    tab.click("Save report")
    is_saved = sam.send(Server.pairs.history(7, 1234)).reports.size == 2
    expect is_saved == is_warned and is_described == is_warned
    expect is_saved or not must_be_read
  })
}

test "a report against a ruling is saved, with no warning of a dispute" {
  play(() => {
    Lab { lead, cora, sam } = lab_with([0, 0])
    reports(cora, :joins, [(1, 2)])
    rules(lead, 1, 2, :joins)
    tab = sam.open_tab("/report?first=1&second=2")
    tab.click("Doesn't join")
    expect not tab.is_visible(css(".alert"))
    tab.click("Save report")
    expect tab.has_text(css(".standing"), "A later report contradicts the ruling")
    expect status_of(sam, 1, 2) == :joined
  })
}

test "a join that makes too much rim is warned of, but can still be reported" {
  play(() => {
    tab = busy_lab().cora.open_tab("/report?first=1&second=20")
    expect tab.texts(css(".consequence")) == [
      "A join would make a cluster with 12 sherds and 117.5% of a rim. That's more than a whole rim.",
    ]
    save(tab, "Joins")
    expect tab.texts(css(".consequence")) == [
      "They're in one cluster, with 12 sherds and 117.5% of a rim. That's more than a whole rim.",
    ]
  })
}

test "a wrong number is explained, and the note stays" {
  play(() => {
    tab = lab_with([0, 0]).sam.open_tab("/report")
    (second, message) = each(
      ("9", "Sherd 9 isn't registered."),
      ("1", "Choose two different sherds."),
      ("slip", "Enter a sherd number from 1 to 999,999."),
    )
    choose(tab, "1", second)
    tab.type("Note (optional)", "Same slip")
    save(tab, "Might join")
    expect tab.is_visible(message) and tab.value("Note (optional)") == "Same slip"
  })
}

test "a sherd is found by a word, and its own number comes before those that start with it" {
  play(() => {
    Lab { lead, sam, .. } = lab_with([0])
    _ = lead.send(Server.sherds.register(12, Details {
      rim: 5,
      tray: "Tray C",
      description: "Red slip",
    }))

    _ = lead.send(Server.sherds.register(3, Details { rim: 0, description: "12 grooves" }))
    expect sam.send(Server.sherds.search("12")).map(it => it.number) == [12, 3]
    expect sam.send(Server.sherds.search("1")).map(it => it.number) == [1, 12, 3]
    expect sam.send(Server.sherds.search("RÉD S")).map(it => it.number) == [12]
    tab = sam.open_tab("/report")
    tab.type("First sherd", "slip")
    tab.click(css("[role=option]"))
    expect tab.value("First sherd") == "12"
    expect tab.texts(css(".sherd-card")) == ["12 Red slip 5% rim · kept in Tray C"]
  })
}

test "someone whose report is overtaken by the opposite one is told of the dispute" {
  play(() => {
    Lab { cora, sam, .. } = lab_with([0, 0])
    tab = sam.open_tab("/report?first=1&second=2")
    tab.set_network(:late_request(2s))
    save(tab, "Joins")
    reports(cora, :no_join, [(1, 2)])
    expect becomes_true(5s, () => tab.is_visible("Saved. The pair is now disputed."))
  })
}

test "a report is saved once, whatever the network does" {
  play(() => {
    sam = lab_with([0, 0]).sam
    tab = sam.open_tab("/report?first=1&second=2")
    tab.set_network(each(:lost_request(1), :lost_reply(1), :repeat(5s)))
    save(tab, "Doesn't join")
    wait(45s)
    expect sam.send(Server.pairs.history(1, 2)).reports.size == 1
    expect not tab.is_visible(css(".form-error"))
  })
}
