// Withdrawing a ruling, through the page.
import test_tabs { BrowserTab, css }
import server/scenarios { kill, start, wait }
import ./clusters
import ./lab {
  Lab, lab_with, lab_with_jar, one_and_two, reports, rules, second_lead, status_of,
  withdraws_ruling,
}
import ./main { play }
import ./pairs
import ./tabs { failed_trials }

with scenarios, test_tabs

fn withdraw_on(tab: BrowserTab, reason: Str) {
  tab.click("Withdraw the ruling")
  tab.type("Reason", reason)
  tab.click("Withdraw it")
}

fn texts_at(tab: BrowserTab, address: Str, selector: Str) -> List<Text> {
  tab.visit(address)
  tab.texts(css(selector))
}

test "a doubtful pair is suggested again once the ruling against it is withdrawn" {
  set_time_limit(2m)
  play(() => {
    Lab { lead, sam, .. } = lab_with([10, 20])
    reports(sam, :might_join, [(1, 2)])
    rules(lead, 1, 2, :no_join)
    wait(2h)
    earlier = lead.open_tab("/next")
    expect earlier.count(css("main .pair-link")) == 0 and failed_trials(earlier) == ["1 + 2 Failed"]
    expect texts_at(earlier, "/pairs/1/2", ".fit-status") == ["Failed"]
    withdraw_on(earlier, "wrong pair")
    expect earlier.is_visible("The ruling on 1 + 2 has been withdrawn.")
    earlier.close()
    wait(1h)
    if each(false, true) {
      kill()
      start([])
    }

    tab = lead.open_tab("/pairs/1/2")
    expect tab.texts(css(".fit-status")) == ["Doubtful"]
      and not tab.is_visible("Withdraw the ruling")
    expect tab.texts(css(".superseded strong")) == ["Ruled that they don't join"]
    expect tab.texts(css(".ruling"))[0].contains("(withdrawn) Lead conservator, lead · 3 hours ago")
    expect tab.texts(css(".withdrawal"))
      == ["wrong pair Withdrawn by Lead conservator, lead · 1 hour ago"]
    expect failed_trials(tab) == []
    expect texts_at(tab, "/trials", "tbody tr") == ["1 + 2 Doubtful sam Student 3 hours ago"]
    expect texts_at(tab, "/next", ".suggested tbody tr") == ["1 + 2 2 30% Try it and report"]
    expect tab.count(css(".withdrawn-failure")) == 0
  })
}

test "a second lead's withdrawal brings a dispute back, until there's a new ruling" {
  play(() => {
    Lab { lead, cora, sam } = lab_with([0, 0])
    reports(cora, :joins, [(1, 2)])
    reports(sam, :no_join, [(1, 2)])
    rules(lead, 1, 2, :joins)
    withdraw_on(second_lead().open_tab("/pairs/1/2"), "Meant for 11 + 12")
    expect sam.send(Server.clusters.bench(1)).loose == [1, 2]

    tab = lead.open_tab("/disputes")
    expect tab.texts(css("main h2")) == ["1 + 2"] and tab.texts(css(".fit-status")) == ["Disputed"]
    expect tab.texts(css(".ruling"))[0].contains("(withdrawn) Lead conservator, lead")
    expect tab.has_text(css(".withdrawal"), "Withdrawn by lea, lead")
    tab.click("Rule that they don't")
    expect tab.is_visible("Nothing is waiting for a ruling.")
    expect texts_at(tab, "/pairs/1/2", ".fit-status") == ["Failed"]
    expect tab.texts(css(".ruling strong"))
      == ["Ruled that they join", "Ruled that they don't join"]
    expect tab.texts(css(".superseded strong")) == ["Ruled that they join"]
    expect tab.count(css(".withdrawal")) == 1
  })
}

test "rulings are withdrawn in turn, and a standing failed trial stays listed throughout" {
  set_time_limit(2m)
  play(() => {
    Lab { lead, cora, sam } = lab_with([0, 0])
    reports(cora, :joins, [(1, 2)])
    rules(lead, 1, 2, :joins)
    reports(sam, :no_join, [(1, 2)])
    tab = lead.open_tab("/pairs/1/2")
    tab.click("Rule that they don't")
    log = sam.open_tab("/")
    expect failed_trials(log) == ["1 + 2 Failed"]

    withdraw_on(tab, "Too hasty")
    expect tab.texts(css(".meaning")) == ["The lead has ruled that these two join."]
    expect tab.has_text(css(".standing"), "A later report contradicts the ruling")
    expect tab.texts(css(".superseded strong")) == ["Ruled that they don't join"]
    expect failed_trials(log) == ["1 + 2 Joined"]
    expect log.has_text(css(".question"), "sam, student, has since reported “Doesn't join”")

    tab.click("Withdraw the ruling")
    expect tab.texts(css(".in-force")) == ["Ruled that they join · Lead conservator"]
    expect tab.value("Reason") == ""
    tab.type("Reason", "So was this")
    tab.click("Withdraw it")
    expect tab.texts(css(".fit-status")) == ["Disputed"]
      and failed_trials(log) == ["1 + 2 Disputed"]
    expect tab.texts(css(".withdrawal p")) == ["So was this", "Too hasty"]

    expect not tab.is_visible("Withdraw the ruling")
    expect withdraws_ruling(lead, 1, 2) fails e and e.message.starts_with("No ruling on 1 + 2")
    expect failed_trials(log) == ["1 + 2 Disputed"]
  })
}

test "a withdrawal that restores a join can flag a cluster, and hold back its suggestion" {
  play(() => {
    Lab { lead, cora, .. } = lab_with([35, 35, 40, 0])
    reports(cora, :joins, [(1, 2), (2, 3)])
    reports(cora, :might_join, [(1, 4)])
    rules(lead, 2, 3, :no_join)
    tab = lead.open_tab("/next")
    expect tab.texts(css(".suggested tbody tr")) == ["1 + 4 3 70% Try it and report"]
    tab.visit("/pairs/2/3")
    withdraw_on(tab, "wrong pair")
    expect tab.texts(css(".meaning")) == ["These two join."]
    expect texts_at(tab, "/next", "tbody tr")
      == ["1 + 4 4 110% Leave it: a flagged cluster gets no additions"]
    expect texts_at(tab, "/clusters/1", ".flag .pair-link") == ["1 + 2", "2 + 3"]
    expect tab.is_visible("3 sherds, 2 joins") and tab.has_text(css(".flag"), "adds up to 110%")
    expect tab.count(css("main > header button")) == 0
  })
}

test "only a lead is offered a withdrawal, and the form says why one is refused" {
  play(() => {
    Lab { lead, cora, sam } = lab_with_jar()
    reports(cora, :joins, [(5, 11)])
    rules(lead, 5, 11, :joins)
    for member in [cora, sam] {
      expect not member.open_tab("/pairs/5/11").is_visible("Withdraw the ruling")
    }

    tab = lead.open_tab("/pairs/5/11")
    withdraw_on(tab, " ")
    expect tab.is_visible("Say why you're withdrawing it.")
    tab.type("Reason", "x".repeat(501))
    tab.click("Withdraw it")
    expect tab.is_visible("Keep this to 500 characters.") and tab.count(css(".withdrawal")) == 0
    tab.click("Cancel")
    tab.visit("/pairs/12/13")
    withdraw_on(tab, "wrong pair")
    expect tab.is_visible("12 + 13 is one of the joins of Jar A. Reopen the vessel first.")
  })
}

test "a withdrawal is stopped once if the record changed while the lead was reading" {
  (is_report, delay) = (each(true, false), each(0s, 15s))
  play(() => {
    (Lab { lead, cora, sam }, lea) = (lab_with([0, 0]), second_lead())
    reports(cora, :joins, [(1, 2)])
    rules(lead, 1, 2, :joins)
    rules(lead, 1, 2, :no_join)
    tab = lead.open_tab("/pairs/1/2")
    if is_report { reports(sam, :might_join, [(1, 2)]) } else { withdraws_ruling(lea, 1, 2) }
    before = sam.send(Server.pairs.history(1, 2))
    wait(delay)
    withdraw_on(tab, "wrong pair")
    expect tab.has_text(css("body"), "changed since")
    expect sam.send(Server.pairs.history(1, 2)) == before
    tab.click("Withdraw it")
    expect tab.count(css(".withdrawal")) == if is_report { 1 } else { 2 }
  })
}

test "a ruling is stopped once after another lead's withdrawal, but not after the lead's own" {
  is_own = each(true, false)
  play(() => {
    (Lab { lead, cora, .. }, lea) = (lab_with([0, 0]), second_lead())
    reports(cora, :joins, [(1, 2)])
    rules(lead, 1, 2, :joins)
    tab = lea.open_tab("/pairs/1/2")
    if is_own { withdraw_on(tab, "wrong pair") } else { withdraws_ruling(lead, 1, 2) }
    wait(15s)
    if not is_own {
      tab.click("Rule that they don't")
      expect tab.has_text(css("body"), "changed since") and status_of(lead, 1, 2) == :joined
    }

    tab.click("Rule that they don't")
    expect status_of(lead, 1, 2) == :failed
  })
}

test "a pair whose report and ruling are both withdrawn is untried, and still in the log" {
  play(() => {
    Lab { lead, cora, .. } = lab_with([0, 0])
    reports(cora, :joins, [(1, 2)])
    rules(lead, 1, 2, :joins)
    cora.send(Server.pairs.withdraw(one_and_two, 0))
    tab = lead.open_tab("/pairs/1/2")
    expect tab.texts(css(".fit-status")) == ["Joined"]
    withdraw_on(tab, "wrong pair")
    expect tab.texts(css(".superseded strong")) == ["Joins", "Ruled that they join"]
    expect cora.send(Server.clusters.bench(1)).loose == [1, 2]
    expect texts_at(tab, "/trials", "tbody .fit-status") == ["Untried"]
  })
}

test "the report form warns of a dispute again once the ruling is withdrawn" {
  play(() => {
    Lab { lead, cora, sam } = lab_with([0, 0])
    reports(cora, :joins, [(1, 2)])
    rules(lead, 1, 2, :joins)
    withdraws_ruling(lead, 1, 2)
    tab = sam.open_tab("/report?first=1&second=2")
    tab.click("Doesn't join")
    expect tab.has_text(css(".alert"), "the pair will be disputed")
  })
}
