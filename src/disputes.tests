// Disputes and rulings, through the page.
import test_tabs { becomes_true, css }
import server/scenarios
import ./lab { Lab, busy_lab, lab_with, reports, rules, status_of }
import ./main { play }

with scenarios, test_tabs

test "the lead reads both sides of a dispute, and rules on it" {
  play(() => {
    lead = busy_lab().lead
    tab = lead.open_tab("/disputes")
    expect tab.texts(css("main h2")) == ["7 + 28"] and tab.texts(css("nav .badge")) == ["1"]
    expect tab.texts(css(".timeline strong")) == ["Joins", "Doesn't join"]
    expect tab.is_visible("A join would make a cluster with 10 sherds and 62.5% of a rim.")

    (button, status) = each(("Rule that they join", "Joined"), ("Rule that they don't", "Failed"))
    tab.type("Reason for your ruling (optional)", "Checked under the lens")
    tab.click(button)
    expect tab.is_visible("Nothing is waiting for a ruling.") and tab.count(css("nav .badge")) == 0
    expect tab.is_visible("Your ruling on 7 + 28 has been saved.")
    tab.visit("/pairs/28/7")
    expect tab.texts(css(".fit-status")) == [status]
    expect tab.has_text(css(".ruling"), "Checked under the lens")
  })
}

test "the rest of the team can read a dispute, but aren't offered a ruling" {
  play(() => {
    Lab { cora, sam, .. } = busy_lab()
    tab = each(cora, sam).open_tab(each("/disputes", "/pairs/7/28"))
    expect tab.texts(css(".fit-status")) == ["Disputed"] and tab.count(css("main form")) == 0
  })
}

test "a pair's screen describes each of its sherds" {
  play(() => {
    tab = busy_lab().sam.open_tab("/pairs/29/1")
    expect tab.texts(css(".sherd-card")) == ["1 20% rim", "29 5% rim"]
  })
}

test "a ruling that's been contradicted goes back on the list until the lead rules again" {
  play(() => {
    Lab { lead, cora, sam } = lab_with([0, 0])
    reports(sam, :might_join, [(1, 2)])
    rules(lead, 1, 2, :no_join)
    reports(cora, :joins, [(1, 2)])
    tab = lead.open_tab("/disputes")
    expect tab.has_text(css(".meaning"), "The lead has ruled that these two don't join.")
    expect tab.has_text(css(".standing"), "A later report contradicts the ruling")
    expect tab.texts(css(".fit-status")) == ["Failed"] and tab.texts(css("nav .badge")) == ["1"]
    tab.click("Rule that they join")
    expect tab.is_visible("Nothing is waiting for a ruling.")

    tab.visit("/pairs/1/2")
    expect tab.texts(css(".timeline strong"))
      == ["Might join", "Ruled that they don't join", "Joins", "Ruled that they join"]
    expect tab.texts(css(".superseded strong")) == ["Ruled that they don't join"]
  })
}

test "a ruling is stopped once if a report has come in while the lead was reading" {
  play(() => {
    Lab { lead, cora, sam } = lab_with([0, 0])
    reports(sam, :joins, [(1, 2)])
    tab = lead.open_tab("/pairs/1/2")
    reports(cora, :no_join, [(1, 2)])
    expect becomes_true(15s, () => tab.texts(css(".fit-status")) == ["Disputed"])
    tab.click("Rule that they join")
    expect tab.has_text(css("body"), "changed since") and status_of(lead, 1, 2) == :disputed
    tab.click("Rule that they join")
    expect status_of(lead, 1, 2) == :joined
  })
}
