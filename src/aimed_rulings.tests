// The list of disputes changes while the lead is pointing at one of its buttons.
import test_tabs { BrowserTab, css, wait }
import server/scenarios { TestClient }
import ../share/fit { Verdict }
import ./lab { Lab, lab_with, reports, rules, status_of }
import ./main { play }
import ./pairs
import ./people { invited }
import ./sherds

with scenarios, test_tabs

fn lab_disputing(numbers: [(Int, Int)]) -> Lab {
  lab = lab_with([])
  rows = [11, 12, 20, 21, 30, 31, 40, 41].map(number => "{number}, 0")
  _ = lab.lead.send(Server.sherds.register_list(rows.join("\n")))
  disputes(lab, numbers)
  lab
}

fn disputes(lab: Lab, numbers: [(Int, Int)]) {
  reports(lab.cora, :joins, numbers)
  reports(lab.sam, :no_join, numbers)
}

fn reason_for(title: Str) -> Text { css("form[aria-label='Rule on {title}'] textarea") }

fn join_button(title: Str) -> Text { css("form[aria-label='Rule on {title}'] [value=joins]") }

// Measuring the button moves the test to Chromium, where a click lands on whatever is there by
// then.
fn point_at_button(tab: BrowserTab, title: Str) {
  box = tab.bounding_box(join_button(title))
  tab.point_at(join_button(title), box.width / 2.0, box.height / 2.0)
}

fn click_in_place(tab: BrowserTab) {
  tab.pointer_down()
  tab.pointer_up()
}

fn rulings_on(member: TestClient, first: Int, second: Int) -> List<(Verdict, Text)> {
  member.send(Server.pairs.history(first, second)).rulings.map(it => (it.verdict, copy it.reason))
}

test "a new dispute that appears under the pointer isn't ruled on" {
  set_time_limit(2m)
  play(() => {
    Lab { lead, cora, sam } = lab_disputing([(20, 21)])
    reports(cora, :joins, [(11, 12)])
    tab = lead.open_tab("/disputes")
    tab.type(reason_for("20 + 21"), "checked by hand")
    point_at_button(tab, "20 + 21")
    reports(sam, :no_join, [(11, 12)])
    wait(1s)
    click_in_place(tab)
    expect rulings_on(lead, 11, 12) == [] and status_of(lead, 11, 12) == :disputed
    expect rulings_on(lead, 20, 21) == [] and tab.has_text(css("main"), "changed since you read it")
    expect tab.value(reason_for("20 + 21")) == "checked by hand"

    for title in ["20 + 21", "11 + 12"] {
      wait(1s)
      tab.click(join_button(title))
    }

    expect rulings_on(lead, 20, 21) == [(:joins, "checked by hand")]
    expect rulings_on(lead, 11, 12) == [(:joins, "")]
  })
}

test "the next pair isn't ruled on when another lead settles the one under the pointer" {
  set_time_limit(2m)
  play(() => {
    lead = lab_disputing([(11, 12), (20, 21)]).lead
    other = invited("lea", :lead).0
    tab = lead.open_tab("/disputes")
    point_at_button(tab, "11 + 12")
    rules(other, 11, 12, :no_join)
    wait(1s)
    click_in_place(tab)
    expect rulings_on(lead, 20, 21) == [] and status_of(lead, 20, 21) == :disputed
    expect rulings_on(lead, 11, 12) == [(:no_join, "")] and status_of(lead, 11, 12) == :failed
  })
}
