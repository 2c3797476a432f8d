// The list of disputes changes while the lead is pointing at one of its buttons.
import test_tabs { css, wait }
import server/scenarios { TestClient }
import ../share/fit { Verdict }
import ./account
import ./lab { Lab, lab_with, reports, rules, second_lead, status_of, withdraws_ruling }
import ./main { play }
import ./pairs
import ./sherds
import ./tabs { click_in_place, point_at_button }
import ./trials

with scenarios, test_tabs

fn lab_disputing(numbers: [(Int, Int)]) -> Lab {
  lab = lab_with([])
  rows = [11, 12, 20, 21, 30, 31, 40, 41].map(number => "{number}, 0")
  _ = lab.lead.send(Server.sherds.register_list(rows.join("\n")))
  disputes(lab, numbers)
  lab
}

fn disputes(lab: Lab, numbers: [(Int, Int)]) {
  reports(lab.cora, :joins, numbers)
  reports(lab.sam, :no_join, numbers)
}

fn reason_for(title: Str) -> Text { css("form[aria-label='Rule on {title}'] textarea") }

fn join_button(title: Str) -> Text { css("form[aria-label='Rule on {title}'] [value=joins]") }

fn rulings_on(member: TestClient, first: Int, second: Int) -> List<(Verdict, Text)> {
  member.send(Server.pairs.history(first, second)).rulings.map(it => (it.verdict, copy it.reason))
}

test "a new dispute that appears under the pointer isn't ruled on" {
  set_time_limit(2m)
  play(() => {
    Lab { lead, cora, sam } = lab_disputing([(20, 21)])
    reports(cora, :joins, [(11, 12)])
    tab = lead.open_tab("/disputes")
    tab.type(reason_for("20 + 21"), "checked by hand")
    point_at_button(tab, join_button("20 + 21"))
    reports(sam, :no_join, [(11, 12)])
    wait(1s)
    click_in_place(tab)
    expect rulings_on(lead, 11, 12) == [] and status_of(lead, 11, 12) == :disputed
    expect rulings_on(lead, 20, 21) == [] and tab.has_text(css("main"), "changed since you read it")
    expect tab.value(reason_for("20 + 21")) == "checked by hand"

    for title in ["20 + 21", "11 + 12"] {
      wait(1s)
      tab.click(join_button(title))
    }

    expect rulings_on(lead, 20, 21) == [(:joins, "checked by hand")]
    expect rulings_on(lead, 11, 12) == [(:joins, "")]
  })
}

test "the next pair isn't ruled on when another lead settles the one under the pointer" {
  set_time_limit(2m)
  play(() => {
    lead = lab_disputing([(11, 12), (20, 21)]).lead
    other = second_lead()
    tab = lead.open_tab("/disputes")
    point_at_button(tab, join_button("11 + 12"))
    rules(other, 11, 12, :no_join)
    wait(1s)
    click_in_place(tab)
    expect rulings_on(lead, 20, 21) == [] and status_of(lead, 20, 21) == :disputed
    expect rulings_on(lead, 11, 12) == [(:no_join, "")] and status_of(lead, 11, 12) == :failed
  })
}

// What the others can do to a list that has 20 + 21 and 30 + 31.
type Meanwhile =
  | dispute_above
  | dispute_below
  | settle_first
  | settle_last
  | settle_and_replace
  | settle_and_withdraw
  | long_note

fn Meanwhile.happen(self, lab: Lab, other_lead: TestClient) {
  match self {
    :dispute_above => disputes(lab, [(11, 12)])
    :dispute_below => disputes(lab, [(40, 41)])
    :settle_first => rules(other_lead, 20, 21, :no_join)
    :settle_last => rules(other_lead, 30, 31, :no_join)
    :settle_and_replace => {
      rules(other_lead, 20, 21, :no_join)
      disputes(lab, [(11, 12)])
    }
    :settle_and_withdraw => {
      rules(other_lead, 20, 21, :no_join)
      withdraws_ruling(other_lead, 20, 21)
    }
    :long_note => _ = lab.sam.send(Server.pairs.report(20, 21, :might_join, "a\n".repeat(15)))
  }
}

// The others only rule against a join, so these are the pairs that the lead's clicks have ruled on.
fn joined_pairs(lead: TestClient) -> List<Text> {
  lead.send(Server.trials.list()).filter(it => it.status is :joined).map(it => it.pair.title())
}

test "whatever the others do, a click or a double click rules where it was aimed, or not at all" {
  (meanwhile, aimed) = (each(Meanwhile.all), each("20 + 21", "30 + 31"))
  set_time_limit(5m)
  play(() => {
    lab = lab_disputing([(20, 21), (30, 31)])
    other = second_lead()
    tab = lab.lead.open_tab("/disputes")
    point_at_button(tab, join_button(aimed))
    meanwhile.happen(lab, other)
    wait(1s)
    for _ in 0..2 {
      click_in_place(tab)
      wait(200ms)
      expect joined_pairs(lab.lead).filter(title => title != aimed) == []
    }
  })
}

// On some window, any button could be the one that has come under the pointer.
test "after any change to the list, a press on any pair is stopped, and just once" {
  (meanwhile, is_first) = (each(Meanwhile.all), each(true, false))
  set_time_limit(5m)
  play(() => {
    lab = lab_disputing([(20, 21), (30, 31)])
    other = second_lead()
    tab = lab.lead.open_tab("/disputes")
    meanwhile.happen(lab, other)
    wait(20s)
    titles = tab.texts(css("main h2"))
    pressed = titles[if is_first { 0 } else { titles.size - 1 }]
    tab.click(join_button(pressed))
    expect joined_pairs(lab.lead) == []
    wait(1s)
    tab.click(join_button(pressed))
    expect joined_pairs(lab.lead) == [pressed]
  })
}

test "a dispute that comes and goes doesn't pass its click on" {
  set_time_limit(2m)
  play(() => {
    lab = lab_disputing([(20, 21)])
    other = second_lead()
    tab = lab.lead.open_tab("/disputes")
    disputes(lab, [(11, 12)])
    wait(1s)
    point_at_button(tab, join_button("11 + 12"))
    rules(other, 11, 12, :no_join)
    wait(1s)
    click_in_place(tab)
    expect joined_pairs(lab.lead) == []
  })
}

test "a list that's brought up to date after Back doesn't pass a click on" {
  set_time_limit(2m)
  play(() => {
    lab = lab_disputing([(20, 21)])
    tab = lab.lead.open_tab("/disputes")
    tab.click("Sherd 20")
    disputes(lab, [(11, 12)])
    tab.set_network(:late_request(2s), only: "pairs/disputes")
    tab.back()
    expect tab.texts(css("main h2")) == ["20 + 21"]
    point_at_button(tab, join_button("20 + 21"))
    wait(5s)
    tab.set_network(:ok)
    expect tab.texts(css("main h2")) == ["11 + 12", "20 + 21"]
    click_in_place(tab)
    expect joined_pairs(lab.lead) == []
  })
}

test "a change that was left unread on Disputes or People stops nothing on the other" {
  play(() => {
    lab = lab_with([0, 0, 0, 0])
    disputes(lab, [(3, 4)])
    reports(lab.cora, :joins, [(1, 2)])
    _ = account.joined("bo")
    tab = lab.lead.open_tab("/disputes")
    reports(lab.sam, :no_join, [(1, 2)])
    wait(20s)
    expect tab.texts(css("main h2")) == ["1 + 2", "3 + 4"]
    tab.click("People")
    tab.click("Make bo@example.com student")
    expect not tab.is_visible("Waiting to be let in")

    _ = account.joined("mal")
    wait(20s)
    expect tab.is_visible("Waiting to be let in")
    tab.click(css("nav a[href='/disputes']"))
    tab.click(join_button("1 + 2"))
    expect joined_pairs(lab.lead) == ["1 + 2"]
  })
}

test "after Back from People, Disputes is compared with what it last showed" {
  has_changed = each(false, true)
  play(() => {
    lab = lab_disputing([(20, 21)])
    tab = lab.lead.open_tab("/disputes")
    tab.click("People")
    if has_changed { disputes(lab, [(11, 12)]) }
    tab.back()
    wait(20s)
    tab.click(join_button("20 + 21"))
    expect joined_pairs(lab.lead).is_empty() == has_changed
  })
}

test "the lead's own slow ruling doesn't pass on a click that's aimed at the next pair" {
  set_time_limit(2m)
  play(() => {
    lead = lab_disputing([(11, 12), (20, 21), (30, 31)]).lead
    tab = lead.open_tab("/disputes")
    tab.resize(1280, 2000)
    tab.set_network(:late_request(2s))
    tab.click(join_button("11 + 12"))
    expect tab.texts(css("main h2")).size == 3
    point_at_button(tab, join_button("20 + 21"))
    tab.set_network(:ok)
    wait(5s)
    click_in_place(tab)
    expect joined_pairs(lead) == ["11 + 12"]
  })
}

test "the lead isn't stopped by their own rulings, by a first dispute, or by what isn't listed" {
  play(() => {
    lab = lab_disputing([(11, 12), (12, 20), (20, 21)])
    tab = lab.lead.open_tab("/disputes")
    reports(lab.sam, :joins, [(30, 31)])
    for title in ["12 + 20", "11 + 12", "20 + 21"] {
      wait(1s)
      tab.click(join_button(title))
    }

    reports(lab.sam, :no_join, [(30, 31)])
    wait(1s)
    tab.click(join_button("30 + 31"))
    expect joined_pairs(lab.lead) == ["11 + 12", "12 + 20", "20 + 21", "30 + 31"]
  })
}

test "a change that comes with the answer to the lead's own ruling still stops the next" {
  meanwhile = each(Meanwhile.dispute_above, Meanwhile.settle_first, Meanwhile.long_note)
  play(() => {
    lab = lab_disputing([(20, 21), (30, 31), (40, 41)])
    other = second_lead()
    tab = lab.lead.open_tab("/disputes")
    tab.set_network(:late_request(1s))
    tab.click(join_button("40 + 41"))
    meanwhile.happen(lab, other)
    wait(5s)
    tab.click(join_button("30 + 31"))
    expect joined_pairs(lab.lead) == ["40 + 41"]
  })
}

test "a ruling that the server refuses is stopped again only if its pair has left the list" {
  (meanwhile, pressed, joined) =
    each((Meanwhile.long_note, "20 + 21", "20 + 21"), (Meanwhile.settle_first, "30 + 31", ""))
  play(() => {
    lab = lab_disputing([(20, 21), (30, 31)])
    other = second_lead()
    tab = lab.lead.open_tab("/disputes")
    tab.set_network(:late_request(1s))
    tab.click(join_button("20 + 21"))
    meanwhile.happen(lab, other)
    wait(5s)
    expect tab.has_text(css("body"), "This pair's record has changed since you read it.")
    tab.click(join_button(pressed))
    expect joined_pairs(lab.lead).join(", ") == joined
  })
}

test "a typed reason stays with its pair through a change, and then a reload or Back" {
  (is_stopped, leaves_by) = (each(false, true), each("reload", "back", "back to a change"))
  play(() => {
    lab = lab_disputing([(20, 21), (30, 31)])
    tab = lab.lead.open_tab("/disputes")
    tab.type(reason_for("20 + 21"), "checked by hand")
    disputes(lab, [(11, 12)])
    wait(1s)
    tab.hover(join_button("30 + 31"))
    if is_stopped { tab.click(join_button("20 + 21")) }
    wait(1s)
    if leaves_by == "reload" {
      tab.reload()
    } else {
      tab.click("Sherd 20")
      if leaves_by == "back to a change" { disputes(lab, [(11, 20)]) }
      tab.back()
    }

    wait(1s)
    expect ["11 + 12", "20 + 21", "30 + 31"].map(title => tab.value(reason_for(title)))
      == ["", "checked by hand", ""]
  })
}
