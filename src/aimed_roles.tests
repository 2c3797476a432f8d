// The list of people changes while the lead is pointing at one of its buttons.
import test_tabs { BrowserTab, css, wait }
import server/scenarios { TestClient }
import ./account { joined, signed_in }
import ./lab { lab_with, second_lead }
import ./main { play }
import ./people { id_of }
import ./tabs { click_in_place, point_at_button }

with scenarios, test_tabs

fn leads(lead: TestClient) -> List<Text> {
  lead.send(Server.people.list()).filter(it => it.role is :lead).map(it => it.name).sorted()
}

fn newcomers_on(tab: BrowserTab) -> List<Text> { tab.texts(css(".newcomers small")) }

test "a stranger isn't made a lead when another lead lets in the one under the pointer" {
  set_time_limit(2m)
  play(() => {
    (lead, other) = (signed_in("admin"), second_lead())
    for name in ["bo", "mal"] { _ = joined(name) }
    tab = lead.open_tab("/people")
    point_at_button(tab, "Make bo@example.com lead")
    other.send(Server.people.set_role(id_of(other, "bo"), :student))
    wait(5s)
    click_in_place(tab)
    expect leads(lead) == ["Lead conservator", "lea"]
  })
}

// On some window, any button could be the one that has come under the pointer.
test "after someone comes, goes or gets another role, any press is stopped, and just once" {
  meanwhile = each("sign up", "let in", "disable", "invite", "delete", "role")
  pressed = each("Make mal@example.com lead", "Disable lea@example.com", "Delete cy@example.com")
  set_time_limit(5m)
  play(() => {
    (lead, other) = (signed_in("admin"), second_lead())
    for name in ["bo", "mal"] { _ = joined(name) }
    for name in ["cy", "di"] {
      other.send(Server.people.invite(name, "{name}@example.com", :student))
    }

    tab = lead.open_tab("/people")
    match meanwhile {
      "sign up" => _ = joined("ed")
      "let in" => other.send(Server.people.set_role(id_of(other, "bo"), :student))
      "disable" => other.send(Server.people.set_disabled(id_of(other, "bo"), true))
      "role" => other.send(Server.people.set_role(id_of(other, "cy"), :conservator))
      "invite" => other.send(Server.people.invite("ed", "ed@example.com", :student))
      else => other.send(Server.people.withdraw(id_of(other, "di")))
    }

    wait(20s)
    before = lead.send(Server.people.list())
    tab.click(pressed)
    expect lead.send(Server.people.list()) == before
    wait(1s)
    tab.click(pressed)
    expect lead.send(Server.people.list()) != before
  })
}

test "a list that's brought up to date after Back stops one press, and names its row" {
  play(() => {
    lead = signed_in("admin")
    _ = joined("bo")
    tab = lead.open_tab("/people")
    tab.click("Bench")
    _ = joined("mal")
    tab.set_network(:late_request(2s), only: "people/list")
    tab.back()
    expect newcomers_on(tab) == ["bo@example.com · waiting"]
    wait(5s)
    tab.set_network(:ok)
    expect newcomers_on(tab) == ["bo@example.com · waiting", "mal@example.com · waiting"]

    before = lead.send(Server.people.list())
    tab.click("Make bo@example.com student")
    expect tab.has_text(css("body"), "You pressed a button for bo@example.com.")
    expect lead.send(Server.people.list()) == before
    wait(1s)
    tab.click("Make bo@example.com student")
    expect tab.is_visible("bo@example.com · student")
    expect newcomers_on(tab) == ["mal@example.com · waiting"]
  })
}

test "the lead isn't stopped by their own changes" {
  play(() => {
    lead = signed_in("admin")
    for name in ["bo", "mal"] { _ = joined(name) }
    tab = lead.open_tab("/people")
    tab.type("Their name", "cy")
    tab.type("Their email", "cy@example.com")
    for button in [
      "Invite",
      "Delete cy@example.com",
      "Disable mal@example.com",
      "Make bo@example.com lead",
    ] {
      tab.click(button)
      wait(1s)
    }

    expect lead.send(Server.people.list()).filter(it => not it.is_disabled).map(it => it.role)
      == [:lead, :lead]
  })
}

test "someone whom the lead has just disabled is enabled at the first press" {
  play(() => {
    tab = lab_with([]).lead.open_tab("/people")
    tab.click("Disable sam@example.com")
    expect tab.is_visible("sam@example.com · student, disabled")
    wait(1s)
    tab.click("Enable sam@example.com")
    expect tab.is_visible("sam@example.com · student")
    expect not tab.has_text(css("main"), "disabled")
  })
}
