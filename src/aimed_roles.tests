// The list of people changes while the lead is pointing at one of its buttons.
import test_tabs { wait }
import server/scenarios { TestClient }
import ./account { joined, signed_in }
import ./main { play }
import ./people { id_of, invited }

with scenarios, test_tabs

fn leads(lead: TestClient) -> List<Text> {
  lead.send(Server.people.list()).filter(it => it.role is :lead).map(it => it.name).sorted()
}

test "a stranger isn't made a lead when another lead lets in the one under the pointer" {
  set_time_limit(2m)
  play(() => {
    (lead, other) = (signed_in("admin"), invited("lea", :lead).0)
    for name in ["bo", "mal"] { _ = joined(name) }
    tab = lead.open_tab("/people")
    box = tab.bounding_box("Make bo@example.com lead")
    tab.point_at("Make bo@example.com lead", box.width / 2.0, box.height / 2.0)
    other.send(Server.people.set_role(id_of(other, "bo"), :student))
    wait(5s)
    tab.pointer_down()
    tab.pointer_up()
    expect leads(lead) == ["Lead conservator", "lea"]
  })
}
