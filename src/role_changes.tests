// What becomes of someone's reports when their role changes.
import tasks
import test_tabs { becomes_true, css }
import server/scenarios { TestClient }
import ./lab { Lab, lab_with, one_and_two, reports, rules, second_lead, status_of }
import ./main { play }
import ./pairs
import ./people { id_of }
import ./roles { Role }
import ./trials

with scenarios

fn makes(lead: TestClient, name: Str, role: Role) {
  lead.send(Server.people.set_role(id_of(lead, name), role))
}

test "a report keeps the role that its author had, on every screen" with test_tabs {
  play(() => {
    Lab { lead, cora, sam } = lab_with([0, 0, 0])
    reports(sam, :might_join, [(1, 2), (1, 3)])
    reports(cora, :no_join, [(1, 2)])
    makes(lead, "sam", :lead)
    makes(lead, "cora", :student)
    sam.send(Server.pairs.withdraw(one_and_two, 0))
    reports(sam, :no_join, [(1, 2)])

    tab = lead.open_tab("/pairs/1/2")
    expect tab.texts(css(".timeline small"))
      == ["sam, student · now", "cora, conservator · now", "sam, lead · now"]
    tab.visit("/sherds/1")
    expect tab.texts(css(".trials small")) == ["sam, lead · now", "sam, student · now"]
    tab.visit("/trials")
    expect tab.texts(css("tbody tr")).sorted()
      == ["1 + 2 Failed sam Lead now", "1 + 3 Doubtful sam Student now"]
  })
}

test "someone who's put back to waiting can't read or withdraw their report, which still counts" {
  play(() => {
    Lab { lead, sam, .. } = lab_with([0, 0])
    reports(sam, :no_join, [(1, 2)])
    makes(lead, "sam", :waiting)
    expect sam.send(Server.pairs.history(1, 2)) fails e and e.kind is :forbidden
    expect sam.send(Server.trials.list()) fails e and e.kind is :forbidden
    expect sam.send(Server.pairs.withdraw(one_and_two, 0)) fails e and e.kind is :forbidden
    expect reports(sam, :joins, [(1, 2)]) fails e and e.kind is :forbidden
    expect lead.send(Server.trials.list()).map(it => (it.status, it.who, it.role))
      == [(:failed, "sam", :student)]

    makes(lead, "sam", :conservator)
    sam.send(Server.pairs.withdraw(one_and_two, 0))
    expect status_of(lead, 1, 2) == :untried
  })
}

test "an open screen stops showing the collection to someone who's put back" with test_tabs {
  play(() => {
    Lab { lead, sam, .. } = lab_with([0, 0])
    _ = sam.send(Server.pairs.report(1, 2, :no_join, "Unpublished"))
    tab = sam.open_tab("/pairs/1/2")
    expect tab.is_visible("Unpublished")
    makes(lead, "sam", :waiting)
    expect becomes_true(15s, () => not tab.screen().contains("Unpublished"))
    expect tab.is_visible("You've signed up. Now ask the lead conservator to let you in.")
  })
}

test "a lead's ruling outlasts their demotion, and they can't make another" {
  play(() => {
    Lab { lead, sam, .. } = lab_with([0, 0])
    lea = second_lead()
    reports(sam, :joins, [(1, 2)])
    rules(lea, 1, 2, :no_join)
    makes(lead, "lea", :conservator)
    expect rules(lea, 1, 2, :joins) fails e and e.kind is :forbidden
    expect lead.send(Server.trials.list()).map(it => (it.status, it.who, it.role))
      == [(:failed, "lea", :lead)]
  })
}

test "a report that races its author's demotion is saved with the old role, or refused" {
  play(() => {
    Lab { lead, cora, .. } = lab_with([0, 0])
    demotion = Server.people.set_role(id_of(lead, "cora"), :waiting)
    replies = simulate(only: [], () => tasks.map_index(2, i => {
      if i == 0 {
        cora.post_call(Server.pairs.report(1, 2, :joins))
      } else {
        lead.post_call(demotion)
      }
    }))

    saved = lead.send(Server.pairs.history(1, 2)).reports.map(it => it.role)
    expect replies[1].status() == 200
    expect (replies[0].status(), saved) is (200, [:conservator]) | (403, [])
  })
}
