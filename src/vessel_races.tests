// Acceptances that meet other changes, crashes and lost replies.
import calls { Edit, Seen }
import tasks
import server/scenarios { TestClient }
import ../share/sherd { Details }
import ./lab { Lab, docket_for, lab_with, proposal_for, reports, rules, second_lead, status_of }
import ./main { play }
import ./pairs
import ./sherds
import ./vessels

with scenarios

fn two_clusters() -> Lab {
  lab = lab_with([50, 50, 0, 0])
  reports(lab.cora, :joins, [(1, 2), (3, 4)])
  lab
}

fn vessel_count(member: TestClient) -> Int { member.send(Server.vessels.list()).standing.size }

// Accepts cluster 1 as Jar A while the rival acts, and returns whether each of them succeeded.
fn accepts_against(lead: TestClient, rival: fn() -> Bool) -> (Bool, Bool) {
  acceptance = Server.vessels.accept(proposal_for(lead, 1), "Jar A")
  outcomes = simulate(only: [], () => tasks.map_index(2, i => {
    if i == 0 { lead.post_call(acceptance).status() == 200 } else { rival() }
  }))

  (outcomes[0], outcomes[1])
}

test "of two leads who accept one cluster at once, or use one name, just one succeeds" {
  (cluster, name) = each((1, "Bowl B"), (1, "Jar A"), (3, "jar a"))
  play(() => {
    (lead, lea) = (two_clusters().lead, second_lead())
    other = Server.vessels.accept(proposal_for(lea, cluster), name)
    (first, second) = accepts_against(lead, () => lea.post_call(other).status() == 200)
    expect first != second and vessel_count(lead) == 1
    expect lead.send(Server.vessels.one(1)).history.size == 1
    expect [1, 3].sum(low => lead.send(Server.pairs.history(low, low + 1)).rulings.size) == 1
  })
}

test "a failed trial that races an acceptance either stops it or is put in question" {
  play(() => {
    Lab { lead, sam, .. } = two_clusters()
    outcomes = accepts_against(
      lead,
      () => sam.post_call(Server.pairs.report(1, 2, :no_join)).status() == 200,
    )
    expect (outcomes, vessel_count(lead), status_of(lead, 1, 2)) is ((true, true), 1, :joined)
      | ((false, true), 0, :disputed)
  })
}

test "a ruling or a correction that would break a vessel never succeeds along with its acceptance" {
  is_ruling = each(true, false)
  play(() => {
    (lead, lea) = (two_clusters().lead, second_lead())
    ruling = Server.pairs.rule(Seen.of(lea.send(Server.pairs.history(1, 2)).docket), :no_join)
    correction = Server.sherds.correct(1, Edit.of(Details { rim: 50 }, Details { rim: 50.1 }))
    (is_accepted, is_changed) = accepts_against(lead, () => {
      reply = if is_ruling { lea.post_call(ruling) } else { lea.post_call(correction) }
      reply.status() < 300
    })

    expect is_accepted != is_changed and vessel_count(lead) == if is_accepted { 1 } else { 0 }
  })
}

test "a withdrawal that races an acceptance leaves the vessel's join ruled, whichever comes first" {
  play(() => {
    (lead, lea) = (two_clusters().lead, second_lead())
    rules(lea, 1, 2, :joins)
    withdrawal = Server.pairs.withdraw_ruling(docket_for(lea, 1, 2), "wrong pair")
    outcomes = accepts_against(lead, () => lea.post_call(withdrawal).status() == 200)
    in_force = lead.send(Server.pairs.history(1, 2)).in_force
    expect (outcomes, in_force) is ((true, true), some(1)) | ((true, false), some(0))
  })
}

test "an acceptance is saved once and whole, even if the server crashes or its disk fails" {
  play(() => {
    lead = two_clusters().lead
    acceptance = Server.vessels.accept(proposal_for(lead, 1), "Jar A")
    same_call = lead.with_header("idempotency-key", "first-acceptance")
    _ = simulate(() => same_call.post_call(acceptance))
    expect same_call.send(acceptance).id == 1 and vessel_count(lead) == 1
    expect lead.send(Server.vessels.one(1)).history.size == 1
    expect lead.send(Server.pairs.history(1, 2)).rulings.size == 1
  })
}
