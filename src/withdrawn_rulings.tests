// Withdrawing a ruling, through the exports.
import calls { Seen }
import tasks
import server/scenarios { TestClient, anonymous }
import ./account { joined }
import ./lab {
  Lab, accepts, docket_for, lab_with, lab_with_jar, one_and_two, reopens, reports, rules,
  second_lead, status_of, withdraws_ruling,
}
import ./main { play }
import ./pairs { History }
import ./trials

with scenarios

fn record_of(member: TestClient) -> History { member.send(Server.pairs.history(1, 2)) }

// Cora has reported that 1 + 2 joins, and the lead has ruled that it does.
fn ruled_lab() -> Lab {
  lab = lab_with([0, 0])
  reports(lab.cora, :joins, [(1, 2)])
  rules(lab.lead, 1, 2, :joins)
  lab
}

test "only a lead withdraws a ruling, with a reason of up to 500 characters" {
  play(() => {
    Lab { lead, cora, sam } = ruled_lab()
    before = record_of(lead)
    withdrawal = Server.pairs.withdraw_ruling(Seen.of(before.docket), "wrong pair")
    for member in [cora, sam] {
      expect member.send(withdrawal) fails e
        and e.message == "Only a lead conservator can withdraw a ruling."
    }

    expect joined("mal").send(withdrawal) fails e and e.kind is :forbidden
    expect anonymous().send(withdrawal) fails e and e.kind is :signed_out
    for blank in ["", " \n", "\u{200b}"] {
      expect withdraws_ruling(lead, 1, 2, reason: blank) fails e
        and e.message == "Say why you're withdrawing it."
    }

    // A typed call can't be given too long a reason.
    seen = `{"pair":{"low":1,"high":2},"revision":2}`
    address = "/_calls/pairs/withdraw_ruling"
    too_long = lead.post(address, `{"seen":` + seen + `,"reason":"` + "é".repeat(501) + `"}`)
    expect too_long.status() == 400 and too_long.body.contains("Keep this to 500 characters.")
    expect record_of(lead) == before

    withdraws_ruling(lead, 1, 2, reason: "é".repeat(500))
    expect record_of(lead).rulings.map(it => it.withdrawal?.reason) == [some("é".repeat(500))]
    expect record_of(lead).reports == before.reports
  })
}

test "there's nothing to withdraw from a pair that was never ruled on, or never reported" {
  play(() => {
    Lab { lead, sam, .. } = lab_with([0, 0])
    if each(true, false) { reports(sam, :joins, [(1, 2)]) }
    before = lead.send(Server.trials.list())
    expect withdraws_ruling(lead, 1, 2) fails e
      and e.message == "No ruling on 1 + 2 is in force, so there's none to withdraw."
    expect lead.send(Server.trials.list()) == before
  })
}

test "a withdrawal is refused on a record that has changed, and is itself a change" {
  play(() => {
    (Lab { lead, sam, .. }, lea) = (ruled_lab(), second_lead())
    stale = docket_for(lead, 1, 2)
    reports(sam, :might_join, [(1, 2)])
    before = record_of(lead)
    expect lead.send(Server.pairs.withdraw_ruling(stale, "wrong pair")) fails e
      and e.code == "changed_elsewhere"
      and e.message.ends_with("Read it again before you withdraw a ruling.")
    expect record_of(lead) == before

    as_lea_read_it = docket_for(lea, 1, 2)
    withdraws_ruling(lead, 1, 2)
    expect sam.send(Server.trials.list()).map(it => (it.status, it.who)) == [(:joined, "cora")]
    expect lea.send(Server.pairs.rule(as_lea_read_it, :no_join)) fails e
      and e.code == "changed_elsewhere"
      and e.message.ends_with("Read it again before you rule.")
    expect rules(lea, 1, 2, :no_join) succeeds
  })
}

test "a dispute that a withdrawal brings back can't be settled by withdrawing a report" {
  play(() => {
    Lab { lead, cora, sam } = ruled_lab()
    reports(sam, :no_join, [(1, 2)])
    withdraws_ruling(lead, 1, 2)
    expect cora.send(Server.pairs.withdraw(one_and_two, 0)) fails e
      and e.message.starts_with("This pair is disputed")
    expect status_of(lead, 1, 2) == :disputed
  })
}

test "a vessel's join keeps its ruling until the vessel is reopened" {
  play(() => {
    Lab { lead, sam, .. } = lab_with_jar()
    expect withdraws_ruling(lead, 12, 13) fails e
      and e.message == "12 + 13 is one of the joins of Jar A. Reopen the vessel first."

    // A second ruling that they join can go, since the first still holds. So can a later join's.
    reports(sam, :joins, [(11, 13)])
    for first in [11, 12] {
      rules(lead, first, 13, :joins)
      expect withdraws_ruling(lead, first, 13) succeeds
    }

    expect withdraws_ruling(lead, 12, 13) fails e and e.message.contains("Jar A")
    reopens(lead, 1, "A second look")
    expect withdraws_ruling(lead, 12, 13) succeeds
  })
}

test "a withdrawal can't put an earlier ruling against a vessel's join back in force" {
  play(() => {
    lead = ruled_lab().lead
    rules(lead, 1, 2, :no_join)
    rules(lead, 1, 2, :joins)
    accepts(lead, 1, "Jar A")
    expect withdraws_ruling(lead, 1, 2) fails e and e.message.contains("Jar A")
    expect status_of(lead, 1, 2) == :joined
  })
}

test "accepting rules afresh on a join whose ruling was withdrawn" {
  play(() => {
    Lab { lead, sam, .. } = ruled_lab()
    withdraws_ruling(lead, 1, 2)
    accepts(lead, 1, "Jar A")
    reports(sam, :no_join, [(1, 2)])
    record = record_of(sam)
    expect record.status == :joined and record.in_force == 1
    expect record.rulings.map(it => it.reason) == ["", "Accepted as part of Jar A"]
  })
}

test "of two leads who withdraw at once, just one succeeds, and the earlier ruling stays" {
  play(() => {
    leads = [ruled_lab().lead, second_lead()]
    rules(leads[0], 1, 2, :no_join)
    withdrawal = Server.pairs.withdraw_ruling(docket_for(leads[0], 1, 2), "wrong pair")
    statuses =
      simulate(only: [], () => tasks.map_index(2, i => leads[i].post_call(withdrawal).status()))
    record = record_of(leads[0])
    expect record.in_force == 0
    outcome = (statuses[0], statuses[1], record.rulings[1].withdrawal?.lead else "")
    expect outcome is (200, 400, "Lead conservator") | (400, 200, "lea")
  })
}

test "a withdrawal is saved once, even if the server crashes or its disk fails" {
  play(() => {
    lead = ruled_lab().lead
    rules(lead, 1, 2, :no_join)
    withdrawal = Server.pairs.withdraw_ruling(docket_for(lead, 1, 2), "wrong pair")
    same_call = lead.with_header("idempotency-key", "first-withdrawal")
    _ = simulate(() => same_call.post_call(withdrawal))
    expect same_call.send(withdrawal) succeeds
    expect record_of(lead).in_force == 0
  })
}
