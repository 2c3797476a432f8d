import tasks
import server/scenarios { anonymous }
import ./account { joined }
import ./lab { Lab, lab_with, one_and_two, reports, rules, status_of }
import ./main { play }

with scenarios

test "a pair is the same whichever sherd is named first" {
  play(() => {
    Lab { cora, sam, .. } = lab_with([0, 0])
    expect sam.send(Server.pairs.report(2, 1, :joins)) == :joined
    expect cora.send(Server.pairs.report(1, 2, :no_join)) == :disputed
    shown = sam.send(Server.pairs.history(2, 1)).reports
    expect shown.map(it => "{it.author} {it.role.name}") == ["sam student", "cora conservator"]
  })
}

test "a report needs two different, registered sherds, and isn't made twice" {
  play(() => {
    sam = lab_with([0, 0]).sam
    expect sam.send(Server.pairs.report(1, 1, :joins)) fails e
      and e.message == "Choose two different sherds."
    expect sam.send(Server.pairs.report(1, 3, :joins)) fails e
      and e.message == "Sherd 3 isn't registered."
    reports(sam, :joins, [(1, 2)])
    expect sam.send(Server.pairs.report(2, 1, :joins)) fails e
      and e.message == "You've already reported that for 1 + 2."
  })
}

test "only its author withdraws a report, which stays on record" {
  play(() => {
    Lab { lead, cora, sam } = lab_with([0, 0])
    reports(sam, :no_join, [(1, 2)])
    for other in [lead, cora] {
      expect not other.send(Server.pairs.history(1, 2)).reports[0].may_withdraw
      expect other.send(Server.pairs.withdraw(one_and_two, 0)) fails e
        and e.message == "Only its author can withdraw a report."
    }

    expect sam.send(Server.pairs.withdraw(one_and_two, 1)) fails e and e.kind is :not_found
    sam.send(Server.pairs.withdraw(one_and_two, 0))
    record = sam.send(Server.pairs.history(1, 2))
    expect record.status == :untried and record.reports.map(it => it.is_withdrawn) == [true]
    expect sam.send(Server.pairs.report(1, 2, :no_join)) == :failed
  })
}

test "someone can withdraw ten reports on a pair and no more, but can still report a failed trial" {
  play(() => {
    Lab { cora, sam, .. } = lab_with([0, 0, 0])
    for position in 0..10 {
      reports(sam, :might_join, [(1, 2)])
      sam.send(Server.pairs.withdraw(one_and_two, position))
    }

    reports(sam, :might_join, [(1, 2), (1, 3)])
    expect sam.send(Server.pairs.withdraw(one_and_two, 10)) fails e
      and e.message.starts_with("You've withdrawn 10 reports on this pair")
    expect not sam.send(Server.pairs.history(1, 2)).reports[10].may_withdraw

    // The limit is on one person and one pair.
    reports(cora, :joins, [(1, 2)])
    expect cora.send(Server.pairs.withdraw(one_and_two, 11)) succeeds
    expect sam.send(Server.pairs.withdraw(Pair { low: 1, high: 3 }, 0)) succeeds
    expect sam.send(Server.pairs.report(1, 2, :no_join)) == :failed
  })
}

test "a dispute outlasts withdrawals and more reports, and ends with the lead's ruling" {
  play(() => {
    Lab { lead, cora, sam } = lab_with([0, 0])
    reports(sam, :joins, [(1, 2)])
    reports(cora, :no_join, [(1, 2)])
    expect not cora.send(Server.pairs.history(1, 2)).reports[1].may_withdraw
    expect cora.send(Server.pairs.withdraw(one_and_two, 1)) fails e
      and e.message.starts_with("This pair is disputed")
    for member in [copy cora, copy lead] { reports(member, :joins, [(1, 2)]) }
    expect rules(each(cora, sam), 1, 2, :joins) fails e
      and e.message == "Only a lead conservator can rule on a pair."
    expect status_of(lead, 1, 2) == :disputed

    rules(lead, 1, 2, :no_join)
    expect status_of(lead, 1, 2) == :failed
    rules(lead, 1, 2, :joins)
    expect status_of(lead, 1, 2) == :joined
  })
}

test "the lead can't rule on a pair that nobody has reported, or on reports that they haven't seen" {
  play(() => {
    Lab { lead, cora, sam } = lab_with([0, 0])
    expect rules(lead, 1, 2, :joins) fails e and e.message.starts_with("Nobody has reported")
    reports(sam, :joins, [(1, 2)])
    seen = Seen.of(lead.send(Server.pairs.history(1, 2)).docket)
    reports(cora, :no_join, [(1, 2)])
    expect lead.send(Server.pairs.rule(seen, :joins)) fails e and e.code == "changed_elsewhere"
    expect status_of(lead, 1, 2) == :disputed
  })
}

test "a stranger can't read, report, withdraw or rule, or tell which sherds exist" {
  play(() => {
    reports(lab_with([0, 0]).sam, :joins, [(1, 2)])
    (stranger, kind) = each(
      (joined("mal"), calls.CallErrorKind.forbidden),
      (anonymous(), calls.CallErrorKind.signed_out),
    )
    for second in [2, 99] {
      pair = Pair { low: 1, high: second }
      expect stranger.send(Server.pairs.history(1, second)) fails e and e.kind == kind
      expect stranger.send(Server.pairs.report(1, second, :no_join)) fails e and e.kind == kind
      expect stranger.send(Server.pairs.withdraw(pair, 0)) fails e and e.kind == kind
      ruling = Server.pairs.rule(Seen.of(Docket { pair, revision: 0 }), :no_join)
      expect stranger.send(ruling) fails e and e.kind == kind
    }
  })
}

test "opposite reports that arrive at once are both kept, and make a dispute" {
  play(() => {
    Lab { lead, cora, sam } = lab_with([0, 0])
    simulate(only: [], () => {
      _ = tasks.map_index(2, i => {
        if i == 0 { reports(cora, :no_join, [(1, 2)]) } else { reports(sam, :joins, [(2, 1)]) }
      })
    })

    record = lead.send(Server.pairs.history(1, 2))
    expect record.status == :disputed and record.reports.size == 2
  })
}

test "a withdrawal that races the opposite report either comes first or is refused" {
  play(() => {
    Lab { lead, cora, sam } = lab_with([0, 0])
    reports(sam, :joins, [(1, 2)])
    replies = simulate(only: [], () => tasks.map_index(2, i => {
      if i == 0 {
        sam.post_call(Server.pairs.withdraw(one_and_two, 0))
      } else {
        cora.post_call(Server.pairs.report(1, 2, :no_join))
      }
    }))

    statuses = (replies[0].status(), replies[1].body.trim(), status_of(lead, 1, 2))
    expect statuses is (200, `"failed"`, :failed) | (403, `"disputed"`, :disputed)
  })
}

test "a report is saved once, even if the server crashes or its disk fails" {
  play(() => {
    sam = lab_with([0, 0]).sam
    same_call = sam.with_header("idempotency-key", "first-report")
    _ = simulate(() => same_call.post_call(Server.pairs.report(1, 2, :no_join)))
    expect same_call.send(Server.pairs.report(1, 2, :no_join)) == :failed
    expect sam.send(Server.pairs.history(1, 2)).reports.size == 1
  })
}
