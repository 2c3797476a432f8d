// What follows from the rules on pairs. This is proved, and never runs.
part of state

// A lead who rules sends back the revision that they read. Nothing that the rules allow can change
// the record and leave that as it was.
pub proof fn any_change_raises_the_revision(
  was: Evidence,
  now: Evidence,
  user_id: Str,
  is_lead: Bool,
) {
  require keeps_reports(was, now, user_id) and keeps_rulings(was, now, user_id, is_lead)
  claim was == now or now.revision() > was.revision()

  withdrawals_add_up(was.reports, now.reports[..was.reports.size])
  withdrawn_rulings_add_up(was.rulings, now.rulings[..was.rulings.size])
}

proof fn withdrawn_rulings_add_up(was: [Ruling], now: [Ruling]) {
  require was.size == now.size
  require every i in 0..was.size {
    now[i] == was[i] or (was[i].withdrawal is none and now[i].withdrawal is not none)
  }

  claim was == now
    or now.count(it => it.withdrawal is not none) > was.count(it => it.withdrawal is not none)

  if was.size > 0 { withdrawn_rulings_add_up(was[1..], now[1..]) }
}

proof fn withdrawals_add_up(was: [Report], now: [Report]) {
  require was.size == now.size
  require every i in 0..was.size {
    now[i] == was[i] or now[i] == Report { ..was[i], is_withdrawn: true }
  }

  claim was == now or now.count(it => it.is_withdrawn) > was.count(it => it.is_withdrawn)

  if was.size > 0 { withdrawals_add_up(was[1..], now[1..]) }
}

// Each change writes out a pair's whole record, so one that could grow for ever would soon fill the
// disk. The rules on withdrawals and repeats leave nobody a way to do that with reports.
pub proof fn nobody_has_many_reports(evidence: Evidence, user_id: Str) {
  require withdrawn_by(evidence.reports, user_id) <= 10 and not has_repeat(evidence)
  claim evidence.reports.count(it => it.author_id == user_id) <= 13

  each_finding_stands_once(evidence, user_id, evidence.reports.size)
}

proof fn each_finding_stands_once(evidence: Evidence, user_id: Str, count: Size) {
  require count <= evidence.reports.size and not has_repeat(evidence)
  decreases count

  spec first = evidence.reports[..count]
  claim first.count(it => it.author_id == user_id)
    == withdrawn_by(first, user_id)
      + stands(first, user_id, :joins)
      + stands(first, user_id, :might_join)
      + stands(first, user_id, :no_join)

  if count > 0 { each_finding_stands_once(evidence, user_id, count - 1) }
}

spec fn stands(reports: [Report], user_id: Str, finding: Finding) -> Int {
  if reports.any(it => it.author_id == user_id and it.says(finding)) { 1 } else { 0 }
}
