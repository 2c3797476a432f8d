// What the rules on a pair's reports and rulings test.
part of state

fn only_team_reports(before: State, after: State, tx: Tx) -> Bool {
  after.pairs.all_changes(before.pairs, (_, _, _) => tx.role >= Role.student.rank())
}

fn reports_stay(before: State, after: State, tx: Tx) -> Bool {
  after.pairs.all_changes(before.pairs, (_, was, now) => {
    keeps_reports(was else Evidence {}, now else Evidence {}, tx.user_id)
  })
}

// All that a user can do to a pair's reports is add their own, and withdraw their own.
fn keeps_reports(was: Evidence, now: Evidence, user_id: Str) -> Bool {
  if now.reports.size < was.reports.size { return false }
  for i, report in now.reports {
    is_kept = match was.reports.get(i) {
      some(earlier) => report == earlier
        or (earlier.author_id == user_id and report == Report { ..earlier, is_withdrawn: true })
      none => report.author_id == user_id
    }

    if not is_kept { return false }
  }

  true
}

// An earlier release had no limit, so this excuses what was withdrawn before.
fn few_are_withdrawn(before: State, after: State, tx: Tx) -> Bool {
  after.pairs.all_changes(before.pairs, (_, was, now) => {
    withdrawn_by(now?.reports else [], tx.user_id)
      <= max(10, withdrawn_by(was?.reports else [], tx.user_id))
  })
}

// `withdrawal_refusal` counts for itself, so that it can't share a mistake with the rule.
fn withdrawn_by(reports: [Report], user_id: Str) -> Size {
  reports.count(it => it.author_id == user_id and it.is_withdrawn)
}

fn reports_are_true(before: State, after: State, tx: Tx) -> Bool {
  after.pairs.all_changes(before.pairs, (_, was, now) => {
    added(was?.reports else [], now?.reports else []).all(report => {
      report.author_role == roles.with_rank(tx.role) and report.at == tx.now
    })
  })
}

// What a change has put at the end of a list.
fn added<T>(was: [T], now: [T]) -> [T] {
  from now

  now[min(was.size, now.size)..]
}

fn rulings_stay(before: State, after: State, tx: Tx) -> Bool {
  after.pairs.all_changes(before.pairs, (_, was, now) => {
    keeps_rulings(was else Evidence {}, now else Evidence {}, tx.user_id, is_by_lead(tx))
  })
}

// All that a lead can do to a pair's rulings is add their own, and withdraw one in their own name.
fn keeps_rulings(was: Evidence, now: Evidence, user_id: Str, is_lead: Bool) -> Bool {
  if now.rulings.size < was.rulings.size { return false }
  for i, ruling in now.rulings {
    is_kept = match was.rulings.get(i) {
      some(earlier) => ruling == earlier
        or (is_lead
          and ruling.withdrawal?.lead_id == user_id
          and earlier == Ruling { ..ruling, withdrawal: none })
      none => is_lead and ruling.lead_id == user_id and ruling.withdrawal is none
    }

    if not is_kept { return false }
  }

  true
}

fn rulings_are_true(before: State, after: State, tx: Tx) -> Bool {
  after.pairs.all_changes(before.pairs, (_, was, now) => {
    added(was?.rulings else [], now?.rulings else []).all(ruling => {
      ruling.reports_seen == now?.reports.size and ruling.at == tx.now
    })
  })
}

fn withdrawals_are_true(before: State, after: State, tx: Tx) -> Bool {
  after.pairs.all_changes(before.pairs, (_, was, now) => {
    withdraws_truly(was else Evidence {}, now else Evidence {}, tx.now)
  })
}

fn withdraws_truly(was: Evidence, now: Evidence, time: Moment) -> Bool {
  every i in 0..min(was.rulings.size, now.rulings.size) {
    now.rulings[i] == was.rulings[i]
      or (was.position_in_force() == i
        and now.rulings[i].withdrawal is some(it)
        and it.at == time
        and not looks_blank(it.reason)
        and now.reports == was.reports)
  }
}

fn disputes_stay(before: State, after: State) -> Bool {
  after.pairs.all_changes(before.pairs, (_, was, now) => {
    was?.status() != :disputed
      or (now is some(it) and (it.status() is :disputed or it.ruling_in_force() is not none))
  })
}

// This doesn't use `Report.says`, so that it can't share a mistake with `add_report`.
fn has_repeat(evidence: Evidence) -> Bool {
  reports = evidence.reports
  any i in 0..reports.size {
    not reports[i].is_withdrawn and reports[..i].any(earlier => {
      not earlier.is_withdrawn
        and earlier.author_id == reports[i].author_id
        and earlier.finding == reports[i].finding
    })
  }
}

// The Trials log needs a report for each saved pair, and a ruling is shown after the last one that
// it saw.
fn has_gap(row: Evidence?) -> Bool {
  Evidence { reports, rulings } = row else return false
  reports.is_empty() or rulings.any(ruling => not (1 <= ruling.reports_seen <= reports.size))
}
