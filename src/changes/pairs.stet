// Changes to a pair's reports and rulings.
part of state

pub fn State.add_report(edit self, tx: Tx, pair: Pair, finding: Finding, note: Note) {
  spec was = old @pairs.row(pair) else Evidence {}
  spec is_repeat = any it in was.reports {
    it.author_id == tx.user_id and it.finding == finding and not it.is_withdrawn
  }

  claim succeeds == (tx.role >= Role.student.rank() and not is_repeat)
  claim if succeeds {
    @pairs.row(pair) is some(now)
      and now.reports.size == was.reports.size + 1
      and now.reports[..was.reports.size] == was.reports
      and now.reports.last() is some(it)
      and it.finding == finding
      and it.note == note
      and not it.is_withdrawn
      and now.rulings == was.rulings
  }

  claim @pairs.differs_only_at(old @pairs, pair)

  permit(tx.role, :report)
  var evidence = @pairs.get(pair) else Evidence {}
  if evidence.reports.any(report => report.author_id == tx.user_id and report.says(finding)) {
    fail calls.invalid("You've already reported that for {pair.title()}.")
  }

  author_role = roles.with_rank(tx.role)
  evidence.reports.push(Report { author_id: tx.user_id, author_role, at: tx.now, finding, note })
  @pairs.put(pair, evidence)
}

pub fn State.withdraw_report(edit self, tx: Tx, pair: Pair, position: Size) {
  spec was = old @pairs.row(pair) else Evidence {}
  spec is_own = was.reports.get(position) is some(it) and it.author_id == tx.user_id
  claim succeeds
    == (tx.role >= Role.student.rank()
      and is_own
      and was.status() is not :disputed
      and withdrawn_by(was.reports, tx.user_id) < 10)
  claim if succeeds {
    @pairs.row(pair) is some(now)
      and now.reports == was.reports.with_item_at(position, Report {
        ..was.reports[position],
        is_withdrawn: true,
      })
      and now.rulings == was.rulings
  }

  claim @pairs.differs_only_at(old @pairs, pair)

  permit(tx.role, :report)
  var evidence = @pairs.get(pair) else Evidence {}
  report = evidence.reports.get(position) else fail calls.not_found("There's no such report.")
  if withdrawal_refusal(tx.user_id, evidence, report) is some(reason) {
    fail calls.forbidden(reason)
  }

  evidence.reports[position].is_withdrawn = true
  @pairs.put(pair, evidence)
}

pub fn State.add_ruling(edit self, tx: Tx, pair: Pair, verdict: Verdict, reason: Note) {
  spec was = old @pairs.row(pair) else Evidence {}
  spec is_protected = verdict is :no_join and old @vessel_with(pair.low)?.joins.has(pair) == true
  claim succeeds
    == (tx.role >= Role.lead.rank() and old @pairs.row(pair) is not none and not is_protected)
  claim if succeeds {
    @pairs.row(pair) is some(now)
      and now.rulings.size == was.rulings.size + 1
      and now.rulings.last() is some(it)
      and it.withdrawal is none
      and it.verdict == verdict
      and it.reason == reason
      and now.reports == was.reports
  }

  // A ruling settles the pair, and takes it off the lead's list.
  claim if succeeds and @pairs.row(pair) is some(now) {
    now.status() is not :disputed and not now.is_questioned()
  }

  claim @pairs.differs_only_at(old @pairs, pair)

  permit(tx.role, :rule)
  var evidence = @pairs.get(pair)
    else fail calls.invalid("Nobody has reported on {pair.title()}, so there's nothing to rule on.")

  if verdict is :no_join { @check_unprotected(pair) }
  reports_seen = evidence.reports.size
  evidence.rulings.push(Ruling { lead_id: tx.user_id, at: tx.now, verdict, reason, reports_seen })
  @pairs.put(pair, evidence)
}

pub fn State.withdraw_ruling(edit self, tx: Tx, pair: Pair, reason: Note) {
  spec was = old @pairs.row(pair) else Evidence {}
  spec latest = was.position_in_force() else 0
  spec earlier = was.rulings[..latest].last_where(it => it.withdrawal is none)
  spec is_protected =
    earlier?.verdict != :joins and old @vessel_with(pair.low)?.joins.has(pair) == true
  claim succeeds
    == (tx.role >= Role.lead.rank()
      and was.rulings.any(it => it.withdrawal is none)
      and not is_protected
      and not looks_blank(reason))
  claim if succeeds {
    @pairs.row(pair) is some(now)
      and now.rulings == was.rulings.with_item_at(latest, Ruling {
        ..was.rulings[latest],
        withdrawal: Withdrawal { lead_id: tx.user_id, at: tx.now, reason },
      })
      and now.reports == was.reports
  }

  claim @pairs.differs_only_at(old @pairs, pair)
  claim if fails { identical(self, old self) }

  permit(tx.role, :withdraw_ruling)
  var evidence = @pairs.get(pair) else Evidence {}
  position = evidence.position_in_force()
    else fail calls.invalid("No ruling on {pair.title()} is in force, so there's none to withdraw.")

  evidence.rulings[position].withdrawal = Withdrawal { lead_id: tx.user_id, at: tx.now, reason }

  // Even a join that's left with good reports isn't safe, since one more could split the vessel.
  if evidence.ruling_in_force()?.verdict != :joins { @check_unprotected(pair) }
  if looks_blank(reason) {
    fail calls.invalid("Say why you're withdrawing it.", field: "reason")
  }

  @pairs.put(pair, evidence)
}

fn State.check_unprotected(self, pair: Pair) {
  if @vessel_with(pair.low) is some(holder) and holder.joins.has(pair) {
    fail calls.invalid(
      "{pair.title()} is one of the joins of {holder.name}. Reopen the vessel first."
    )
  }
}
