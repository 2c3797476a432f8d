fn reported(findings: [Finding]) -> Evidence {
  at = Moment.epoch()
  Evidence {
    reports: findings.map(finding => Report {
      author_id: "ann",
      author_role: :student,
      at,
      finding,
      note: "",
    }),
  }
}

fn ruled(take evidence: Evidence, verdict: Verdict) -> Evidence {
  var result = evidence
  reports_seen = result.reports.size
  result.rulings.push(Ruling {
    lead_id: "lea",
    at: Moment.epoch(),
    verdict,
    reason: "",
    reports_seen,
  })

  result
}

expect reported([]).status() == :untried
expect reported([:might_join, :might_join]).status() == :doubtful
expect reported([:might_join, :joins]).status() == :joined
expect reported([:no_join, :might_join]).status() == :failed

test "a majority doesn't settle a dispute" {
  expect reported([:no_join, :joins, :joins, :joins]).status() == :disputed
}

test "a withdrawn report doesn't count" {
  var evidence = reported([:might_join, :joins])
  revision = evidence.revision()
  evidence.reports[1].is_withdrawn = true
  expect evidence.status() == :doubtful and evidence.revision() > revision
}

test "a ruling stands against a later report, which puts it in question until the next ruling" {
  var evidence = ruled(reported([:joins, :no_join]), :joins)
  expect evidence.status() == :joined and not evidence.is_questioned()
  evidence.reports.extend(reported([:joins, :might_join]).reports)
  expect not evidence.is_questioned()
  evidence.reports.extend(reported([:no_join]).reports)
  expect evidence.status() == :joined and evidence.is_questioned()
  expect not ruled(evidence, each(:joins, :no_join)).is_questioned()
  expect ruled(evidence, :no_join).status() == :failed
}

fn withdrawn(take evidence: Evidence, position: Int) -> Evidence {
  var result = evidence
  result.rulings[position].withdrawal = Withdrawal {
    lead_id: "max",
    at: Moment.epoch(),
    reason: "Wrong pair",
  }

  result
}

test "a withdrawn ruling gives way to the one before it, and then to the reports" {
  var evidence = ruled(reported([:joins]), :joins)
  evidence.reports.extend(reported([:no_join]).reports)
  both = ruled(evidence, :no_join)
  expect both.status() == :failed and not both.is_questioned()

  first = withdrawn(both, 1)
  expect first.status() == :joined and first.objection() == both.reports[1]

  neither = withdrawn(first, 0)
  expect neither.status() == :disputed and not neither.is_questioned()
  expect both.revision() < first.revision() < neither.revision()
  expect ruled(neither, :joins).position_in_force() == 2
}

test "a withdrawn ruling isn't a failed trial" {
  evidence = withdrawn(ruled(reported([:might_join]), :no_join), 0)
  expect evidence.status() == :doubtful
  expect not evidence.has_failed() and evidence.withdrawn_failure() is none
}
