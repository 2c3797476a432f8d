fn reported(findings: [Finding]) -> Evidence {
  at = Moment.epoch()
  Evidence {
    reports: findings.map(finding => Report {
      author_id: "ann",
      author_role: :student,
      at,
      finding,
      note: "",
    }),
  }
}

fn ruled(take evidence: Evidence, verdict: Verdict) -> Evidence {
  var result = evidence
  reports_seen = result.reports.size
  result.rulings.push(Ruling {
    lead_id: "lea",
    at: Moment.epoch(),
    verdict,
    reason: "",
    reports_seen,
  })

  result
}

expect reported([]).status() == :untried
expect reported([:might_join, :might_join]).status() == :doubtful
expect reported([:might_join, :joins]).status() == :joined
expect reported([:no_join, :might_join]).status() == :failed

test "a majority doesn't settle a dispute" {
  expect reported([:no_join, :joins, :joins, :joins]).status() == :disputed
}

test "a withdrawn report doesn't count" {
  var evidence = reported([:might_join, :joins])
  revision = evidence.revision()
  evidence.reports[1].is_withdrawn = true
  expect evidence.status() == :doubtful and evidence.revision() > revision
}

test "a ruling stands against a later report, which puts it in question until the next ruling" {
  var evidence = ruled(reported([:joins, :no_join]), :joins)
  expect evidence.status() == :joined and not evidence.is_questioned()
  evidence.reports.extend(reported([:joins, :might_join]).reports)
  expect not evidence.is_questioned()
  evidence.reports.extend(reported([:no_join]).reports)
  expect evidence.status() == :joined and evidence.is_questioned()
  expect not ruled(evidence, each(:joins, :no_join)).is_questioned()
  expect ruled(evidence, :no_join).status() == :failed
}
