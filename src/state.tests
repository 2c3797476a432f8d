// These tests break each rule on purpose. The mutations never do, so nothing else would notice if
// a rule were weakened or removed.
import ../share/sherd { Rim }

fn sherd_with(rim: Rim) -> Sherd {
  Sherd { details: Details { rim }, registered_at: Moment.epoch() }
}

fn report_by(author_id: Str, finding: Finding) -> Report {
  Report { author_id, author_role: :student, at: Moment.epoch(), finding, note: "" }
}

fn ruling_by(lead_id: Str, reports_seen: Size = 2) -> Ruling {
  Ruling { lead_id, at: Moment.epoch(), verdict: :joins, reason: "", reports_seen }
}

const disputed = Pair { low: 1, high: 2 }
const ruled = Pair { low: 1, high: 3 }
const untried = Pair { low: 2, high: 3 }
const disputed_again = Pair { low: 1, high: 11 }
const ruled_twice = Pair { low: 1, high: 12 }
const in_jar = Pair { low: 11, high: 12 }
const jar = Vessel { name: "Jar A", sherds: [11, 12], joins: [in_jar], revision: 1 }
const bowl = Vessel { name: "Bowl B", sherds: [1, 3], joins: [ruled], revision: 1 }

fn entry_for(saved: Vessel) -> Entry {
  Entry { lead_id: "lea", at: Moment.epoch(), act: :accepted(saved.sherds) }
}

// Saves a vessel along with Lea's entry in its history.
fn State.put_vessel(edit self, id: VesselId, saved: Vessel) {
  @vessels.put(id, saved)
  @history.put((id, saved.revision), entry_for(saved))
}

// Ann and Bo disagree on one pair, and Lea has ruled on another. Sherd 4 has no reports. An
// earlier release let two people be called Cy. Sherds 11 and 12 are Jar A. Max has withdrawn
// Lea's ruling on a second dispute.
fn sample_state() -> State {
  var sample = State {}
  for (id, name) in [("bo", "Bo"), ("cy", "Cy"), ("cy2", "Cy")] { sample.names.insert(id, name) }
  for number in 1..=4 { sample.sherds.insert(number, sherd_with(10)) }
  sample.pairs.insert(disputed, Evidence {
    reports: [report_by("ann", :joins), report_by("bo", :no_join)],
  })

  sample.pairs.insert(ruled, Evidence {
    reports: [report_by("ann", :joins)],
    rulings: [ruling_by("lea", reports_seen: 1)],
  })

  for number in jar.sherds { sample.sherds.insert(number, sherd_with(50)) }
  sample.pairs.insert(in_jar, Evidence {
    reports: [report_by("ann", :joins)],
    rulings: [ruling_by("lea", reports_seen: 1)],
  })

  sample.pairs.insert(disputed_again, Evidence {
    reports: [report_by("ann", :joins), report_by("bo", :no_join)],
    rulings: [Ruling { ..ruling_by("lea"), withdrawal: withdrawal_by("max") }],
  })

  sample.pairs.insert(ruled_twice, Evidence {
    reports: [report_by("ann", :joins)],
    rulings: List.filled(2, Ruling { ..ruling_by("lea", reports_seen: 1), verdict: :no_join }),
  })

  sample.put_vessel(1, jar)
  sample
}

// Returns the name of the rule that this edit of the sample breaks, or "" if it breaks none.
fn broken_rule(user_id: Str, role: Role, make_edit: fn(edit State)) -> Text {
  before = sample_state()
  var after = copy before, tx = saved_state.fake_tx(user_id, Moment.epoch(), role.rank())
  make_edit(edit after)
  saved_state.run_rules(before, after, edit tx)
  if tx.broken_rule is some(broken) { "{broken.text()}" } else { "" }
}

test "only a lead can set someone else's name" {
  expect broken_rule("ann", :waiting, db => db.names.put("ann", "Ann")) == ""
  expect broken_rule("lea", :lead, db => db.names.put("ann", "Ann")) == ""
  expect broken_rule("bo", :conservator, db => db.names.put("ann", "Ann"))
    == "only a lead can set someone else's name"
}

test "nobody takes a name that's like someone else's" {
  rule = "nobody takes a name that's like someone else's"
  expect broken_rule("ann", each(:waiting, :lead), db => db.names.put("ann", "cy")) == rule
  expect broken_rule("bo", :student, db => db.names.put("bo", "C Y")) == rule
  expect broken_rule("bo", :student, db => db.names.put("bo", "Cy B")) == ""
}

test "two who were saved with one name before that rule may keep it, or leave it" {
  name = each("CY", "Cy B")
  expect broken_rule("cy", :student, db => {
    _ = db.set_name("cy", name) catch _ { panic("refused") }
  }) == ""
}

test "only a lead can change the register" {
  role = each(Role.waiting, Role.student, Role.conservator, Role.lead)
  expected = if role is :lead { "" } else { "only a lead can change the register" }
  expect broken_rule("ann", role, db => db.sherds.put(each(4, 5), sherd_with(0))) == expected
  expect broken_rule("ann", role, db => db.sherds.remove(4)) == expected
}

fn broken_on(pair: Pair, user_id: Str, role: Role, make_edit: fn(edit Evidence)) -> Text {
  broken_rule(user_id, role, db => {
    var evidence = db.pairs.get(pair) else Evidence {}
    make_edit(edit evidence)
    db.pairs.put(pair, evidence)
  })
}

test "only someone who has been let in can report" {
  expect broken_on(ruled, "cy", :student, it => it.reports.push(report_by("cy", :joins))) == ""
  expect broken_on(ruled, "cy", :waiting, it => it.reports.push(report_by("cy", :joins)))
    == "only someone who has been let in can report"
}

test "reports are signed, and never erased or reworded" {
  rule = "reports are signed, and never erased or reworded"
  expect broken_on(ruled, "ann", :student, it => { it.reports[0].is_withdrawn = true }) == ""
  expect broken_on(ruled, "lea", :lead, it => { it.reports[0].is_withdrawn = true }) == rule
  expect broken_on(ruled, "lea", :lead, it => it.reports.push(report_by("bo", :joins))) == rule
  expect broken_on(ruled, "ann", :lead, it => { it.reports[0].note = "Reworded" }) == rule
  expect broken_on(ruled, "ann", :lead, it => it.reports.clear()) == rule
  expect broken_rule("ann", :lead, db => db.pairs.remove(ruled)) == rule
}

test "nobody has more than ten withdrawn reports on a pair" {
  count = each(10, 11)
  withdrawn = Report { ..report_by("ann", :joins), is_withdrawn: true }
  expect broken_on(ruled, "ann", :student, it => it.reports.grow_by(count, withdrawn))
    == if count == 10 { "" } else { "nobody has more than ten withdrawn reports on a pair" }
}

test "a new report has its author's role and the time" {
  rule = "a new report has its author's role and the time"
  (role, written) = (each(Role.student, Role.conservator, Role.lead), each(Role.all))
  report = Report { ..report_by("cy", :joins), author_role: written }
  expected = if written == role { "" } else { rule }
  expect broken_on(ruled, "cy", role, it => it.reports.push(copy report)) == expected
  expect broken_on(untried, "cy", role, it => it.reports.push(copy report)) == expected

  postdated = Report { ..report, at: Moment.epoch() + 1s }
  expect broken_on(ruled, "cy", role, it => it.reports.push(copy postdated)) == rule
}

test "a promotion doesn't reach back to an old report" {
  expect broken_on(ruled, "ann", :lead, it => { it.reports[0].is_withdrawn = true }) == ""
  expect broken_on(ruled, "ann", :lead, it => { it.reports[0].author_role = :lead })
    == "reports are signed, and never erased or reworded"
}

test "a new ruling follows every report, and has the time" {
  rule = "a new ruling follows every report, and has the time"
  reports_seen = each(0, 1, 2, 3)
  expect broken_on(disputed, "lea", :lead, it => it.rulings.push(ruling_by("lea", reports_seen)))
    == if reports_seen == 2 { "" } else { rule }

  postdated = Ruling { ..ruling_by("lea"), at: Moment.epoch() + 1s }
  expect broken_on(disputed, "lea", :lead, it => it.rulings.push(copy postdated)) == rule
}

test "only a lead rules, and a ruling is never erased" {
  rule = "only a lead rules, and a ruling is never erased"
  expect broken_on(disputed, "lea", :lead, it => it.rulings.push(ruling_by("lea"))) == ""
  expect broken_on(disputed, "bo", :conservator, it => it.rulings.push(ruling_by("bo"))) == rule
  expect broken_on(disputed, "max", :lead, it => it.rulings.push(ruling_by("lea"))) == rule
  expect broken_on(ruled, "lea", :lead, it => { it.rulings[0].verdict = :no_join }) == rule
  expect broken_on(ruled, "lea", :lead, it => it.rulings.clear()) == rule
}

fn withdrawal_by(lead_id: Str) -> Withdrawal {
  Withdrawal { lead_id, at: Moment.epoch(), reason: "Wrong pair" }
}

test "only a lead withdraws a ruling, in their own name, and it stays on record" {
  rule = "only a lead rules, and a ruling is never erased"
  (role, signer) = (each(Role.student, Role.conservator, Role.lead), each("max", "lea"))
  expect broken_on(ruled, "max", role, it => { it.rulings[0].withdrawal = withdrawal_by(signer) })
    == if role is :lead and signer == "max" { "" } else { rule }

  expect broken_on(ruled, "max", :lead, it => {
    it.rulings[0] = Ruling { ..it.rulings[0], reason: "Reworded", withdrawal: withdrawal_by("max") }
  }) == rule

  forged = Ruling { ..ruling_by("max"), withdrawal: withdrawal_by("lea") }
  expect broken_on(disputed, "max", :lead, it => it.rulings.push(copy forged)) == rule
}

test "a ruling's withdrawal is never erased or reworded" {
  other: Withdrawal? = each(none, some(Withdrawal { ..withdrawal_by("max"), reason: "Reworded" }))
  expect broken_on(disputed_again, "max", :lead, it => { it.rulings[0].withdrawal = copy other })
    == "only a lead rules, and a ruling is never erased"
}

test "only the ruling in force is withdrawn, with a reason and the time, and no report changes" {
  rule = "only the ruling in force is withdrawn, with a reason and the time, and no report changes"
  (sound, position) = (withdrawal_by("ann"), each(0, 1))
  expect broken_on(ruled_twice, "ann", :lead, it => { it.rulings[position].withdrawal = sound })
    == if position == 1 { "" } else { rule }

  for bad in [Withdrawal { ..sound, reason: " " }, Withdrawal { ..sound, at: sound.at + 1s }] {
    expect broken_on(ruled, "ann", :lead, it => { it.rulings[0].withdrawal = bad }) == rule
  }

  expect broken_on(ruled, "ann", :lead, it => {
    it.rulings[0].withdrawal = sound
    it.reports[0].is_withdrawn = true
  }) == rule
}

test "only a ruling ends a dispute" {
  expect broken_on(each(disputed, disputed_again), "bo", each(:student, :lead), it => {
    it.reports[1].is_withdrawn = true
  }) == "only a ruling ends a dispute"
}

test "a pair's sherds are registered, and stay so" {
  unknown = Pair { low: 4, high: 5 }
  expect broken_on(unknown, "bo", :student, it => it.reports.push(report_by("bo", :joins)))
    == "a report is about registered sherds"
  expect broken_rule("lea", :lead, db => db.sherds.remove(each(1, 3)))
    == "a sherd that has reports isn't removed"
}

test "nobody has the same finding standing twice" {
  again = report_by("ann", :joins)
  expect broken_on(ruled, "ann", :student, it => it.reports.push(copy again))
    == "nobody has the same finding standing twice"
  expect broken_on(ruled, "ann", :student, it => it.reports.push(report_by("ann", :no_join))) == ""
  expect broken_on(ruled, "ann", :student, it => {
    it.reports[0].is_withdrawn = true
    it.reports.push(copy again)
  }) == ""
}

test "a pair isn't saved without a report" {
  expect broken_on(untried, "lea", :lead, _ => {})
    == "a pair has a report, and each ruling follows one"
  expect broken_on(untried, "lea", :lead, it => it.rulings.push(ruling_by("lea", reports_seen: 0)))
    == "a pair has a report, and each ruling follows one"
}

// No change could save these, but another release might have.
test has_gap {
  Evidence { reports: [report_by("ann", :joins)], rulings: [ruling_by("lea", reports_seen: 0)] } => true
  Evidence { reports: [report_by("ann", :joins)], rulings: [ruling_by("lea", reports_seen: 1)] } => false
  Evidence { reports: [report_by("ann", :joins)], rulings: [ruling_by("lea", reports_seen: 2)] } => true
}

test "only a lead can change a vessel" {
  role = each(Role.all)
  expect broken_rule("lea", role, db => db.put_vessel(2, bowl))
    == if role is :lead { "" } else { "only a lead can change a vessel" }
}

test "a vessel keeps its name and its address" {
  rule = "a vessel keeps its name and its address"
  expect broken_rule("lea", :lead, db => db.vessels.remove(1)) == rule
  expect broken_rule("lea", :lead, db => db.put_vessel(1, Vessel {
    ..jar,
    name: "jar a",
    revision: 2,
  })) == rule
}

test "each change to a vessel is in its history" {
  rule = "each change to a vessel is in its history"
  expect broken_rule("lea", :lead, db => db.vessels.put(2, bowl)) == rule
  expect broken_rule("lea", :lead, db => db.vessels.put(1, Vessel { ..jar, joins: [] })) == rule
  expect broken_rule("lea", :lead, db => {
    db.vessels.put(2, bowl)
    db.history.put((2, 1), entry_for(jar))
  }) == rule
}

test "a vessel's history is signed, and never erased" {
  rule = "a vessel's history is signed, and never erased"
  expect broken_rule("max", :lead, db => db.put_vessel(2, bowl)) == rule
  expect broken_rule("lea", :lead, db => db.history.remove((1, 1))) == rule
  expect broken_rule("lea", :lead, db => db.history.put((1, 1), entry_for(bowl))) == rule

  postdated = Entry { ..entry_for(jar), at: Moment.epoch() + 1s }
  expect broken_rule("lea", :lead, db => db.history.put((1, 2), postdated)) == rule
}

test "a vessel's joins connect just its sherds" {
  sherds: List<SherdNumber> = each([1, 4], [1])
  expect broken_rule("lea", :lead, db => db.put_vessel(2, Vessel { ..bowl, sherds }))
    == "a vessel's joins are between its own sherds"
  expect broken_rule("lea", :lead, db => db.put_vessel(2, Vessel { ..bowl, sherds: [1, 3, 4] }))
    == "a vessel's joins connect all its sherds"
}

test "a vessel's joins are ruled to join" {
  rule = "a vessel's joins are ruled to join"
  unruled = Vessel { ..bowl, sherds: [1, 2, 3], joins: [ruled, each(disputed, untried)] }
  expect broken_rule("lea", :lead, db => db.put_vessel(2, unruled)) == rule

  against = Ruling { ..ruling_by("lea", reports_seen: 1), verdict: :no_join }
  expect broken_on(in_jar, "lea", :lead, it => it.rulings.push(copy against)) == rule
  expect broken_on(ruled, "lea", :lead, it => it.rulings.push(copy against)) == ""
  expect broken_on(in_jar, "lea", :lead, it => { it.rulings[0].withdrawal = withdrawal_by("lea") })
    == rule
}

test "a vessel has no more than a whole rim" {
  rule = "a vessel has no more than a whole rim"
  expect broken_rule("lea", :lead, db => db.sherds.put(12, sherd_with(50.1))) == rule
  expect broken_rule("lea", :lead, db => db.sherds.put(12, sherd_with(49.9))) == ""

  added = Pair { low: 4, high: 11 }
  expect broken_rule("lea", :lead, db => {
    report = Report { ..report_by("lea", :joins), author_role: :lead }
    db.pairs.put(added, Evidence {
      reports: [report],
      rulings: [ruling_by("lea", reports_seen: 1)],
    })

    db.put_vessel(1, Vessel { ..jar, sherds: [4, 11, 12], joins: [added, in_jar], revision: 2 })
  }) == rule
}
