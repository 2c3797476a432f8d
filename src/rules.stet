// The rules that every change has to follow. The files in rules/ have what they test, by subject.
part of state

pub State is saved_state.Stored {
  keeps_members = true
  keeps_jobs = true
  staff_role = Role.lead.rank()

  // This runs after every change, and nothing is saved if a rule is broken. Each `proved require`
  // shows that no mutation can break its rule. Stet only takes those lines here, one to a rule, so
  // this function has to list them all.
  fn rules(before: State, after: State, edit tx: Tx) {
    // A new table won't compile until it's named here.
    State { names: _, sherds: _, pairs: _, vessels: _, history: _ } = after

    // Names, in rules/names.stet.
    kept_own = tx.keeps_rule(
      "only a lead can set someone else's name",
      only_lead_names_others(before, after, tx),
    )
    proved require kept_own

    kept_names = tx.keeps_rule(
      "nobody takes a name that's like someone else's",
      new_names_differ(before, after),
    )
    proved require kept_names

    // The register, in rules/register.stet.
    kept_register =
      tx.keeps_rule("only a lead can change the register", only_lead_registers(before, after, tx))
    proved require kept_register

    // Pairs, in rules/pairs.stet.
    kept_team = tx.keeps_rule(
      "only someone who has been let in can report",
      only_team_reports(before, after, tx),
    )
    proved require kept_team

    kept_reports = tx.keeps_rule(
      "reports are signed, and never erased or reworded",
      reports_stay(before, after, tx),
    )
    proved require kept_reports

    kept_few = tx.keeps_rule(
      "nobody has more than ten withdrawn reports on a pair",
      few_are_withdrawn(before, after, tx),
    )
    proved require kept_few

    kept_roles = tx.keeps_rule(
      "a new report has its author's role and the time",
      reports_are_true(before, after, tx),
    )
    proved require kept_roles

    kept_rulings = tx.keeps_rule(
      "only a lead rules, and a ruling is never erased",
      rulings_stay(before, after, tx),
    )
    proved require kept_rulings

    kept_seen = tx.keeps_rule(
      "a new ruling follows every report, and has the time",
      rulings_are_true(before, after, tx),
    )
    proved require kept_seen

    kept_withdrawals = tx.keeps_rule(
      "only the ruling in force is withdrawn, with a reason and the time, and no report changes",
      withdrawals_are_true(before, after, tx),
    )
    proved require kept_withdrawals

    kept_disputes = tx.keeps_rule("only a ruling ends a dispute", disputes_stay(before, after))
    proved require kept_disputes

    // Vessels, in rules/vessels.stet.
    kept_catalog =
      tx.keeps_rule("only a lead can change a vessel", only_lead_changes_vessels(before, after, tx))
    proved require kept_catalog

    kept_vessels =
      tx.keeps_rule("a vessel keeps its name and its address", vessels_stay(before, after))
    proved require kept_vessels

    kept_record = tx.keeps_rule(
      "each change to a vessel is in its history",
      vessels_are_recorded(before, after),
    )
    proved require kept_record

    kept_history = tx.keeps_rule(
      "a vessel's history is signed, and never erased",
      history_stays(before, after, tx),
    )
    proved require kept_history
  }

  // These also run when a new release starts, on all the rows that were saved before it.
  fn invariants(before: State, after: State, edit checks: saved_state.Checks) {
    State { sherds, pairs, vessels, .. } = after

    // A reference takes two rules, since it can be broken by adding a pair or by removing a sherd.
    has_sherds = pairs.all_changes(before.pairs, (pair, was, _) => {
      was is not none or (sherds.has(pair.low) and sherds.has(pair.high))
    })

    kept_sherds = checks.keeps_rule("a report is about registered sherds", has_sherds)
    proved require kept_sherds

    leaves_no_pairs = sherds.all_changes(before.sherds, (number, _, now) => {
      now is not none or pairs.count_by(it => it.sherd, number) == 0
    })

    kept_pairs = checks.keeps_rule("a sherd that has reports isn't removed", leaves_no_pairs)
    proved require kept_pairs

    // A proof starts from any rows at all, so these two excuse a row that was already wrong. A
    // start counts every row as new, and so excuses none.
    no_repeats = pairs.all_changes(before.pairs, (_, was, now) => {
      has_repeat(was else Evidence {}) or not has_repeat(now else Evidence {})
    })

    kept_once = checks.keeps_rule("nobody has the same finding standing twice", no_repeats)
    proved require kept_once

    all_shown =
      pairs.all_changes(before.pairs, (_, was, now) => { has_gap(was) or not has_gap(now) })

    kept_shown = checks.keeps_rule("a pair has a report, and each ruling follows one", all_shown)
    proved require kept_shown

    own_joins =
      vessels.all_changes(before.vessels, (_, _, now) => now?.has_only_own_joins() != false)
    checks.guard_rule("a vessel's joins are between its own sherds", own_joins)

    // These two keep a vessel in one cluster, since no report can undo a ruled join.
    all_connected = vessels.all_changes(before.vessels, (_, _, now) => {
      if now is some(it) { saved_vessel.are_connected(it.sherds, it.joins) } else { true }
    })

    kept_whole = checks.keeps_rule("a vessel's joins connect all its sherds", all_connected)
    proved require kept_whole

    new_joins_ruled = vessels.all_changes(before.vessels, (_, _, now) => {
      (now?.joins else []).all(join => is_ruled_to_join(pairs.get(join)))
    })

    joins_stay_ruled = pairs.all_changes(before.pairs, (pair, was, now) => {
      is_ruled_to_join(now)
        or not is_ruled_to_join(was)
        or after.vessel_with(pair.low)?.joins.has(pair) != true
    })

    kept_joins =
      checks.keeps_rule("a vessel's joins are ruled to join", new_joins_ruled and joins_stay_ruled)
    proved require kept_joins

    new_rims_fit =
      vessels.all_changes(before.vessels, (_, _, now) => after.rim_of(now?.sherds else []) <= 100)
    rims_still_fit = sherds.all_changes(before.sherds, (number, was, now) => {
      was is none or now is none or after.rim_of(after.vessel_with(number)?.sherds else []) <= 100
    })

    kept_rims =
      checks.keeps_rule("a vessel has no more than a whole rim", new_rims_fit and rims_still_fit)
    proved require kept_rims
  }
}

fn is_by_lead(tx: Tx) -> Bool { tx.role >= Role.lead.rank() }
