// What the server saves, and the rules that every change has to follow. access.stet says who may
// see and do what, and the files in changes/ make the changes.
//
// Each change refuses in words that a person would understand, before `State.rules` has to. A
// server that refused everything would keep those rules too, so a change's claims say when it's
// accepted, and what it saves.
part access
part changes/names, changes/register, changes/pairs, changes/vessels

import calls { Seen }
import error
import unicode
import server/backend { User }
import server/members
import server/saved_state { Tx }
import server/store
import ../share/fit { Finding, Pair, Status, Verdict }
import ../share/sherd { Details, Note, Percent, Piece, Rim, SherdNumber, percent, whole_rim }
import ../share/vessel { VesselId, VesselName, VesselTag }
import ./catalog { Act, Edition, Entry, Proposal, Vessel }
import ./evidence { Evidence, Report, Ruling, Withdrawal }
import ./likeness { has_hidden_characters, likeness_of }
import ./pasted_list
import ./roles
import ./roles { Role }
import ./survey { Survey }

pub type UserName = Text
  where not it.is_blank() and it.char_count() <= 100, "Enter a name of up to 100 characters."

pub data Sherd { details: Details, registered_at: Moment }

data NameIndexes { likeness: store.Index<Text> }

// This isn't a unique index, which would stop a server from starting if it had two alike already.
NameIndexes is store.Indexes<Text, UserName> {
  fn add_keys(edit self, _user_id: Text, name: UserName) { @likeness.add(likeness_of(name)) }
}

data PairIndexes { sherd: store.Index<SherdNumber> }

PairIndexes is store.Indexes<Pair, Evidence> {
  fn add_keys(edit self, pair: Pair, _evidence: Evidence) {
    @sherd.add(pair.low)
    @sherd.add(pair.high)
  }
}

data VesselIndexes { name: store.Index<Text>, sherd: store.Index<SherdNumber> }

// Both are unique, so the store refuses to give a name or a sherd to a second vessel.
VesselIndexes is store.Indexes<VesselId, Vessel> {
  fn add_keys(edit self, _id: VesselId, saved: Vessel) {
    claim every name: Text {
      @name.has(name) == ((old self).name.has(name) or name == unicode.name_key(saved.name))
    }

    claim every number: SherdNumber {
      @sherd.has(number) == ((old self).sherd.has(number) or saved.sherds.has(number))
    }

    @name.add_unique(unicode.name_key(saved.name))
    for number in saved.sherds { @sherd.add_unique(number) }
  }
}

// Clusters aren't saved. They're worked out from these rows, so they can't fall out of step.
pub type State {
  // By user id. Show these to others, and not email addresses.
  pub readonly names: store.Table<Text, UserName, store.InMemory, NameIndexes> = store.Table(),
  sherds: store.Table<SherdNumber, Sherd> = store.Table(),
  pairs: store.Table<Pair, Evidence, store.InMemory, PairIndexes> = store.Table(),
  vessels: store.Table<VesselId, Vessel, store.InMemory, VesselIndexes> = store.Table(),
  history: store.Table<(VesselId, Int), Entry> = store.Table(),  // by vessel and revision
}

pub State is store.Tables

pub const database = saved_state.Database<State>.new()

// Users sign in with an email address that they've shown is theirs. Their session is in a cookie.
pub const store_options: saved_state.Options = saved_state.Options {
  members: members.Options {
    token_transport: :cookie,
    names: :confirmed_emails,
    top_role: Role.lead.rank(),  // so that a lead who leaves can be disabled by another
  },
}

pub State is saved_state.Stored {
  keeps_members = true
  keeps_jobs = true
  staff_role = Role.lead.rank()

  // This runs after every change, and nothing is saved if a rule is broken. Each `proved require`
  // shows that no mutation can break its rule.
  fn rules(before: State, after: State, edit tx: Tx) {
    State { names, sherds, pairs, vessels, history } = after
    is_lead = tx.role >= Role.lead.rank()

    only_own_name = names.all_changes(before.names, (member_id, _, _) => member_id == tx.user_id)
    kept_own = tx.keeps_rule("only a lead can set someone else's name", only_own_name or is_lead)
    proved require kept_own

    names_differ = names.all_new_values(
      before.names,
      name => likeness_of(name),
      likeness => names.count_by(it => it.likeness, likeness) <= 1,
    )

    kept_names = tx.keeps_rule("nobody takes a name that's like someone else's", names_differ)
    proved require kept_names

    lead_keeps_register = sherds.all_changes(before.sherds, (_, _, _) => is_lead)
    kept_register = tx.keeps_rule("only a lead can change the register", lead_keeps_register)
    proved require kept_register

    team_reports = pairs.all_changes(before.pairs, (_, _, _) => tx.role >= Role.student.rank())
    kept_team = tx.keeps_rule("only someone who has been let in can report", team_reports)
    proved require kept_team

    reports_stay = pairs.all_changes(before.pairs, (_, was, now) => {
      keeps_reports(was else Evidence {}, now else Evidence {}, tx.user_id)
    })

    kept_reports = tx.keeps_rule("reports are signed, and never erased or reworded", reports_stay)
    proved require kept_reports

    // An earlier release had no limit, so this excuses what was withdrawn before.
    few_withdrawn = pairs.all_changes(before.pairs, (_, was, now) => {
      withdrawn_by(now?.reports else [], tx.user_id)
        <= max(10, withdrawn_by(was?.reports else [], tx.user_id))
    })

    kept_few = tx.keeps_rule("nobody has more than ten withdrawn reports on a pair", few_withdrawn)
    proved require kept_few

    reports_are_true = pairs.all_changes(before.pairs, (_, was, now) => {
      added(was?.reports else [], now?.reports else []).all(report => {
        report.author_role == roles.with_rank(tx.role) and report.at == tx.now
      })
    })

    kept_roles = tx.keeps_rule("a new report has its author's role and the time", reports_are_true)
    proved require kept_roles

    rulings_stay = pairs.all_changes(before.pairs, (_, was, now) => {
      keeps_rulings(was else Evidence {}, now else Evidence {}, tx.user_id, is_lead)
    })

    kept_rulings = tx.keeps_rule("only a lead rules, and a ruling is never erased", rulings_stay)
    proved require kept_rulings

    rulings_are_true = pairs.all_changes(before.pairs, (_, was, now) => {
      added(was?.rulings else [], now?.rulings else []).all(ruling => {
        ruling.reports_seen == now?.reports.size and ruling.at == tx.now
      })
    })

    kept_seen =
      tx.keeps_rule("a new ruling follows every report, and has the time", rulings_are_true)
    proved require kept_seen

    withdrawals_are_true = pairs.all_changes(before.pairs, (_, was, now) => {
      withdraws_truly(was else Evidence {}, now else Evidence {}, tx.now)
    })

    kept_withdrawals = tx.keeps_rule(
      "only the ruling in force is withdrawn, with a reason and the time, and no report changes",
      withdrawals_are_true,
    )
    proved require kept_withdrawals

    disputes_stay = pairs.all_changes(before.pairs, (_, was, now) => {
      was?.status() != :disputed
        or (now is some(it) and (it.status() is :disputed or it.ruling_in_force() is not none))
    })

    kept_disputes = tx.keeps_rule("only a ruling ends a dispute", disputes_stay)
    proved require kept_disputes

    lead_keeps_catalog = vessels.all_changes(before.vessels, (_, _, _) => is_lead)
      and history.all_changes(before.history, (_, _, _) => is_lead)
    kept_catalog = tx.keeps_rule("only a lead can change a vessel", lead_keeps_catalog)
    proved require kept_catalog

    vessels_stay =
      vessels.all_changes(before.vessels, (_, was, now) => was is none or now?.name == was?.name)
    kept_vessels = tx.keeps_rule("a vessel keeps its name and its address", vessels_stay)
    proved require kept_vessels

    all_recorded = vessels.all_changes(before.vessels, (id, _, now) => {
      now is some(it)
        and not before.history.has((id, it.revision))
        and history.get((id, it.revision))?.act.sherds_after() == it.sherds
    })

    kept_record = tx.keeps_rule("each change to a vessel is in its history", all_recorded)
    proved require kept_record

    history_stays = history.all_changes(before.history, (_, was, now) => {
      was is none and now is some(it) and it.lead_id == tx.user_id and it.at == tx.now
    })

    kept_history = tx.keeps_rule("a vessel's history is signed, and never erased", history_stays)
    proved require kept_history
  }

  // These also run when a new release starts, on all the rows that were saved before it.
  fn invariants(before: State, after: State, edit checks: saved_state.Checks) {
    State { sherds, pairs, vessels, .. } = after

    // A reference takes two rules, since it can be broken by adding a pair or by removing a sherd.
    has_sherds = pairs.all_changes(before.pairs, (pair, was, _) => {
      was is not none or (sherds.has(pair.low) and sherds.has(pair.high))
    })

    kept_sherds = checks.keeps_rule("a report is about registered sherds", has_sherds)
    proved require kept_sherds

    leaves_no_pairs = sherds.all_changes(before.sherds, (number, _, now) => {
      now is not none or pairs.count_by(it => it.sherd, number) == 0
    })

    kept_pairs = checks.keeps_rule("a sherd that has reports isn't removed", leaves_no_pairs)
    proved require kept_pairs

    // A proof starts from any rows at all, so these two excuse a row that was already wrong. A
    // start counts every row as new, and so excuses none.
    no_repeats = pairs.all_changes(before.pairs, (_, was, now) => {
      has_repeat(was else Evidence {}) or not has_repeat(now else Evidence {})
    })

    kept_once = checks.keeps_rule("nobody has the same finding standing twice", no_repeats)
    proved require kept_once

    all_shown =
      pairs.all_changes(before.pairs, (_, was, now) => { has_gap(was) or not has_gap(now) })

    kept_shown = checks.keeps_rule("a pair has a report, and each ruling follows one", all_shown)
    proved require kept_shown

    own_joins =
      vessels.all_changes(before.vessels, (_, _, now) => now?.has_only_own_joins() != false)
    checks.guard_rule("a vessel's joins are between its own sherds", own_joins)

    // These two keep a vessel in one cluster, since no report can undo a ruled join.
    all_connected = vessels.all_changes(before.vessels, (_, _, now) => {
      if now is some(it) { catalog.are_connected(it.sherds, it.joins) } else { true }
    })

    kept_whole = checks.keeps_rule("a vessel's joins connect all its sherds", all_connected)
    proved require kept_whole

    new_joins_ruled = vessels.all_changes(before.vessels, (_, _, now) => {
      (now?.joins else []).all(join => is_ruled_to_join(pairs.get(join)))
    })

    joins_stay_ruled = pairs.all_changes(before.pairs, (pair, was, now) => {
      is_ruled_to_join(now)
        or not is_ruled_to_join(was)
        or after.vessel_with(pair.low)?.joins.has(pair) != true
    })

    kept_joins =
      checks.keeps_rule("a vessel's joins are ruled to join", new_joins_ruled and joins_stay_ruled)
    proved require kept_joins

    new_rims_fit =
      vessels.all_changes(before.vessels, (_, _, now) => after.rim_of(now?.sherds else []) <= 100)
    rims_still_fit = sherds.all_changes(before.sherds, (number, was, now) => {
      was is none or now is none or after.rim_of(after.vessel_with(number)?.sherds else []) <= 100
    })

    kept_rims =
      checks.keeps_rule("a vessel has no more than a whole rim", new_rims_fit and rims_still_fit)
    proved require kept_rims
  }
}

fn State.vessel_with(self, number: SherdNumber) -> Vessel? {
  claim if result is some(it) { it.sherds.has(number) } else { @is_in_no_vessel(number) }

  @vessels.find(it => it.sherd, number)?.1
}

// A vessel's sherds have been in trials, so by the rules above they're all registered.
fn State.rim_of(self, numbers: [SherdNumber]) -> Percent {
  numbers.sum(number => @sherds.get(number)?.details.rim else 0)
}

// Text that has only invisible characters is blank too.
fn looks_blank(text: Str) -> Bool {
  unicode.trim_where(text, it => it.is_space() or unicode.is_default_ignorable(it)).is_empty()
}

fn is_ruled_to_join(row: Evidence?) -> Bool { row?.ruling_in_force()?.verdict == :joins }

// All that a user can do to a pair's reports is add their own, and withdraw their own.
fn keeps_reports(was: Evidence, now: Evidence, user_id: Str) -> Bool {
  if now.reports.size < was.reports.size { return false }
  for i, report in now.reports {
    is_kept = match was.reports.get(i) {
      some(earlier) => report == earlier
        or (earlier.author_id == user_id and report == Report { ..earlier, is_withdrawn: true })
      none => report.author_id == user_id
    }

    if not is_kept { return false }
  }

  true
}

// All that a lead can do to a pair's rulings is add their own, and withdraw one in their own name.
fn keeps_rulings(was: Evidence, now: Evidence, user_id: Str, is_lead: Bool) -> Bool {
  if now.rulings.size < was.rulings.size { return false }
  for i, ruling in now.rulings {
    is_kept = match was.rulings.get(i) {
      some(earlier) => ruling == earlier
        or (is_lead
          and ruling.withdrawal?.lead_id == user_id
          and earlier == Ruling { ..ruling, withdrawal: none })
      none => is_lead and ruling.lead_id == user_id and ruling.withdrawal is none
    }

    if not is_kept { return false }
  }

  true
}

fn withdraws_truly(was: Evidence, now: Evidence, time: Moment) -> Bool {
  every i in 0..min(was.rulings.size, now.rulings.size) {
    now.rulings[i] == was.rulings[i]
      or (was.position_in_force() == i
        and now.rulings[i].withdrawal is some(it)
        and it.at == time
        and not looks_blank(it.reason)
        and now.reports == was.reports)
  }
}

// A lead who rules sends back the revision that they read. Nothing that the rules allow can change
// the record and leave that as it was.
pub proof fn any_change_raises_the_revision(
  was: Evidence,
  now: Evidence,
  user_id: Str,
  is_lead: Bool,
) {
  require keeps_reports(was, now, user_id) and keeps_rulings(was, now, user_id, is_lead)
  claim was == now or now.revision() > was.revision()

  withdrawals_add_up(was.reports, now.reports[..was.reports.size])
  withdrawn_rulings_add_up(was.rulings, now.rulings[..was.rulings.size])
}

proof fn withdrawn_rulings_add_up(was: [Ruling], now: [Ruling]) {
  require was.size == now.size
  require every i in 0..was.size {
    now[i] == was[i] or (was[i].withdrawal is none and now[i].withdrawal is not none)
  }

  claim was == now
    or now.count(it => it.withdrawal is not none) > was.count(it => it.withdrawal is not none)

  if was.size > 0 { withdrawn_rulings_add_up(was[1..], now[1..]) }
}

proof fn withdrawals_add_up(was: [Report], now: [Report]) {
  require was.size == now.size
  require every i in 0..was.size {
    now[i] == was[i] or now[i] == Report { ..was[i], is_withdrawn: true }
  }

  claim was == now or now.count(it => it.is_withdrawn) > was.count(it => it.is_withdrawn)

  if was.size > 0 { withdrawals_add_up(was[1..], now[1..]) }
}

// `withdrawal_refusal` counts for itself, so that it can't share a mistake with the rule.
fn withdrawn_by(reports: [Report], user_id: Str) -> Size {
  reports.count(it => it.author_id == user_id and it.is_withdrawn)
}

// Each change writes out a pair's whole record, so one that could grow for ever would soon fill the
// disk. The rules on withdrawals and repeats leave nobody a way to do that with reports.
pub proof fn nobody_has_many_reports(evidence: Evidence, user_id: Str) {
  require withdrawn_by(evidence.reports, user_id) <= 10 and not has_repeat(evidence)
  claim evidence.reports.count(it => it.author_id == user_id) <= 13

  each_finding_stands_once(evidence, user_id, evidence.reports.size)
}

proof fn each_finding_stands_once(evidence: Evidence, user_id: Str, count: Size) {
  require count <= evidence.reports.size and not has_repeat(evidence)
  decreases count

  spec first = evidence.reports[..count]
  claim first.count(it => it.author_id == user_id)
    == withdrawn_by(first, user_id)
      + stands(first, user_id, :joins)
      + stands(first, user_id, :might_join)
      + stands(first, user_id, :no_join)

  if count > 0 { each_finding_stands_once(evidence, user_id, count - 1) }
}

spec fn stands(reports: [Report], user_id: Str, finding: Finding) -> Int {
  if reports.any(it => it.author_id == user_id and it.says(finding)) { 1 } else { 0 }
}

// This doesn't use `Report.says`, so that it can't share a mistake with `add_report`.
fn has_repeat(evidence: Evidence) -> Bool {
  reports = evidence.reports
  any i in 0..reports.size {
    not reports[i].is_withdrawn and reports[..i].any(earlier => {
      not earlier.is_withdrawn
        and earlier.author_id == reports[i].author_id
        and earlier.finding == reports[i].finding
    })
  }
}

// The Trials log needs a report for each saved pair, and a ruling is shown after the last one that
// it saw.
fn has_gap(row: Evidence?) -> Bool {
  Evidence { reports, rulings } = row else return false
  reports.is_empty() or rulings.any(ruling => not (1 <= ruling.reports_seen <= reports.size))
}

// What a change has put at the end of a list.
fn added<T>(was: [T], now: [T]) -> [T] {
  from now

  now[min(was.size, now.size)..]
}
