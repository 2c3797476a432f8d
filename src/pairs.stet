// Reporting a trial fit, ruling on a pair, and withdrawing a report or a ruling.
import calls { Seen }
import server/backend { Tx, User }
import ../share/fit { Finding, Pair, Status, Verdict }
import ../share/sherd { Note, SherdNumber }
import ./account
import ./advice { Prospect }
import ./evidence { Evidence, Report, Ruling }
import ./roles { Role }
import ./sherds { SherdRow }
import ./state { State, Viewer }
import ./survey { Survey }

// `position` is the report's place among its pair's, which never changes.
pub data ShownReport {
  key position: Size,
  author: Text,
  role: Role,
  at: Moment,
  finding: Finding,
  note: Text,
  is_withdrawn: Bool,
  may_withdraw: Bool,
}

pub data ShownWithdrawal { lead: Text, at: Moment, reason: Text }

pub data ShownRuling {
  lead: Text,
  at: Moment,
  verdict: Verdict,
  reason: Text,
  reports_seen: Size,
  withdrawal: ShownWithdrawal?,
}

// The evidence as the lead saw it when they ruled, or withdrew a ruling.
pub data Docket { pair: Pair, revision: Int }

// `in_force` is the position among `rulings` of the one that decides the pair.
pub data History {
  docket: Docket,
  low: SherdRow,
  high: SherdRow,
  status: Status,
  is_questioned: Bool,
  prospect: Prospect,
  reports: List<ShownReport>,
  rulings: List<ShownRuling>,
  in_force: Int?,
}

pub data Lookup { history: History? = none }

export query history(user: User, db: State, first: SherdNumber, second: SherdNumber) -> History {
  viewer = state.viewer(user)
  pair = db.registered_pair(viewer, first, second)
  history_of(db, viewer, Survey(db, viewer), pair)
}

// The same for a form that's being filled in, so it's none until there are two registered sherds.
export query look_up(user: User, db: State, first: SherdNumber?, second: SherdNumber?) -> Lookup {
  // Whoever is about to try two registered sherds is told where that pair stands.
  claim if succeeds and (first, second) is (some(a), some(b)) and Pair.between(a, b) is some(pair) {
    if db.saved_rim(a) is not none and db.saved_rim(b) is not none {
      result.history?.status == (db.saved_status(pair) else :untried)
    }
  }

  viewer = state.viewer(user)
  (some(a), some(b)) = (first, second) else return Lookup {}
  pair = db.registered_pair(viewer, a, b) catch _ { return Lookup {} }
  Lookup { history: history_of(db, viewer, Survey(db, viewer), pair) }
}

export query disputes(user: User, db: State) -> List<History> {
  // No dispute is kept from the lead.
  claim if succeeds {
    every pair: Pair {
      if db.saved_status(pair) == :disputed {
        any it in result { it.docket.pair == pair }
      }
    }
  }

  viewer = state.viewer(user)
  found = Survey(db, viewer)
  awaiting_ruling(db, viewer).map(pair => history_of(db, viewer, found, pair))
}

export query dispute_count(user: User, db: State) -> Size {
  awaiting_ruling(db, state.viewer(user)).size
}

fn awaiting_ruling(db: State, viewer: Viewer) -> List<Pair> {
  claim every pair: Pair {
    if db.saved_status(pair) == :disputed { result.has(pair) }
  }

  waiting = db.all_pairs(viewer)
    .filter(((_, evidence)) => evidence.status() is :disputed or evidence.is_questioned())
  prove every pair: Pair {
    if db.saved_status(pair) == :disputed { waiting.has((pair, db.saved_evidence(pair))) }
  }

  waiting.map(((pair, _)) => pair)
}

// Returns where the report leaves the pair, which depends on what others have reported meanwhile.
export mutation report(
  user: User,
  edit db: State,
  edit tx: Tx,
  first: SherdNumber,
  second: SherdNumber,
  finding: Finding,
  note: Note = "",
) -> Status {
  // What's saved is what they typed, about the pair that they named.
  claim if succeeds {
    Pair.between(first, second) is some(named)
      and db.saved_status(named) == result
      and db.saved_evidence(named).reports.last() is some(it)
      and it.finding == finding
      and it.note == note
  }

  viewer = state.viewer(user)
  pair = db.registered_pair(viewer, first, second)
  db.add_report(tx, pair, finding, note)
  db.evidence_on(viewer, pair).status()
}

// Withdraws a report.
// allow(mass-assignment): a Pair only names the two sherds, which is the caller's choice.
export mutation withdraw(edit db: State, edit tx: Tx, pair: Pair, position: Size) {
  db.withdraw_report(tx, pair, position)
}

// allow(mass-assignment): a Pair only names the two sherds, which is the caller's choice.
export mutation rule(
  user: User,
  edit db: State,
  edit tx: Tx,
  seen: Seen<Docket>,
  verdict: Verdict,
  reason: Note = "",
) {
  // It's made on the record that the lead read, and decides the pair as they asked.
  claim if succeeds {
    (old db).saved_evidence(seen.value.pair).revision() == seen.value.revision
  }

  claim if succeeds {
    db.saved_status(seen.value.pair)
      == if verdict is :joins { Status.joined } else { Status.failed }
  }

  claim if succeeds {
    db.saved_evidence(seen.value.pair).ruling_in_force()?.reason == reason
  }

  check_as_read(db, state.viewer(user), seen, "rule")
  db.add_ruling(tx, seen.value.pair, verdict, reason)
}

// allow(mass-assignment): a Pair only names the two sherds, which is the caller's choice.
export mutation withdraw_ruling(
  user: User,
  edit db: State,
  edit tx: Tx,
  seen: Seen<Docket>,
  reason: Note,
) {
  // It withdraws the ruling that was in force on the record that the lead read, for their reason.
  spec was = (old db).saved_evidence(seen.value.pair)
  claim if succeeds {
    was.revision() == seen.value.revision
      and was.position_in_force() is some(position)
      and db.saved_evidence(seen.value.pair).rulings[position].withdrawal?.reason == reason
  }

  check_as_read(db, state.viewer(user), seen, "withdraw a ruling")
  db.withdraw_ruling(tx, seen.value.pair, reason)
}

// Refuses if the pair's record has changed since the lead read it. `intent` ends the message.
fn check_as_read(db: State, lead: Viewer, seen: Seen<Docket>, intent: Str) {
  pair = seen.value.pair
  revision = db.evidence_on(lead, pair).revision()
  message = "This pair's record has changed since you read it. Read it again before you {intent}."
  seen.check_unchanged(Docket { pair, revision }, message: message)
}

fn history_of(db: State, viewer: Viewer, found: Survey, pair: Pair) -> History {
  claim if succeeds {
    result.docket == Docket { pair, revision: db.saved_evidence(pair).revision() }
      and result.status == (db.saved_status(pair) else :untried)
  }

  evidence = db.evidence_on(viewer, pair)
  History {
    docket: Docket { pair, revision: evidence.revision() },
    low: SherdRow(pair.low, db.sherd(viewer, pair.low)),
    high: SherdRow(pair.high, db.sherd(viewer, pair.high)),
    status: evidence.status(),
    is_questioned: evidence.is_questioned(),
    prospect: advice.weigh(found.assembly, pair),
    reports: List.filled_by(evidence.reports.size, i => shown_report(db, viewer, evidence, i)),
    rulings: evidence.rulings.map(ruling => shown_ruling(db, ruling)),
    in_force: evidence.position_in_force(),
  }
}

fn shown_report(db: State, viewer: Viewer, evidence: Evidence, position: Size) -> ShownReport {
  saved = evidence.reports[position]
  Report { author_id, author_role, at, finding, note, is_withdrawn } = saved
  ShownReport {
    position,
    author: account.name_of(db, author_id),
    role: author_role,
    at,
    finding,
    note,
    is_withdrawn,
    may_withdraw: not is_withdrawn and state.withdrawal_refusal(viewer.id, evidence, saved) is none,
  }
}

fn shown_ruling(db: State, ruling: Ruling) -> ShownRuling {
  Ruling { lead_id, at, verdict, reason, reports_seen, withdrawal } = ruling
  ShownRuling {
    lead: account.name_of(db, lead_id),
    at,
    verdict,
    reason,
    reports_seen,
    withdrawal: withdrawal.map(it => ShownWithdrawal {
      lead: account.name_of(db, it.lead_id),
      at: it.at,
      reason: it.reason,
    }),
  }
}
