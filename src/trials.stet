// The log of every pair that has been tried.
import fields
import server/backend { User }
import ../share/fit { Finding, Pair, Status }
import ./account
import ./evidence { Evidence }
import ./roles { Role }
import ./state { State }

// The report that has put a ruling in question.
pub data Question { who: Text, role: Role, finding: Finding, note: Text }

pub Question is fields.Fields

// `who`, `role`, `at` and `note` are those of the report or ruling that best explains the status.
pub data Trial {
  pair: Pair,
  status: Status,
  who: Text,
  role: Role,
  at: Moment,
  note: Text,
  has_failed: Bool,
  question: Question?,
}

// It's among the failed trials, and in question, just when its saved record is, and it quotes the
// right report.
pub spec fn Trial.warns_truly(self, db: State) -> Bool {
  saved = db.saved_evidence(@pair)
  @has_failed == saved.has_failed()
    and (@question is not none) == saved.is_questioned()
    and if (@question, saved.objection()) is (some(shown), some(report)) {
      shown.who == account.name_of(db, report.author_id)
        and shown.role == report.author_role
        and shown.finding == report.finding
        and shown.note == report.note
    } else {
      @question is none
    }
}

export query list(user: User, db: State) -> List<Trial> {
  // No trial drops out of the log, or is shown with another status.
  claim if succeeds {
    every pair: Pair, status: Status {
      (db.saved_status(pair) == status) == result.any(it => it.pair == pair and it.status == status)
    }
  }

  claim if succeeds {
    every it in result { it.warns_truly(db) }
  }

  db.all_pairs(state.viewer(user)).map(((pair, evidence)) => Trial(db, pair, evidence))
}

pub fn Trial.new(db: State, pair: Pair, evidence: Evidence) -> Trial {
  (user_id, role, at, note) = deciding_entry(evidence)
  who = account.name_of(db, user_id)
  question = evidence.objection().map(it => Question {
    who: account.name_of(db, it.author_id),
    role: it.author_role,
    finding: it.finding,
    note: it.note,
  })

  Trial {
    pair,
    status: evidence.status(),
    who,
    role,
    at,
    note,
    has_failed: evidence.has_failed(),
    question,
  }
}

// The ruling in force, or else the latest of the firmest reports. So a later "might join" doesn't
// hide who it was that failed.
fn deciding_entry(evidence: Evidence) -> (Text, Role, Moment, Text) {
  if evidence.ruling_in_force() is some(ruling) {
    return (ruling.lead_id, :lead, ruling.at, ruling.reason)
  }

  reports = evidence.reports
  report = reports.last_where(it => it.says(:joins) or it.says(:no_join))
    else reports.last_where(it => it.says(:might_join))
    else reports.last()
    else panic("a pair is saved with its first report")
  (report.author_id, report.author_role, report.at, report.note)
}
