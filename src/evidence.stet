// All that has been reported and ruled about one pair of sherds, and what it adds up to.
import ../share/fit { Finding, Status, Verdict }
import ../share/sherd { Note }
import ./roles { Role }

// A report that was made by mistake is withdrawn. It's then still shown, but no longer counts.
pub data Report {
  author_id: Text,
  author_role: Role,  // as it was at the time
  at: Moment,
  finding: Finding,
  note: Note,
  is_withdrawn: Bool = false,
}

// `reports_seen` is how many reports there were at the time, which tells the later ones apart.
pub data Ruling {
  lead_id: Text,
  at: Moment,
  verdict: Verdict,
  reason: Note,
  reports_seen: Size,
  withdrawal: Withdrawal? = none,
}

// A ruling that was made by mistake is withdrawn too, by any lead.
pub data Withdrawal { lead_id: Text, at: Moment, reason: Note }

// Both lists are oldest first.
pub data Evidence { reports: List<Report> = [], rulings: List<Ruling> = [] }

// The position of the ruling in force, which is the latest one that hasn't been withdrawn.
pub fn Evidence.position_in_force(self) -> Int? {
  claim if result is some(position) {
    0 <= position < @rulings.size
      and @rulings[position].withdrawal is none
      and every later in position + 1..@rulings.size { @rulings[later].withdrawal is not none }
  } else {
    every ruling in @rulings { ruling.withdrawal is not none }
  }

  @rulings.find_last_where(ruling => ruling.withdrawal is none)
}

pub fn Evidence.ruling_in_force(self) -> read Ruling? { @rulings[try @position_in_force()] }

pub fn Evidence.status(self) -> Status {
  spec is_for = any report in @reports { not report.is_withdrawn and report.finding is :joins }
  spec is_against = any report in @reports {
    not report.is_withdrawn and report.finding is :no_join
  }

  spec is_unsure = any report in @reports {
    not report.is_withdrawn and report.finding is :might_join
  }

  // A pair is disputed exactly when it's been reported both ways and no ruling is in force.
  claim (result is :disputed) == (is_for and is_against and @ruling_in_force() is none)

  // The ruling in force decides, whatever has been reported.
  claim if @ruling_in_force() is some(ruling) {
    if ruling.verdict is :joins { result is :joined } else { result is :failed }
  } else {
    (result is :joined) == (is_for and not is_against)
      and (result is :failed) == (is_against and not is_for)
      and (result is :doubtful) == (is_unsure and not is_for and not is_against)
  }

  // Nobody is sent to try a pair that someone has tried without success.
  claim if is_against { result is not :doubtful and result is not :untried }

  status_from(@ruling_in_force()?.verdict, @says(:joins), @says(:no_join), @says(:might_join))
}

// The first row that matches wins.
table status_from(verdict: Verdict?, is_for: Bool, is_against: Bool, is_unsure: Bool) -> Status {
  some(:joins)   | _     | _     | _     => :joined
  some(:no_join) | _     | _     | _     => :failed
  none           | true  | true  | _     => :disputed
  none           | true  | false | _     => :joined
  none           | false | true  | _     => :failed
  none           | false | false | true  => :doubtful
  none           | false | false | false => :untried
}

fn Evidence.says(self, finding: Finding) -> Bool { @reports.any(report => report.says(finding)) }

pub fn Report.says(self, finding: Finding) -> Bool { @finding == finding and not @is_withdrawn }

// Whether someone has contradicted the ruling in force since it was made. The ruling stands, but
// the lead should look again.
pub fn Evidence.is_questioned(self) -> Bool {
  claim result
    == (@ruling_in_force() is some(latest) and any i in latest.reports_seen..@reports.size {
      not @reports[i].is_withdrawn
        and (latest.verdict, @reports[i].finding) is (:joins, :no_join) | (:no_join, :joins)
    })

  @objection() is not none
}

// The latest of the reports that put the ruling in question.
pub fn Evidence.objection(self) -> Report? {
  claim if result is some(report) {
    any i in 0..@reports.size {
      @reports[i] == report
        and @objects_at(i)
        and every later in i + 1..@reports.size { not @objects_at(later) }
    }
  }

  ruling = try @ruling_in_force()
  contrary: Finding = if ruling.verdict is :joins { :no_join } else { :joins }
  position = try @reports.find_last_where(report => report.says(contrary))
  if position >= ruling.reports_seen { @reports[position] } else { none }
}

spec fn Evidence.objects_at(self, position: Int) -> Bool {
  @ruling_in_force() is some(latest)
    and position >= latest.reports_seen
    and @reports.get(position) is some(report)
    and not report.is_withdrawn
    and (latest.verdict, report.finding) is (:joins, :no_join) | (:no_join, :joins)
}

// Whether the pair belongs among the failed trials, which no ruling can take it out of.
pub fn Evidence.has_failed(self) -> Bool {
  claim result
    == (@status() is :failed
      or any it in @reports { it.finding is :no_join and not it.is_withdrawn })

  @status() is :failed or @says(:no_join)
}

// Of the failed trials that have been withdrawn, the one that was reported last.
pub fn Evidence.withdrawn_failure(self) -> Report? {
  spec is_one = @reports.map(it => it.finding is :no_join and it.is_withdrawn)
  claim (result is none) == not is_one.has(true)
  claim if result is some(report) {
    any i in 0..@reports.size {
      @reports[i] == report and is_one[i] and not is_one[i + 1..].has(true)
    }
  }

  @reports.last_where(report => report.finding is :no_join and report.is_withdrawn)
}

// A pair stands just as it would if a withdrawn ruling had never been made.
pub proof fn withdrawn_ruling_decides_nothing(actual: Evidence, unmade: Evidence, position: Size) {
  require position < actual.rulings.size and actual.rulings[position].withdrawal is not none
  require unmade.rulings == actual.rulings[..position] + actual.rulings[position + 1..]
  require unmade.reports == actual.reports
  claim actual.ruling_in_force() == unmade.ruling_in_force()
  claim actual.status() == unmade.status() and actual.objection() == unmade.objection()
  claim actual.has_failed() == unmade.has_failed()
  claim actual.withdrawn_failure() == unmade.withdrawn_failure()
}

// This goes up with every report, withdrawal and ruling.
pub fn Evidence.revision(self) -> Int {
  @reports.size
    + @reports.count(report => report.is_withdrawn)
    + @rulings.size
    + @rulings.count(ruling => ruling.withdrawal is not none)
}
