// What's known about a pair: where it stands, and every report and ruling.
import avatar { Avatar }
import widgets/dialog
import widgets/relative_time { RelativeTime }
import ../../share/fit { Pair, Status, Verdict }
import ../../share/sherd { percent, whole_rim }
import ../../src/pairs { History, ShownReport, ShownRuling }
import ./parts { StatusBadge }

table meaning(status: Status, is_ruled: Bool) -> Str {
  :untried  | _     => "Nobody has tried these two together."
  :doubtful | _     => "These two might join. They link nothing until someone has tried them."
  :disputed | _     => "These two were reported both ways. They link nothing until the lead rules."
  :joined   | false => "These two join."
  :joined   | true  => "The lead has ruled that these two join."
  :failed   | false => "These two were tried without success. Don't test their edges again."
  :failed   | true  => "The lead has ruled that these two don't join. Don't test their edges again."
}

pub view Standing(history: History) {
  <div class="standing is-{history.status.name}" role="status">
    <StatusBadge status={history.status}/>
    <p class="meaning">{meaning(history.status, history.in_force is not none)}</p>
    if history.is_questioned {
      <p>"A later report contradicts the ruling, which stands unless the lead changes it."</p>
    }
    if history.status is not :failed { <Consequence history={history}/> }
  </div>
}

view Consequence(history: History) {
  live prospect = history.prospect
  live amount = "{@prospect.pieces} sherds and {percent(@prospect.rim)} of a rim"

  <p class="consequence">
    if @prospect.hold is some(:already_together) {
      "They're in " <a href="/clusters/{@prospect.pair.low}">"one cluster"</a> ", with {@amount}."
    } else {
      "A join would make a cluster with {@amount}."
    }
    if @prospect.rim > whole_rim {
      " " <strong class="danger">"That's more than a whole rim."</strong>
    } else if @prospect.hold is some(:two_vessels) {
      " " <strong class="danger">"That would bring two vessels together."</strong>
    }
  </p>
}

// Oldest first, with each ruling after the reports that it was made on.
pub view Timeline(history: History) {
  <ol class="list timeline" tabindex="-1">
    for report in history.reports {
      <ReportRow pair={history.docket.pair} report={report}/>
      for i, ruling in history.rulings if ruling.reports_seen == report.position + 1 key i {
        <RulingRow ruling={ruling} is_in_force={history.in_force == i}/>
      }
    }
  </ol>
}

view ReportRow(pair: Pair, report: ShownReport) {
  <li class.superseded={report.is_withdrawn}>
    <Avatar name={report.author}/>
    <div>
      <strong>{report.finding.label}</strong>
      if report.is_withdrawn { " (withdrawn)" }
      if not report.note.is_blank() { <p>{report.note}</p> }
      <small>
        "{report.author}, {report.role.name} · " <RelativeTime at={report.at} is_past={true}/>
      </small>
    </div>
    if report.may_withdraw {
      <button
        type="button"
        class="small ghost"
        aria-label="Withdraw “{report.finding.label}”"
        on.click={
          (asked_pair, position) = (copy pair, report.position)
          detail =
            "Only withdraw a mistake, such as a wrong number. It stays on record, struck out."
          if await dialog.confirm("Withdraw your report?", detail: detail, accept: "Withdraw") {
            await Server.pairs.withdraw(asked_pair, position)
          }
        }
      >
        "Withdraw"
      </button>
    }
  </li>
}

pub table ruled(verdict: Verdict) -> Str {
  :joins   => "Ruled that they join"
  :no_join => "Ruled that they don't join"
}

view RulingRow(ruling: ShownRuling, is_in_force: Bool) {
  <li class="ruling" class.superseded={not is_in_force}>
    <Avatar name={ruling.lead}/>
    <div>
      <strong>{ruled(ruling.verdict)}</strong>
      if ruling.withdrawal is not none { " (withdrawn)" } else if not is_in_force { " (replaced)" }
      if not ruling.reason.is_blank() { <p>{ruling.reason}</p> }
      <small>"{ruling.lead}, lead · " <RelativeTime at={ruling.at} is_past={true}/></small>
      if ruling.withdrawal is some(withdrawal) {
        <div class="withdrawal">
          <p>{withdrawal.reason}</p>
          <small>
            "Withdrawn by {withdrawal.lead}, lead · "
            <RelativeTime at={withdrawal.at} is_past={true}/>
          </small>
        </div>
      }
    </div>
  </li>
}
