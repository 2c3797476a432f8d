// Small pieces that several screens show.
import icons { Icon }
import widgets/relative_time { RelativeTime }
import ../../share/fit { Pair, Status }
import ../../share/sherd { SherdNumber, percent }
import ../../share/vessel { VesselTag }
import ../../src/sherds { SherdRow }
import ../../src/suggestions { ShownProspect }
import ../../src/trials { Question, Trial }

pub view SherdTag(number: SherdNumber) {
  <a class="sherd-tag" href="/sherds/{number}" aria-label="Sherd {number}">"{number}"</a>
}

pub view PairLink(pair: Pair) {
  <a class="pair-link" href="/pairs/{pair.low}/{pair.high}">{pair.title()}</a>
}

// The report form, with this pair filled in.
pub fn report_address(pair: Pair) -> Href { "/report?first={pair.low}&second={pair.high}" }

pub view VesselLink(tag: VesselTag) {
  <a class="vessel-name" href="/vessels/{tag.id}">{tag.name}</a>
}

// Gives "Jar A", "Jar A and Bowl B" or "Jar A, Bowl B and Cup C".
pub fn names_of(vessels: [VesselTag]) -> Text {
  names = vessels.map(it => it.name)
  if names.size < 2 { return names.join("") }
  "{names[..names.size - 1].join(", ")} and {names[names.size - 1]}"
}

// The icon is for those who can't tell the colors apart.
pub view StatusBadge(status: Status) {
  <span class="badge fit-status is-{status.name}">
    match status {
      :joined => <Icon name={icons.link}/>
      :doubtful => <Icon name={icons.circle_dashed}/>
      :failed => <Icon name={icons.ban}/>
      :disputed => <Icon name={icons.scale}/>
      :untried => <Icon name={icons.minus}/>
    }
    {status.label}
  </span>
}

pub view QuestionBadge() {
  <span class="badge warning"><Icon name={icons.triangle_alert}/>"In question"</span>
}

pub view QuestionNote(question: Question) {
  <div class="question">
    <QuestionBadge/>
    <p>
      "{question.who}, {question.role.name}, has since reported “{question.finding.label}”"
      if not question.note.is_blank() { ": {question.note}" }
    </p>
  </div>
}

// This goes wherever a pair is suggested.
pub view WithdrawnFailure(prospect: ShownProspect) {
  if prospect.withdrawn_failure_by is some(who) {
    <p class="withdrawn-failure warning">
      <Icon name={icons.triangle_alert}/>
      "{who}'s failed trial of {prospect.pair.title()} was withdrawn."
    </p>
  }
}

// What someone needs to fetch a sherd, and to be sure that it's the right one.
pub view SherdCard(sherd: SherdRow) {
  <div class="sherd-card">
    <SherdTag number={sherd.number}/>
    <div>
      if not sherd.description.is_blank() { <p>{sherd.description}</p> }
      <p class="muted">{particulars(sherd)}</p>
    </div>
  </div>
}

pub fn particulars(sherd: SherdRow) -> Text {
  var found: List<Text> = [if sherd.rim > 0 { "{percent(sherd.rim)} rim" } else { "No rim" }]
  if not sherd.context.is_blank() { found.push("from {sherd.context}") }
  if not sherd.tray.is_blank() { found.push("kept in {sherd.tray}") }
  found.join(" · ")
}

table heading(status: Status) -> Str {
  :joined   => "Joins"
  :doubtful => "Might join"
  :failed   => "Don't try again"
  :disputed => "In dispute"
  :untried  => "Withdrawn"
}

// The trials that have this status, if there are any.
pub view TrialGroup(status: Status, trials: [Trial], title: Str? = none) {
  if trials.any(trial => trial.status == status) {
    <div class="trials is-{status.name}">
      <h2>{title else heading(status)}</h2>
      <ul class="list">
        for trial in trials if trial.status == status key trial.pair {
          <li>
            <div>
              <PairLink pair={trial.pair}/>
              if not trial.note.is_blank() { <p>{trial.note}</p> }
              <small>
                "{trial.who}, {trial.role.name} · " <RelativeTime at={trial.at} is_past={true}/>
              </small>
              if trial.question is some(question) { <QuestionNote question={question}/> }
            </div>
          </li>
        }
      </ul>
    </div>
  }
}
