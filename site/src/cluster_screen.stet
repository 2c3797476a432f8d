// One cluster: its drawing, its rim, and what to try or leave alone.
import fields
import extra/data_table
import ../../share/sherd { SherdNumber, percent, whole_rim }
import ../../share/vessel { VesselTag }
import ../../src/account
import ../../src/clusters { ClusterRecord }
import ../../src/sherds { SherdRow }
import ./accept_button { AcceptButton }
import ./cluster_drawing { ClusterDrawing }
import ./layout { Shell }
import ./parts {
  PairLink, QuestionBadge, SherdTag, TrialGroup, VesselLink, WithdrawnFailure, names_of,
  report_address,
}
import ./rim_gauge { RimGauge }

// The address can name any of the cluster's sherds, so a link outlasts joins and splits.
view ClusterScreen(sherd: SherdNumber) at "/clusters/{sherd}" in Shell {
  live record = await Server.clusters.vessel(sherd)
  live me = await Server.account.me()
  live sketch = @record.sketch
  live questioned = @record.trials.filter(trial => trial.question is not none)

  <title>"Cluster {@sketch.number}"</title>
  <header>
    <hgroup>
      <h1>"Cluster {@sketch.number}"</h1>
      <p>
        for tag in @sketch.vessels { <VesselLink tag={tag}/> " · " }
        "{@sketch.pieces.size.with_noun("sherd", "sherds")}, {@sketch.joins.size.with_noun("join", "joins")}"
      </p>
    </hgroup>
    if @me.may.has(:accept) {
      <AcceptButton proposal={@record.proposal} is_flagged={@sketch.is_flagged}/>
    }
  </header>
  if @sketch.is_flagged { <Flag record={@record}/> }
  <div class="columns">
    <div class="wide"><ClusterDrawing record={@record}/></div>
    <div class="stack side">
      <RimTotal record={@record}/>
      if not @record.awaiting.is_empty() { <Awaiting record={@record}/> }
      <TrialGroup status={:joined} trials={@questioned} title="Joined, but in question"/>
      if not @sketch.is_flagged { <Additions record={@record}/> }
      <TrialGroup status={:disputed} trials={@record.trials}/>
      <TrialGroup status={:failed} trials={@record.trials}/>
    </div>
  </div>
  <Joins record={@record}/>
  <section><h2>"Sherds"</h2><Members record={@record}/></section>
}

view Flag(record: ClusterRecord) {
  <div class="flag" role="alert">
    <h2>"This can't be one vessel"</h2>
    <p>
      if record.sketch.vessels.size > 1 {
        "It holds sherds of {names_of(record.sketch.vessels)}, so a join is wrong or a vessel has to be reopened. "
      }
      if record.sketch.rim > whole_rim {
        "Its rim adds up to {percent(record.sketch.rim)}, so a join or a rim measurement is wrong. "
      }
      "Nothing is suggested for it until that's put right."
    </p>
    if not record.suspects.is_empty() {
      <p>"Undoing just one join would be enough. Look first at:"</p>
      <ul>
        for suspect in record.suspects key suspect.pair {
          <li>
            <PairLink pair={suspect.pair}/>
            ", which would leave {percent(suspect.low_side_rim)} and {percent(suspect.high_side_rim)}"
          </li>
        }
      </ul>
    }
  </div>
}

view RimTotal(record: ClusterRecord) {
  live rim = record.sketch.rim
  live shares = record.sketch.pieces.filter(piece => piece.rim > 0)

  <div class="rim-total">
    <RimGauge pieces={record.sketch.pieces} rim={@rim}/>
    <div>
      <h2>
        if @rim > whole_rim {
          "{percent(@rim - whole_rim)} too much rim"
        } else if @rim == whole_rim {
          "The rim is complete"
        } else if @rim == 0 {
          "No rim found yet"
        } else {
          "{percent(whole_rim - @rim)} of the rim is missing"
        }
      </h2>
      <p class="muted">
        for i, piece in @shares key piece.number {
          if i > 0 { ", " }
          <span class="share">"{percent(piece.rim)} from {piece.number}"</span>
        }
      </p>
    </div>
  </div>
}

view Awaiting(record: ClusterRecord) {
  <div class="awaiting-sherds">
    <h2>
      "Awaiting acceptance"
      if record.sketch.vessels is [only] { " into {only.name}" }
    </h2>
    <p class="row sherd-tags">
      for number in record.awaiting { <SherdTag number={number}/> }
    </p>
  </div>
}

view Additions(record: ClusterRecord) {
  <div class="additions">
    <h2>"Worth trying"</h2>
    if record.suggested.is_empty() {
      <p class="muted">"No doubtful join could add to this cluster."</p>
    }
    <ul class="list">
      for it in record.suggested key it.pair {
        <li>
          <div>
            <PairLink pair={it.pair}/>
            <small>"Makes {it.pieces} sherds, {percent(it.rim)} rim"</small>
            <WithdrawnFailure prospect={it}/>
          </div>
          <a class="button small" href={report_address(it.pair)}>"Report"</a>
        </li>
      }
    </ul>
  </div>
}

view Joins(record: ClusterRecord) {
  if not record.sketch.joins.is_empty() {
    <section>
      <h2>"Joins"</h2>
      <p class="row joins">
        for trial in record.trials if trial.status is :joined key trial.pair {
          <span>
            <PairLink pair={trial.pair}/>
            if trial.question is not none { " " <QuestionBadge/> }
          </span>
        }
      </p>
    </section>
  }
}

data Member { sherd: SherdRow, vessel: VesselTag? }

Member is fields.Fields

fn members_of(record: ClusterRecord) -> List<Member> {
  tags = Map.of(record.sketch.vessels, tag => (tag.id, tag))
  holders = Map.of(record.sketch.pieces, piece => (piece.number, piece.vessel))
  record.sherds.map(sherd => Member { sherd, vessel: holders[sherd.number].map(id => tags[id]) })
}

const columns = [
  data_table.column("sherd.number", "Sherd", width: 90),
  data_table.column("sherd.rim", "Rim", width: 80),
  data_table.column("sherd.description", "Description", cell_class: "wrap"),
  data_table.column("sherd.context", "Found in"),
  data_table.column("sherd.tray", "Kept in"),
  data_table.column("vessel.name", "Vessel", cell_class: "wrap"),
]

view Members(record: ClusterRecord) {
  live rows = members_of(record)
  live has_vessel = not record.sketch.vessels.is_empty()
  live shown = columns.filter(column => @has_vessel or column.field != "vessel.name")
  live table =
    data_table.table(@rows, row => "{row.sherd.number}", @shown, default_sort: "sherd.number")

  <data_table.Table table={@table} label="The cluster's sherds">
    view cell(row, field) {
      match field {
        "sherd.number" => <SherdTag number={row.sherd.number}/>
        "sherd.rim" => if row.sherd.rim > 0 { "{percent(row.sherd.rim)}" }
        "vessel.name" => if row.vessel is some(tag) {
          <span class="vessel-name">{tag.name}</span>
        } else {
          <span class="muted">"Awaits acceptance"</span>
        }
        else => "{@table.cell_text(row, field)}"
      }
    }
  </data_table.Table>
  if @table.page_count > 1 { <data_table.Footer table={@table}/> }
}
