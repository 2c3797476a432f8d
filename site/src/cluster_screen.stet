// One cluster: its drawing, its rim, and what to try or leave alone.
import extra/data_table
import ../../share/sherd { SherdNumber, percent, whole_rim }
import ../../src/clusters { Vessel }
import ../../src/sherds { SherdRow }
import ./cluster_drawing { ClusterDrawing }
import ./layout { Shell }
import ./parts { PairLink, QuestionBadge, SherdTag, TrialGroup, WithdrawnFailure }
import ./rim_gauge { RimGauge }

// The address can name any of the cluster's sherds, so a link outlasts joins and splits.
view ClusterScreen(sherd: SherdNumber) at "/clusters/{sherd}" in Shell {
  live vessel = await Server.clusters.vessel(sherd)
  live sketch = @vessel.sketch
  live questioned = @vessel.trials.filter(trial => trial.question is not none)

  <title>"Cluster {@sketch.number}"</title>
  <header>
    <hgroup>
      <h1>"Cluster {@sketch.number}"</h1>
      <p>
        "{@sketch.pieces.size.with_noun("sherd", "sherds")}, {@sketch.joins.size.with_noun("join", "joins")}"
      </p>
    </hgroup>
  </header>
  if @sketch.is_flagged { <Flag vessel={@vessel}/> }
  <div class="columns">
    <div class="wide"><ClusterDrawing vessel={@vessel}/></div>
    <div class="stack side">
      <RimTotal vessel={@vessel}/>
      <TrialGroup status={:joined} trials={@questioned} title="Joined, but in question"/>
      if not @sketch.is_flagged { <Additions vessel={@vessel}/> }
      <TrialGroup status={:disputed} trials={@vessel.trials}/>
      <TrialGroup status={:failed} trials={@vessel.trials}/>
    </div>
  </div>
  <Joins vessel={@vessel}/>
  <section><h2>"Sherds"</h2><Members rows={@vessel.sherds}/></section>
}

view Flag(vessel: Vessel) {
  <div class="flag" role="alert">
    <h2>"This can't be one vessel"</h2>
    <p>
      "Its rim adds up to {percent(vessel.sketch.rim)}, so a join or a rim measurement is wrong. Nothing is suggested for it until that's put right."
    </p>
    if not vessel.suspects.is_empty() {
      <p>"Undoing just one join would be enough. Look first at:"</p>
      <ul>
        for suspect in vessel.suspects key suspect.pair {
          <li>
            <PairLink pair={suspect.pair}/>
            ", which would leave {percent(suspect.low_side_rim)} and {percent(suspect.high_side_rim)}"
          </li>
        }
      </ul>
    }
  </div>
}

view RimTotal(vessel: Vessel) {
  live rim = vessel.sketch.rim
  live shares = vessel.sketch.pieces.filter(piece => piece.rim > 0)

  <div class="rim-total">
    <RimGauge pieces={vessel.sketch.pieces} rim={@rim}/>
    <div>
      <h2>
        if @rim > whole_rim {
          "{percent(@rim - whole_rim)} too much rim"
        } else if @rim == whole_rim {
          "The rim is complete"
        } else if @rim == 0 {
          "No rim found yet"
        } else {
          "{percent(whole_rim - @rim)} of the rim is missing"
        }
      </h2>
      <p class="muted">
        for i, piece in @shares key piece.number {
          if i > 0 { ", " }
          <span class="share">"{percent(piece.rim)} from {piece.number}"</span>
        }
      </p>
    </div>
  </div>
}

view Additions(vessel: Vessel) {
  <div class="additions">
    <h2>"Worth trying"</h2>
    if vessel.suggested.is_empty() {
      <p class="muted">"No doubtful join could add to this cluster."</p>
    }
    <ul class="list">
      for it in vessel.suggested key it.pair {
        <li>
          <div>
            <PairLink pair={it.pair}/>
            <small>"Makes {it.pieces} sherds, {percent(it.rim)} rim"</small>
            <WithdrawnFailure doubt={it}/>
          </div>
          <a class="button small" href="/report?first={it.pair.low}&second={it.pair.high}">
            "Report"
          </a>
        </li>
      }
    </ul>
  </div>
}

view Joins(vessel: Vessel) {
  if not vessel.sketch.joins.is_empty() {
    <section>
      <h2>"Joins"</h2>
      <p class="row joins">
        for trial in vessel.trials if trial.status is :joined key trial.pair {
          <span>
            <PairLink pair={trial.pair}/>
            if trial.question is not none { " " <QuestionBadge/> }
          </span>
        }
      </p>
    </section>
  }
}

const columns = [
  data_table.column("number", "Sherd", width: 90),
  data_table.column("rim", "Rim", width: 80),
  data_table.column("description", "Description", cell_class: "wrap"),
  data_table.column("context", "Found in"),
  data_table.column("tray", "Kept in"),
]

view Members(rows: List<SherdRow>) {
  live table = data_table.table(rows, row => "{row.number}", columns, default_sort: "number")

  <data_table.Table table={@table} label="The cluster's sherds">
    view cell(row, field) {
      match field {
        "number" => <SherdTag number={row.number}/>
        "rim" => if row.rim > 0 { "{percent(row.rim)}" }
        else => "{@table.cell_text(row, field)}"
      }
    }
  </data_table.Table>
  if @table.page_count > 1 { <data_table.Footer table={@table}/> }
}
