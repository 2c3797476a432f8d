// The doubtful joins that are worth trying, and those that aren't.
import icons { Icon }
import extra/data_table
import ../../share/fit { Hold }
import ../../share/sherd { percent }
import ../../src/suggestions { ShownProspect }
import ./best_join { BestJoin }
import ./layout { Shell }
import ./parts { PairLink, WithdrawnFailure, report_address }

view NextScreen() at "/next" in Shell {
  live next = await Server.suggestions.next()

  <title>"Try next"</title>
  <header>
    <hgroup>
      <h1>"Try next"</h1><p>"Doubtful joins, by how many sherds each would unite."</p>
    </hgroup>
  </header>
  if @next.best is some(best) {
    <BestJoin best={best}/>
    <section class="suggested">
      <h2>"Worth trying"</h2>
      <ProspectTable rows={@next.suggested} label="Worth trying"/>
    </section>
  } else {
    <div class="empty">
      <Icon name={icons.lightbulb}/>
      <p>"There's nothing to suggest. When two sherds look as if they might join, report that."</p>
    </div>
  }
  if not @next.held_back.is_empty() {
    <section class="held-back">
      <hgroup><h2>"Held back"</h2><p>"Trying these would wear the edges for nothing."</p></hgroup>
      <ProspectTable rows={@next.held_back} label="Held back"/>
    </section>
  }
}

table reason(hold: Hold) -> Str {
  :flagged_cluster  => "a flagged cluster gets no additions"
  :too_much_rim     => "that would be more than a whole rim"
  :already_together => "they're already in one cluster"
  :two_vessels      => "that would bring two vessels together"
}

const columns = [
  data_table.column("pair.low", "Pair", sortable: false, width: 130),
  data_table.column("pieces", "Sherds in all", sortable: false, width: 140),
  data_table.column("rim", "Rim in all", sortable: false, width: 140),
  data_table.column("hold", "What to do", sortable: false, cell_class: "wrap"),
]

// The server's order is the ranking, so the columns can't be sorted.
view ProspectTable(rows: List<ShownProspect>, label: Str) {
  live table = data_table.table(rows, row => row.pair.title(), columns)

  <data_table.Table table={@table} label={label}>
    view cell(row, field) {
      match field {
        "pair.low" => <PairLink pair={row.pair}/>
        "rim" => "{percent(row.rim)}"
        "hold" => <WhatToDo row={row}/>
        else => "{@table.cell_text(row, field)}"
      }
    }
  </data_table.Table>
  if @table.page_count > 1 { <data_table.Footer table={@table} label={label}/> }
}

view WhatToDo(row: ShownProspect) {
  if row.hold is some(hold) {
    "Leave it: {reason(hold)}"
  } else {
    <a href={report_address(row.pair)}>"Try it and report"</a>
    <WithdrawnFailure prospect={row}/>
  }
}
