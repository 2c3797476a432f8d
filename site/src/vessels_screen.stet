// The catalog of vessels.
import browser
import icons { Icon }
import extra/data_table
import ../../share/sherd { percent }
import ../../share/vessel { VesselTag }
import ../../src/vessels
import ./catalog_file { Line }
import ./layout { Shell }
import ./parts { VesselLink }

const columns = [
  data_table.column("name", "Vessel", sortable: false, cell_class: "wrap"),
  data_table.column("sherds", "Sherds", sortable: false, cell_class: "wrap"),
  data_table.column("rim", "Rim", sortable: false, width: 90),
  data_table.column("places", "Found in", sortable: false, cell_class: "wrap"),
  data_table.column("awaiting_count", "Awaiting acceptance", sortable: false, width: 190),
]

view VesselsScreen() at "/vessels" in Shell {
  live catalog = await Server.vessels.list()
  live lines = @catalog.standing.map(row => Line(row))
  live table = data_table.table(@lines, line => "{line.id}", columns)

  <title>"Vessels"</title>
  <header>
    <hgroup>
      <h1>"Vessels"</h1><p>"The clusters that a lead has accepted, in order of name."</p>
    </hgroup>
    <button
      class="ghost"
      on.click={Files.download(File([catalog_file.as_csv(@lines)], "vessels.csv"))}
    >
      <Icon name={icons.download}/>"Download"
    </button>
  </header>
  <data_table.Table
    table={@table}
    label="Vessels"
    empty="No vessel stands yet. A lead accepts one on its cluster's screen."
  >
    view cell(line, field) {
      match field {
        "name" => <VesselLink tag={VesselTag { id: line.id, name: line.name }}/>
        "rim" => "{percent(line.rim)}"
        else => "{@table.cell_text(line, field)}"
      }
    }
  </data_table.Table>
  if @table.page_count > 1 { <data_table.Footer table={@table}/> }
  if not @catalog.reopened.is_empty() {
    <section class="reopened">
      <hgroup>
        <h2>"Reopened"</h2><p>"These have no sherds until they're accepted again."</p>
      </hgroup>
      <ul class="list">
        for tag in @catalog.reopened { <li><div><VesselLink tag={tag}/></div></li> }
      </ul>
    </section>
  }
}
