// The register of sherds.
import browser
import fields
import icons { Icon }
import unicode
import extra/data_table { DataTable, Query }
import ../../share/sherd { SherdNumber, percent }
import ../../share/spelling
import ../../share/vessel { VesselId, VesselTag }
import ../../src/account
import ../../src/sherds { Listed, SherdRow }
import ./layout { Shell }
import ./parts { SherdTag, VesselLink }
import ./register_file

// `spellings` and `vessel_words` are only there to be searched.
data Row {
  sherd: SherdRow,
  spellings: Text,
  cluster: SherdNumber?,
  is_flagged: Bool,
  vessel: VesselTag?,
  vessel_words: Text,
}

Row is fields.Fields

fn row_for(listed: Listed, sought: VesselId?) -> Row {
  Listed { sherd, cluster, is_flagged, vessel: tag } = listed
  vessel_words: Text = if tag is some(it) and (sought is none or sought == it.id) {
    it.name
  } else {
    ""
  }

  Row {
    sherd,
    spellings: spelling.of_number(sherd.number),
    cluster,
    is_flagged,
    vessel: tag,
    vessel_words,
  }
}

// The table looks for each word by itself, so "Jar A" would match every jar. When the search is
// one vessel's whole name, the other vessels' names aren't searched.
fn vessel_named(search: Str, register: [Listed]) -> VesselId? {
  wanted = unicode.name_key(search)
  register.first_where(
    it => it.vessel is some(tag) and unicode.name_key(tag.name) == wanted
  )?.vessel?.id
}

const columns = [
  data_table.column("sherd.number", "Sherd", width: 100, also_shows: ["spellings", "vessel_words"]),
  data_table.column("sherd.rim", "Rim", width: 90, searchable: false),
  data_table.column("sherd.description", "Description", cell_class: "wrap"),
  data_table.column("sherd.context", "Found in", filter: true),
  data_table.column("sherd.tray", "Kept in", filter: true),
  data_table.column("cluster", "Cluster", width: 170, searchable: false),
  data_table.column("vessel.name", "Vessel", cell_class: "wrap", searchable: false),
]

view SherdsScreen(
  edit search: Text = "",
  edit filter: Text = "",
  edit sort: Text = "",
  edit page: Int = 1,
  edit page_size: Int = 25,
) at "/sherds" in Shell {
  live register = await Server.sherds.list()
  live sought = vessel_named(@search, @register)
  live rows = @register.map(listed => row_for(listed, @sought))
  live me = await Server.account.me()
  live query = Query {
    search: @search,
    filter: @filter,
    sort: @sort,
    page: @page,
    page_size: @page_size,
  }

  live table = data_table.table(
    @rows,
    row => "{row.sherd.number}",
    columns,
    @query,
    default_sort: "sherd.number",
    on.query: (@search, @filter, @sort, @page, @page_size) = value.parts(),
  )

  <title>"Sherds"</title>
  <header>
    <hgroup>
      <h1>"Sherds"</h1><p>"Every registered fragment, and the cluster that it's in."</p>
    </hgroup>
    <button
      class="ghost"
      on.click={Files.download(File([register_file.as_csv(@register)], "sherds.csv"))}
    >
      <Icon name={icons.download}/>"Download"
    </button>
    if @me.may.has(:register) {
      <a class="button primary" href="/register"><Icon name={icons.tag}/>"Register sherds"</a>
    }
  </header>
  <DataTable table={@table} label="Sherds" empty="No sherds have been registered yet.">
    view cell(row, field) {
      match field {
        "sherd.number" => <SherdTag number={row.sherd.number}/>
        "sherd.rim" => if row.sherd.rim > 0 { "{percent(row.sherd.rim)}" }
        "cluster" => <ClusterCell row={row}/>
        "vessel.name" => if row.vessel is some(tag) { <VesselLink tag={tag}/> }
        else => "{@table.cell_text(row, field)}"
      }
    }
  </DataTable>
}

view ClusterCell(row: Row) {
  if row.cluster is some(number) {
    if row.is_flagged { <span class="badge danger">"Flagged"</span> " " }
    <a href="/clusters/{number}">"Cluster {number}"</a>
  } else {
    <span class="muted">"Loose"</span>
  }
}
