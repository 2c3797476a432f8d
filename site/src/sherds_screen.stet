// The register of sherds.
import browser
import fields
import icons { Icon }
import extra/data_table { DataTable, Query }
import ../../share/sherd { SherdNumber, percent }
import ../../share/spelling
import ../../src/account
import ../../src/sherds { Listed, SherdRow }
import ./layout { Shell }
import ./parts { SherdTag }
import ./register_file

// `spellings` is only there to be searched.
data Row { sherd: SherdRow, spellings: Text, cluster: SherdNumber?, is_flagged: Bool }

Row is fields.Fields

fn row_for(listed: Listed) -> Row {
  Listed { sherd, cluster, is_flagged } = listed
  Row { sherd, spellings: spelling.of_number(sherd.number), cluster, is_flagged }
}

const columns = [
  data_table.column("sherd.number", "Sherd", width: 100, also_shows: ["spellings"]),
  data_table.column("sherd.rim", "Rim", width: 90, searchable: false),
  data_table.column("sherd.description", "Description", cell_class: "wrap"),
  data_table.column("sherd.context", "Found in", filter: true),
  data_table.column("sherd.tray", "Kept in", filter: true),
  data_table.column("cluster", "Cluster", width: 170, searchable: false),
]

view SherdsScreen(
  edit search: Text = "",
  edit filter: Text = "",
  edit sort: Text = "",
  edit page: Int = 1,
  edit page_size: Int = 25,
) at "/sherds" in Shell {
  live register = await Server.sherds.list()
  live rows = @register.map(row_for)
  live me = await Server.account.me()
  live query = Query {
    search: @search,
    filter: @filter,
    sort: @sort,
    page: @page,
    page_size: @page_size,
  }

  live table = data_table.table(
    @rows,
    row => "{row.sherd.number}",
    columns,
    @query,
    default_sort: "sherd.number",
    on.query: (@search, @filter, @sort, @page, @page_size) = value.parts(),
  )

  <title>"Sherds"</title>
  <header>
    <hgroup>
      <h1>"Sherds"</h1><p>"Every registered fragment, and the cluster that it's in."</p>
    </hgroup>
    <button
      class="ghost"
      on.click={Files.download(File([register_file.as_csv(@register)], "sherds.csv"))}
    >
      <Icon name={icons.download}/>"Download"
    </button>
    if @me.may.has(:register) {
      <a class="button primary" href="/register"><Icon name={icons.tag}/>"Register sherds"</a>
    }
  </header>
  <DataTable table={@table} label="Sherds" empty="No sherds have been registered yet.">
    view cell(row, field) {
      match field {
        "sherd.number" => <SherdTag number={row.sherd.number}/>
        "sherd.rim" => if row.sherd.rim > 0 { "{percent(row.sherd.rim)}" }
        "cluster" => <ClusterCell row={row}/>
        else => "{@table.cell_text(row, field)}"
      }
    }
  </DataTable>
}

view ClusterCell(row: Row) {
  if row.cluster is some(number) {
    if row.is_flagged { <span class="badge danger">"Flagged"</span> " " }
    <a href="/clusters/{number}">"Cluster {number}"</a>
  } else {
    <span class="muted">"Loose"</span>
  }
}
