// Every pair that has been tried, to search and filter.
import fields
import extra/data_table { DataTable, Query }
import widgets/relative_time { RelativeTime }
import ../../share/fit { Pair, Status }
import ../../share/spelling
import ../../src/roles { Role }
import ../../src/trials { Trial }
import ./layout { Shell }
import ./parts { PairLink, StatusBadge }

// `spellings` is only there to be searched.
data Row {
  pair: Pair,
  spellings: Text,
  status: Status,
  who: Text,
  role: Role,
  at: Moment,
  note: Text,
}

Row is fields.Fields

fn row_for(trial: Trial) -> Row {
  Trial { pair, status, who, role, at, note } = trial
  Row { pair, spellings: spelling.of_pair(pair), status, who, role, at, note }
}

const columns = [
  data_table.column("pair.low", "Pair", width: 130, also_shows: ["spellings"]),
  data_table.column(
    "status",
    "Status",
    options: Status.all.map(it => data_table.FilterOption { value: it.name, label: it.label }),
    width: 140,
    cell_class: "card-top",
  ),
  data_table.column("note", "Note", sortable: false, cell_class: "wrap"),
  data_table.column("who", "By", filter: true, width: 200),
  data_table.column("role", "Role", width: 130),
  data_table.column("at", "When", width: 150, searchable: false),
]

view TrialsScreen(
  edit search: Text = "",
  edit filter: Text = "",
  edit sort: Text = "",
  edit page: Int = 1,
  edit page_size: Int = 25,
) at "/trials" in Shell {
  live tried = await Server.trials.list()
  live rows = @tried.map(row_for)
  live query = Query {
    search: @search,
    filter: @filter,
    sort: @sort,
    page: @page,
    page_size: @page_size,
  }

  live table = data_table.table(
    @rows,
    row => row.pair.title(),
    columns,
    @query,
    default_sort: "-at",
    on.query: (@search, @filter, @sort, @page, @page_size) = value.parts(),
  )

  <title>"Trials"</title>
  <header>
    <hgroup>
      <h1>"Trials"</h1>
      <p>"Failed trials stay here for good, so that fragile edges aren't tested twice."</p>
    </hgroup>
    <a class="button" href="/trials?filter=status:failed">"Only failed trials"</a>
  </header>
  <DataTable table={@table} label="Trials" empty="Nobody has reported a trial fit yet.">
    view cell(row, field) {
      match field {
        "pair.low" => <PairLink pair={row.pair}/>
        "status" => <StatusBadge status={row.status}/>
        "at" => <RelativeTime at={row.at} is_past={true}/>
        else => "{@table.cell_text(row, field)}"
      }
    }
  </DataTable>
}
