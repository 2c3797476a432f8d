// Every pair that has been tried, to search and filter.
import fields
import extra/data_table { DataTable, Query }
import widgets/relative_time { RelativeTime }
import ../../share/fit { Pair, Status }
import ../../share/spelling
import ../../src/roles { Role }
import ../../src/trials { Question, Trial }
import ./layout { Shell }
import ./parts { PairLink, QuestionNote, StatusBadge }

// `spellings` is only there to be searched.
data Row {
  pair: Pair,
  spellings: Text,
  status: Status,
  who: Text,
  role: Role,
  at: Moment,
  note: Text,
  question: Question?,
}

Row is fields.Fields

fn row_for(trial: Trial) -> Row {
  Trial { pair, status, who, role, at, note, question, .. } = trial
  Row { pair, spellings: spelling.of_pair(pair), status, who, role, at, note, question }
}

const columns = [
  data_table.column("pair.low", "Pair", width: 130, also_shows: ["spellings"]),
  data_table.column(
    "status",
    "Status",
    options: Status.all.map(it => data_table.FilterOption { value: it.name, label: it.label }),
    width: 140,
    cell_class: "card-top",
  ),
  data_table.column("note", "Note", sortable: false, cell_class: "wrap", also_shows: [
    "question.who", "question.note",
  ]),
  data_table.column("who", "By", filter: true, width: 200),
  data_table.column("role", "Role", width: 130),
  data_table.column("at", "When", width: 150, searchable: false),
]

view TrialsScreen(
  edit search: Text = "",
  edit filter: Text = "",
  edit sort: Text = "",
  edit page: Int = 1,
  edit page_size: Int = 25,
) at "/trials" in Shell {
  live tried = await Server.trials.list()
  live query = Query {
    search: @search,
    filter: @filter,
    sort: @sort,
    page: @page,
    page_size: @page_size,
  }

  // This isn't a filter on the status, since a ruling can make a failed trial's pair joined.
  live is_only_failed = @query.filter_value("only") == "failed"
  live rows = @tried.filter(trial => trial.has_failed or not @is_only_failed).map(row_for)
  live table = data_table.table(
    @rows,
    row => row.pair.title(),
    columns,
    @query,
    default_sort: "-at",
    own_filters: ["only"],
    on.query: (@search, @filter, @sort, @page, @page_size) = value.parts(),
  )

  <title>"Trials"</title>
  <header>
    <hgroup>
      <h1>"Trials"</h1>
      <p>"Failed trials stay here for good, so that fragile edges aren't tested twice."</p>
    </hgroup>
    <a class="button" href="/trials?filter=only:failed">"Only failed trials"</a>
  </header>
  if @is_only_failed {
    <p class="alert">
      "Showing only the pairs that are failed or have a standing “Doesn't join”, whatever has been ruled."
    </p>
  }
  <DataTable table={@table} label="Trials" empty="Nobody has reported a trial fit yet.">
    view cell(row, field) {
      match field {
        "pair.low" => <PairLink pair={row.pair}/>
        "status" => <StatusBadge status={row.status}/>
        "note" => {
          "{row.note}"
          if row.question is some(question) { <QuestionNote question={question}/> }
        }
        "at" => <RelativeTime at={row.at} is_past={true}/>
        else => "{@table.cell_text(row, field)}"
      }
    }
  </DataTable>
}
