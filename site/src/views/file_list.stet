// Every file with its status, and whose consent it still needs.
import fields
import icons { Icon }
import extra/data_table { DataTable, FilterOption, column }
import ../commands
import ../downloads { download_table }
import ../navigation
import ../rules/clearance { Status }
import ../rules/ranking { missing_consents }
import ../state
import ./parts { FileLink, StatusLabel }

data Row { path: Text, component: Text, status: Status, lines: Int, open: Int, needs: Text }
Row is fields.Fields

fn download(rows: [Row]) {
  headings: List<Text> = ["File", "Component", "Status", "Lines", "Lines to go", "Still needs"]
  download_table("files.csv", headings, rows.map(row => cells_of(row)))
}

fn cells_of(row: Row) -> List<Text> {
  [row.path, row.component, row.status.label, "{row.lines}", "{row.open}", row.needs]
}

pub view FileList() {
  live standings = state.board.roster.standings()
  live rows = List.filled_by(state.files.size, at => {
    report = state.files[at]
    missing = missing_consents(state.board, state.board.files[at], @standings)
    Row {
      path: report.path,
      component: report.component,
      status: report.status,
      lines: report.tally.total(),
      open: report.tally.open(),
      needs: missing.keys().map(id => state.card_of(id).title).join(", "),
    }
  })

  live statuses = Status.all.map(it => FilterOption { value: it.name, label: it.label })
  live columns = [
    column("path", "File", cell_class: "card-top"),
    column("component", "Component", filter: true),
    column("status", "Status", options: @statuses),
    column("lines", "Lines", searchable: false),
    column("open", "Lines to go", searchable: false),
    column("needs", "Still needs", cell_class: "wrap"),
  ]
  live table = data_table.table(
    @rows,
    row => row.path,
    @columns,
    navigation.file_query,
    default_sort: "path",
    on.query: navigation.show_files(value),
  )

  <RewriteLimit/>
  <DataTable table={@table} label="Files">
    view buttons() {
      <button on.click={download(@table.matching_rows())}>
        <Icon name={icons.download}/>"Download CSV"
      </button>
    }
    view cell(row, field) {
      match field {
        "path" => <FileLink path={row.path}/>
        "status" => <StatusLabel status={row.status}/>
        "lines" => "{row.lines.with_commas()}"
        "open" => "{row.open.with_commas()}"
        else => "{@table.cell_text(row, field)}"
      }
    }
  </DataTable>
}

view RewriteLimit() {
  <p class="muted">
    "A file or a component is cheaper to rewrite than to chase when it has at most "
    <input
      class="limit"
      aria-label="Most lines that are cheaper to rewrite"
      inputmode="numeric"
      value={state.project.rewrite_limit}
      on.change={commands.set_rewrite_limit(value)}
    />
    " lines to go. Above that, a refusal or someone unreachable blocks it."
  </p>
}
