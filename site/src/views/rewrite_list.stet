// The lines to rewrite, with a box to tick for each contribution.
import fields
import icons { Icon }
import extra/data_table { DataTable, FilterOption, column }
import ../downloads { download_table }
import ../rules/board { Contribution, Place }
import ../rules/rewrites { Reason, lines_to_rewrite, rewrite_reasons }
import ../state
import ../wording { counted }
import ./parts { FileLink, RewrittenBox }

data Row {
  file: Size,
  position: Size,
  is_done: Bool,
  path: Text,
  component: Text,
  author: Text,
  lines: Int,
  reason: Reason,
  held_by: Text,
}

Row is fields.Fields

table heading(reason: Reason) -> Str {
  :refused     => "Forced by refusals"
  :unreachable => "Unless someone is found"
  :optional    => "Cheaper than asking"
}

fn row_for(place: Place, reason: Reason) -> Row {
  (file, work) = (state.board.files[place.file], state.board.at(place))
  Row {
    file: place.file,
    position: place.row,
    is_done: work.is_rewritten,
    path: file.path,
    component: file.component,
    author: state.card_of(work.author).title,
    lines: work.lines,
    reason,
    held_by: holdouts(work, reason).join(", "),
  }
}

fn holdouts(work: Contribution, reason: Reason) -> List<Text> {
  state.board.cards_needed(work).filter_map(id => {
    card = state.card_of(id)
    is_the_cause = match reason {
      :refused => card.answer == :refused
      :unreachable => card.answer == :unreachable
      :optional => card.answer != :agreed
    }

    if is_the_cause { some(card.title) } else { none }
  })
}

fn download(rows: [Row]) {
  headings: List<Text> = [
    "File", "Component", "Author", "Lines", "Reason", "Held up by", "Rewritten",
  ]
  download_table("rewrites.csv", headings, rows.map(row => cells_of(row)))
}

fn cells_of(row: Row) -> List<Text> {
  done = if row.is_done { "yes" } else { "no" }
  [row.path, row.component, row.author, "{row.lines}", row.reason.label, row.held_by, done]
}

pub view RewriteList() {
  live reasons = rewrite_reasons(state.board, state.files)
  live rows =
    state.board.places().filter_map(place => row_for(place, try @reasons[place.file][place.row]))
  live columns = [
    column("is_done", "Done", width: 80, searchable: false),
    column("path", "File", cell_class: "card-top"),
    column("component", "Component", filter: true),
    column("author", "Written by"),
    column("lines", "Lines", searchable: false),
    column("reason", "Reason", options: Reason.all.map(it => FilterOption {
      value: it.name,
      label: it.label,
    })),
    column("held_by", "Held up by"),
  ]
  live table = data_table.table(
    @rows,
    row => "{row.file}.{row.position}",
    @columns,
    default_sort: "reason,-lines",
  )

  <dl class="stats">
    for reason in Reason.all {
      left = lines_to_rewrite(state.board, @reasons, reason)
      <div>
        <dt class="dot is-{reason.name}">{heading(reason)}</dt><dd>{counted(left, "line")}</dd>
      </div>
    }
    done = @rows.sum(row => if row.is_done { row.lines } else { 0 })
    <div><dt class="dot is-rewritten">"Already rewritten"</dt><dd>{counted(done, "line")}</dd></div>
  </dl>
  <DataTable table={@table} label="Lines to rewrite" empty="Nothing has to be rewritten so far.">
    view buttons() {
      <button disabled={@rows.is_empty()} on.click={download(@table.matching_rows())}>
        <Icon name={icons.download}/>"Download CSV"
      </button>
    }
    view cell(row, field) {
      match field {
        "is_done" => <RewrittenBox place={Place { file: row.file, row: row.position }}/>
        "path" => <FileLink path={row.path}/>
        "lines" => if row.is_done {
          <del>{row.lines.with_commas()}</del>
        } else {
          {row.lines.with_commas()}
        }
        "reason" => <span class="dot is-{row.reason.name}">{row.reason.label}</span>
        else => "{@table.cell_text(row, field)}"
      }
    }
  </DataTable>
}
