// The rows of a paste of replies that have to be handled by hand.
import fields
import icons { Icon }
import extra/data_table { column }
import ../downloads { download_table }
import ../rules/replies { SetAside }
import ../wording { counted }
import ./parts { PlainTable }

data Row { line: Int, who: Text, answer: Text, date: Text, reason: Text }
Row is fields.Fields

data Kept { key id: Int, rows: List<SetAside> }

// What each recorded paste set aside, the latest first, until staff close it.
var kept: List<Kept> = []
var pastes = 0

// The same export is pasted again and again, so a list takes the place of one that's just like it.
pub fn keep(rows: [SetAside]) {
  if rows.is_empty() { return }
  @kept.retain(earlier => earlier.rows != rows)
  @pastes += 1
  @kept.insert(0, Kept { id: @pastes, rows })
}

fn row_for(row: SetAside) -> Row {
  Row {
    line: row.reply.line,
    who: row.reply.who,
    answer: row.reply.answer_cell,
    date: row.reply.date_cell,
    reason: row.reason.label,
  }
}

fn download(rows: [Row]) {
  headings: List<Text> = ["Line", "Who", "Answer", "Date", "Reason"]
  cells = rows.map(row => List<Text>() + ["{row.line}", row.who, row.answer, row.date, row.reason])
  download_table("set-aside.csv", headings, cells)
}

pub view KeptLists() {
  for list in @kept {
    <div class="card kept">
      <SetAsideList set_aside={list.rows}>
        if list.id != @pastes { <span class="badge">"From an earlier paste"</span> }
        <button class="small" on.click={@kept.retain(other => other.id != list.id)}>
          "Close this list"
        </button>
      </SetAsideList>
    </div>
  }
}

pub view SetAsideList(set_aside: List<SetAside>, children: view()) {
  live rows = set_aside.map(row => row_for(row))
  live columns = [
    column("who", "Who", sortable: false, cell_class: "wrap"),
    column("line", "Line", sortable: false, width: 56),
    column("answer", "Answer", sortable: false, cell_class: "wrap"),
    column("date", "Date", sortable: false, cell_class: "wrap"),
    column("reason", "Reason", sortable: false, cell_class: "wrap"),
  ]
  live table = data_table.table(@rows, row => "{row.line}", @columns)

  <section class="set-aside">
    <div class="row">
      <h3>"{counted(@rows.size, "row")} set aside, to handle by hand"</h3>
      <button class="small end" on.click={download(@rows)}>
        <Icon name={icons.download}/>"Download these rows"
      </button>
      children()
    </div>
    <PlainTable table={@table} label="Rows set aside"/>
  </section>
}
