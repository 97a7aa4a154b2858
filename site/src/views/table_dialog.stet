// Where staff paste the table of who wrote what, and see what it would do first.
import extra/code_view
import widgets/dialog
import ../commands
import ../rules/board { Board }
import ../rules/losses { Loss, losses }
import ../rules/project { Destination }
import ../rules/work_table { WorkTable, read_table }
import ../rules/splitting { Problem }
import ../state
import ../wording { counted }
import ./paste_field { ChooseFile, PasteField, file_reader }

const blame_script: Str = embed "blame.sh"
const problems_shown = 5
const losses_shown = 5
const sample_rows = """
  file,author,lines,employer
  storage/btree.c,Ann Lee <ann@example.com>,1200
  storage/btree.c,Bo Chen,340,Acme
  """

var is_open = false

// The text outlasts the dialog, so that closing it by mistake loses nothing.
var text = ""
live reader = file_reader(on.read: @text = value)

pub fn open() { @is_open = true }

pub view TableDialog() {
  if @is_open {
    <dialog.Dialog aria-label="Who wrote what" class="paste" on.close={@is_open = false}>
      <TableForm/>
    </dialog.Dialog>
  }
}

view TableForm() {
  var chosen = Destination.add

  live found = read_table(@text)
  live is_usable = @found.problems.is_empty() and not @found.rows.is_empty()
  live destination = if state.project.is_example { Destination.fresh } else { @chosen }

  fn submit() {
    if not @is_usable { return }
    if commands.load_rows(@found.rows, @destination) { (@text, @is_open) = ("", false) }
  }

  <form on.submit={submit()}>
    <h2>"Who wrote what"</h2>
    <p class="muted">
      "Paste from a spreadsheet, or drop a CSV file. Each row has a file, an author and a number of "
      "lines, and may add an employer and a component. A file's folder is its component otherwise."
    </p>
    <PasteField
      class="drop"
      label="Table"
      sample={sample_rows}
      problems={@found.problems.first_items(problems_shown)}
      reader={@reader}
      text={edit @text}
    />
    <details>
      <summary>"Make the table from a git repository, in bash"</summary>
      <code_view.Code text={blame_script} language="sh" line_numbers={false}/>
    </details>
    if not state.project.is_example {
      <label>
        "What to do with it"
        <select value={edit @chosen}>
          for choice in Destination.all { <option value={choice.name}>{choice.label}</option> }
        </select>
      </label>
    }
    if @is_usable { <Preview found={@found} destination={@destination}/> }
    if not @found.problems.is_empty() { <Problems problems={@found.problems}/> }
    <footer>
      <ChooseFile class="choose" reader={@reader}/>
      <button type="button" on.click={@is_open = false}>"Cancel"</button>
      <button class="primary" disabled={not @is_usable}>"Use this table"</button>
    </footer>
  </form>
}

fn size_of(board: Board) -> Text {
  "{counted(board.lines_by_author().sum(), "line")} in {counted(board.files.size, "file")}"
}

view Preview(found: WorkTable, destination: Destination) {
  live next = state.project.with_table(found.rows, destination).board
  live lost: List<Loss> = if destination == :fresh { [] } else { losses(state.board, @next) }
  live outcome = if destination == :fresh {
    "A new board of {size_of(@next)} will take this one's place."
  } else {
    "The board will go from {size_of(state.board)} to {size_of(@next)}."
  }

  <p class="alert success" role="status">"Read {counted(found.rows.size, "row")}. {@outcome}"</p>
  if not @lost.is_empty() { <Losses lost={@lost}/> }
  if not found.unused_headings.is_empty() {
    <p class="alert warning">
      "Not used: {found.unused_headings.join(", ")}. A column of employers has to be headed “employer”."
    </p>
  }
}

view Losses(lost: List<Loss>) {
  <div class="alert warning losses" role="status">
    <div>
      <strong>
        "This would drop {counted(lost.sum(loss => loss.lines), "line")} still needing consent. "
        "Check that no row is missing, and that no file has moved."
      </strong>
      <ul class="problems">
        for loss in lost.first_items(losses_shown) key (loss.path, loss.card) {
          author = state.board.name(loss.card).title()
          <li>"{counted(loss.lines, "line")} by {author} in {loss.path}"</li>
        }
        if lost.size > losses_shown { <li>"And {lost.size - losses_shown} more."</li> }
      </ul>
    </div>
  </div>
}

view Problems(problems: List<Problem>) {
  <div class="alert danger" role="alert">
    <div>
      <strong>"Mend these first, since leaving out a row could clear its file by mistake."</strong>
      <ul class="problems">
        for at, problem in problems.first_items(problems_shown) key at {
          <li>"Line {problem.line}: {problem.message}"</li>
        }
        if problems.size > problems_shown { <li>"And {problems.size - problems_shown} more."</li> }
      </ul>
    </div>
  </div>
}
