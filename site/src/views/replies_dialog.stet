// Where staff paste the replies from their form, and see what they would do first.
import fields
import time
import extra/data_table { column }
import widgets/dialog
import ../calendar
import ../commands
import ../news { consequences }
import ../rules/clearance { component_reports, file_reports }
import ../rules/replies { Review, review, with_replies }
import ../rules/reply_table { Reply, read_replies }
import ../rules/roster { NameId }
import ../state
import ../wording { counted }
import ./parts { PlainTable }
import ./paste_field { ChooseFile, PasteField, file_reader }
import ./set_aside { SetAsideList, keep }

const sample_rows = """
  who,answer,date
  ann@example.com,yes,2027-01-05
  Acme,no,2027-01-07
  """

data Move { card: NameId, name: Text, from: Text, to: Text, day: Text }
Move is fields.Fields

var is_open = false

// The text outlasts the dialog, so that closing it by mistake loses nothing.
var text = ""
live reader = file_reader(on.read: @text = value)

// Just after midnight, a reply from today mustn't be taken for one from the future.
pub fn open() {
  _ = calendar.read_date()
  @is_open = true
}

pub view RepliesDialog() {
  if @is_open and calendar.today is some(today) {
    <dialog.Dialog aria-label="Replies to record" class="replies" on.close={@is_open = false}>
      <RepliesForm today={today}/>
    </dialog.Dialog>
  }
}

view RepliesForm(today: time.Date) {
  live found = read_replies(@text)
  live reviewed = review(state.board.roster, @found.replies, state.shown_cards, today)

  fn submit() {
    rows = copy @reviewed.set_aside
    if not commands.record_replies(@found.replies, today) { return }
    keep(rows)
    (@text, @is_open) = ("", false)
  }

  <div class="contents">
    <h2>"Replies"</h2>
    <p class="muted">
      "Paste your form's whole export, or drop a CSV file. Each row has who, an answer of yes or no, "
      "and a date. Columns in another order have to be headed “who”, “answer” and “date”."
    </p>
    <PasteField
      class="drop"
      label="Replies"
      sample={sample_rows}
      problems={if @found.problem is some(problem) { [problem] } else { [] }}
      reader={@reader}
      text={edit @text}
    />
    if @found.problem is some(problem) {
      <p class="alert danger" role="alert">
        "Line {problem.line}: {problem.message} No reply can be recorded until that's mended."
      </p>
    }
    if not @found.unused_headings.is_empty() {
      <p class="alert warning">
        "Not used: {@found.unused_headings.join(", ")}. Check that no yes has a condition there."
      </p>
    }
    if not @found.replies.is_empty() {
      <Preview replies={@found.replies} reviewed={@reviewed} today={today}/>
    }
    <footer class="row">
      <ChooseFile reader={@reader}/>
      <button class="end" on.click={@is_open = false}>"Cancel"</button>
      <button class="primary" disabled={@found.replies.is_empty()} on.click={submit()}>
        "Record these replies"
      </button>
    </footer>
  </div>
}

view Preview(replies: List<Reply>, reviewed: Review, today: time.Date) {
  live next = with_replies(state.board, replies, state.shown_cards, today)
  live limit = state.project.rewrite_limit
  live news = consequences(state.components, component_reports(file_reports(@next, @limit), @limit))

  <p class="alert outcome" class.success={reviewed.set_aside.is_empty()} role="status">
    "{counted(reviewed.answers.size, "card")} would move. "
    if @news.is_empty() { "Nothing is cleared or reopened. " } else { "{@news.join(" ")} " }
    "{counted(reviewed.already_recorded, "row")} already recorded, "
    "and {reviewed.set_aside.size.with_commas()} set aside."
  </p>
  if reviewed.answers.size > 0 { <Moves reviewed={reviewed}/> }
  if not reviewed.set_aside.is_empty() { <SetAsideList set_aside={reviewed.set_aside}/> }
}

view Moves(reviewed: Review) {
  live rows = reviewed.answers.map((id, given) => {
    card = state.card_of(id)
    Move {
      card: id,
      name: state.board.name(id).text,
      from: card.answer.label,
      to: given.answer.label,
      day: "{given.day}",
    }
  })

  live columns = [
    column("name", "Card", sortable: false, cell_class: "wrap"),
    column("from", "From", sortable: false),
    column("to", "To", sortable: false),
    column("day", "Since", sortable: false),
  ]
  live table = data_table.table(@rows, row => "{row.card}", @columns)

  <div class="moves"><PlainTable table={@table} label="Cards that would move"/></div>
}
