// The things that staff can do to a project. One that returns a Bool says whether it was done.
import time
import unicode
import extra/sortable
import widgets/toasts
import ./calendar
import ./history
import ./rules/answer { Answer }
import ./rules/cards { Card, arranged }
import ./rules/employers { employer_meant }
import ./rules/roster { NameId }
import ./state
import ./rules/project { Destination }
import ./wording { counted }
import ./rules/board { Place }
import ./rules/work_table { Row }
import ./rules/replies { review, with_replies }
import ./rules/reply_table { Reply }

fn announcement(card: NameId, answer: Answer) -> Text {
  "Moved {state.board.name(card).title()} to {answer.label}."
}

pub fn record(card: NameId, answer: Answer) {
  today = calendar.read_date()
  history.change(announcement(card, answer), project => project.board.record(card, answer, today))
}

// A move within a column records nothing, so tidying the board can't settle a conflict.
pub fn move_card(move: sortable.Move<NameId>) {
  var order = arranged(state.cards.values(), state.project.card_order).map(card => card.id)
  move.apply(edit order, id => id)
  if move.to.list == move.from.list {
    return history.change(none, project => project.card_order = order)
  }

  (answer, today) = (Answer.all[move.to.list], calendar.read_date())
  history.change(announcement(move.id, answer), project => {
    project.card_order = order
    project.board.record(move.id, answer, today)
  })
}

pub fn mark_asked(cards: Set<NameId>) {
  today = calendar.read_date()
  history.change(
    "Marked {counted(cards.size, "card")} as Asked today.",
    project => project.board.mark_asked(cards, today),
  )
}

pub fn load_rows(rows: [Row], destination: Destination) -> Bool {
  history.change("Loaded {counted(rows.size, "row")}.", project => {
    project = project.with_table(rows, destination)
  })
}

// `today` is the day that the preview went by.
pub fn record_replies(replies: [Reply], today: time.Date) -> Bool {
  shown = copy state.shown_cards
  moved = review(state.board.roster, replies, shown, today).answers.size
  history.change("Recorded replies for {counted(moved, "card")}.", project => {
    project.board = with_replies(project.board, replies, shown, today)
  })
}

pub fn set_note(id: NameId, note: Str) -> Bool {
  history.change(none, project => project.board.set_note(id, note))
}

pub fn correct(id: NameId, typed: Str) -> Bool {
  history.change("Corrected {state.board.name(id).text} to {unicode.trim(typed)}.", project => {
    _ = project.board.correct(id, typed)
  })
}

pub fn forget(id: NameId, text: Str) {
  advice = "Answers and work that came in under it stay, so check them."
  history.change("Forgot {text} for {state.board.name(id).title()}. {advice}", project => {
    _ = project.board.forget(id, text)
  })
}

pub fn join(kept: Card, other: Card) {
  has_conflict = kept.has_conflict or other.has_conflict or kept.answer != other.answer
  warning = if has_conflict { " Their answers conflict." } else { "" }
  cards = if other.title == kept.title {
    "two cards for {kept.title}"
  } else {
    "{other.title} to {kept.title}"
  }

  history.change(
    "Joined {cards}.{warning}{employer_warning(kept.names + other.names)}",
    project => { _ = project.board.join(kept.id, other.id) },
  )
}

// A join doesn't pass an employer on, since work under another address may be private.
fn employer_warning(names: [NameId]) -> Text {
  uneven = state.board.roster.uneven_employers(names).keys()
  if uneven.is_empty() { return "" }
  employers = uneven.map(id => state.board.name(id).title()).join(" and ")
  " Only some of these names need {employers}. “Add to all” would cover the rest."
}

pub fn separate(card: Card, alias: NameId) {
  var message: Text = "Separated {state.board.name(alias).title()} from {card.title}."
  var is_taken_back = false
  for id in card.names {
    name = state.board.name(id)
    if name.overwritten_refusal is not none {
      message.add(" {name.text} is Refused again, since a shared answer had overwritten that.")
    } else if name.has_shared_agreement() {
      is_taken_back = true
    }
  }

  if is_taken_back {
    message.add(" The yes that they shared has to be recorded again.")
  }

  history.change(message, project => { _ = project.board.separate(alias) })
}

pub fn set_rewritten(place: Place, is_rewritten: Bool) {
  lines = counted(state.board.at(place).lines, "line")
  mark = if is_rewritten { "rewritten" } else { "not rewritten" }
  history.change(
    "Marked {lines} as {mark}.",
    project => project.board.set_rewritten(place, is_rewritten),
  )
}

// Says so if it can't be told which employer is meant.
fn whole_text_of(typed: Str) -> Text? {
  text = employer_meant(typed, state.board.roster, state.shown_cards)
  if text is none {
    advice = "Give the whole text, with its address, or join their cards if they're the same."
    toasts.show("Several employers are called {typed}, so nothing changed. {advice}", kind: :error)
  }

  text
}

pub fn set_employers(place: Place, typed: [Text]) {
  var employers = List<Text>()
  for text in typed { employers.push(whole_text_of(text) else return) }
  path = state.board.files[place.file].path
  history.change(
    "Changed the employers for {path}.",
    project => project.board.set_employers(place, employers),
  )
}

pub fn add_employer(card: Card, typed: Str) -> Bool {
  employer = whole_text_of(typed) else return false
  known = state.board.roster.find(employer, :employer).map(id => state.board.name(id).title())
  history.change(
    "All work by {card.title} now needs {known else employer} too, and so will later work.",
    project => { project.board.add_employer(card.id, employer) },
  )
}

pub fn stop_employer(id: NameId, employer: NameId) {
  (stopped, author) = (state.board.name(employer).title(), state.board.name(id).title())
  history.change(
    "Stopped {stopped} for later work by {author}. Existing work is unchanged.",
    project => project.board.stop_employer(id, employer),
  )
}

pub fn set_rewrite_limit(lines: u32) {
  history.change(none, project => project.rewrite_limit = lines)
}

pub fn set_batch_size(cards: u32) { history.change(none, project => project.batch_size = cards) }

pub fn set_overdue_days(days: u32) { history.change(none, project => project.overdue_days = days) }

pub fn keep_apart(first: Card, second: Card) {
  history.change("Kept {second.title} apart from {first.title}.", project => {
    project.different_people.push((first.id, second.id))
  })
}

pub fn rename(title: Str) { history.change(none, project => project.title = title) }
