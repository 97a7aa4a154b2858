// The open project, and all that's worked out from it. Every change goes through `change`.
import locale
import storage
import time
import extra/undo
import widgets/toasts
import ./news { consequences }
import ./rules/cards { Card, cards_on }
import ./rules/clearance { component_reports, file_reports }
import ./rules/lookalikes { find_lookalikes }
import ./rules/project { Project, read_project }
import ./rules/ranking { ranking }
import ./rules/roster { NameId }

const project_key = "project"

pub var today: time.Date? = locale.local_date(Clock.now())

// Each step is a whole project, which may be megabytes.
var history = undo.History<Project>.new(max_steps: 50)

live slot = storage.slot(
  project_key,
  Project.example(@today),
  from_text: read_project,
  shows_notice: false,
  on.outside_change: forget_history(),
)

// Once a save has failed, the slot keeps this tab's board and ignores other tabs. Their changes are
// then found by comparing what the browser holds with what it held at the failure.
var text_at_failure: Text? = none
live other_tabs = storage.watch(project_key, on.outside_change: look_for_other_tab())

// Whether another tab has saved since this one couldn't. That lasts until a reload.
pub var is_left_behind = false

pub live is_unreadable = @slot.is_unreadable
pub live has_save_failed = @slot.has_failed
pub live can_undo = @history.can_undo()
pub live can_redo = @history.can_redo()

pub live project = @slot.value
pub live board = @project.board
pub live cards = cards_on(@board)
pub live shown_cards = Set.of(@cards.keys())
pub live conflicts = @cards.values().filter(card => card.has_conflict)
pub live lookalikes = find_lookalikes(@board, @cards.values(), @project.different_people)
pub live prospects = ranking(@board)
pub live files = file_reports(@board, @project.rewrite_limit)

pub live components =
  component_reports(@files, @project.rewrite_limit).sorted_by(it => -it.tally.total())

// The saved text, if it can't be read.
pub fn unreadable_text() -> Text? {
  if @is_unreadable { Storage.get(:local, project_key) } else { none }
}

// Each damaged text that the browser has, the oldest first. Before the slot saves over one, it
// copies it to "project.unread", or else to "project.unread.2" and so on.
pub fn damaged_texts() -> List<Text> {
  keys = Storage.keys(:local).filter(key => key.starts_with("{project_key}.unread"))
  var texts = keys.sorted_by(key => key.size).filter_map(key => Storage.get(:local, key))
  if unreadable_text() is some(text) and not texts.has(text) { texts.push(text) }
  texts
}

// The card that a name from the table is on.
pub fn card_of(id: NameId) -> Card {
  @cards.get(@board.name(id).card) else panic("everyone who has work has a card")
}

// The page may stay open for days.
task follow_the_date {
  loop {
    await sleep(1h)
    _ = read_date()
  }
}

// For a date that's about to be saved, since `today` can be an hour behind.
pub fn read_date() -> time.Date? {
  @today = locale.local_date(Clock.now())
  @today
}

// Saves a change as one step that can be undone. A `message` is shown with what the change cleared.
// Returns false if it's refused, and then the caller has to keep whatever was typed.
pub fn change(message: Str?, make_change: pure fn(edit Project)) -> ignorable Bool {
  reports_before = copy @components
  before = copy @project
  if not save_over(before, make_change) { return false }
  if before == @project { return true }
  @history.record(before)
  offer_undo.stop()
  if message is some(text) {
    offer_undo(([Text(text)] + consequences(reports_before, @components)).join(" "))
  }

  true
}

// A frozen tab can miss another's change, after which an id or a place may mean someone else's
// work. So this returns false, and only catches up, if what's saved isn't the project that was
// `shown`.
fn save_over(shown: Project, make_change: pure fn(edit Project)) -> Bool {
  if not allows_change() { return false }
  is_current = @slot.change(newest => {
    is_same = newest == shown
    if is_same { make_change(edit newest) }
    is_same
  })

  @text_at_failure = if @has_save_failed { Storage.get(:local, project_key) } else { none }
  if not is_current {
    forget_history()
    toasts.show("Another tab had changed the board, so that wasn't done. Try again.", kind: :error)
  }

  is_current
}

// A frozen tab hears nothing, so this also comes before each change and each backup.
pub fn look_for_other_tab() {
  if @has_save_failed and Storage.get(:local, project_key) != @text_at_failure {
    @is_left_behind = true
  }
}

// Returns false, and says why, if this tab is left behind. Catching up would lose its unsaved
// board.
fn allows_change() -> Bool {
  look_for_other_tab()
  if @is_left_behind {
    toasts.show(
      "Another tab has changed the saved board, so that wasn't done. Save a backup, and reload.",
      kind: :error,
    )
  }

  not @is_left_behind
}

// For a change that doesn't depend on what was shown, and so needn't be refused.
pub fn catch_up() { @slot.read_again() }

fn restore(restored: Project) {
  shown = copy @project
  _ = save_over(shown, project => project = restored)
}

// Whatever else touches the history stops this, so that its button never undoes another change.
action offer_undo(message: Text) {
  restart if running

  if await toasts.show_with_button(message, "Undo") { step_back() }
}

fn step_back() {
  var restored = copy @project
  if allows_change() and @history.undo(edit restored) { restore(restored) }
}

pub fn undo_change() {
  offer_undo.stop()
  step_back()
}

pub fn redo_change() {
  var restored = copy @project
  if allows_change() and @history.redo(edit restored) { restore(restored) }
}

// After another tab's change, Undo would erase that tab's work.
fn forget_history() {
  offer_undo.stop()
  @history.clear()
}
