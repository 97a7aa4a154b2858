// Keeps the project in the browser. Every change, undo and redo goes through `save`, which refuses
// one that could erase another tab's work.
import storage
import widgets/toasts
import ./calendar
import ./history
import ./rules/project { Project, read_project }

pub const project_key = "project"

// While saves succeed, the slot hears other tabs, and takes their board.
live slot = storage.slot(
  project_key,
  Project.example(calendar.today),
  from_text: read_project,
  shows_notice: false,
  on.outside_change: history.forget(),
)

// Once a save has failed, the slot keeps this tab's board and ignores other tabs. Their changes are
// then found by comparing what the browser holds with what it held at the failure.
var text_at_failure: Text? = none
live other_tabs = storage.watch(project_key, on.outside_change: check_if_left_behind())

// Whether another tab has saved since this one couldn't. That lasts until a reload.
pub var is_left_behind = false

pub live project = @slot.value
pub live is_unreadable = @slot.is_unreadable
pub live has_failed = @slot.has_failed

// `make_change` edits a copy of the project that's shown, and returns whether there's anything to
// save. This returns false, and tells staff why, in just the two cases below.
pub fn save(make_change: fn(edit Project) -> Bool) -> ignorable Bool {
  // This tab couldn't save, and another has since. Catching up would lose the unsaved board. This
  // comes before `make_change`, so that an undo that's refused keeps its step.
  check_if_left_behind()
  if @is_left_behind {
    return refuse(
      "Another tab has changed the saved board, so that wasn't done. Save a backup, and reload."
    )
  }

  shown = copy @project
  var next = copy shown
  if not make_change(edit next) { return true }
  is_current = @slot.change(newest => {
    is_same = newest == shown
    if is_same { newest = copy next }
    is_same
  })

  @text_at_failure = if @has_failed { stored_text() } else { none }

  // This tab was frozen and missed another's change, so an id or a place may now mean someone
  // else's work. The slot has only caught up.
  if not is_current {
    history.forget()
    return refuse("Another tab had changed the board, so that wasn't done. Try again.")
  }

  true
}

fn refuse(reason: Str) -> Bool {
  toasts.show(reason, kind: :error)
  false
}

// A frozen tab hears nothing, so this is also called before each change and each backup.
pub fn check_if_left_behind() {
  if @has_failed and stored_text() != @text_at_failure { @is_left_behind = true }
}

// For a change that doesn't depend on what was shown, and so needn't be refused.
pub fn catch_up() { @slot.read_again() }

pub fn stored_text() -> Text? { Storage.get(:local, project_key) }
