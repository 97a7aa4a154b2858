// Changing the project, and undoing or redoing that. saving.stet says when any of those is refused.
import extra/undo
import widgets/toasts
import ./news { consequences }
import ./rules/project { Project }
import ./saving
import ./state

// Each step is a whole project, which may be megabytes.
var steps = undo.History<Project>.new(max_steps: 50)

pub live can_undo = @steps.can_undo()
pub live can_redo = @steps.can_redo()

// Saves a change as one step that can be undone. A `message` is shown with what the change cleared.
// Returns false if it's refused, and then the caller has to keep whatever was typed.
pub fn change(message: Str?, make_change: pure fn(edit Project)) -> ignorable Bool {
  reports_before = copy state.components
  before = copy state.project
  is_accepted = saving.save(project => {
    make_change(edit project)
    true
  })

  if not is_accepted { return false }
  if before == state.project { return true }
  @steps.record(before)
  offer_undo.stop()
  if message is some(text) {
    offer_undo(([Text(text)] + consequences(reports_before, state.components)).join(" "))
  }

  true
}

// Whatever else touches the history stops this, so that its button never undoes another change.
action offer_undo(message: Text) {
  restart if running

  if await toasts.show_with_button(message, "Undo") { step_back() }
}

fn step_back() { saving.save(project => @steps.undo(edit project)) }

pub fn undo_change() {
  offer_undo.stop()
  step_back()
}

pub fn redo_change() { saving.save(project => @steps.redo(edit project)) }

// After another tab's change, Undo would erase that tab's work.
pub fn forget() {
  offer_undo.stop()
  @steps.clear()
}
