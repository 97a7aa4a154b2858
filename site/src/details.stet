// What the side sheet shows, and the note that's being typed in it.
import widgets/toasts
import ./commands
import ./rules/roster { Kind, Name, NameId }
import ./saving
import ./state

// Nothing here is kept by its id, which another tab's new board could give to someone else.
pub type Subject = card(name: Text, kind: Kind) | file(path: Text)

// `about` is the name as it was when typing began.
pub data UnsavedNote { about: Name, text: Text }

pub var subject: Subject? = none
pub var unsaved_note: UnsavedNote? = none

pub fn open(take next: Subject) {
  save_note()
  @subject = next
}

pub fn open_card(id: NameId) {
  open(:card(state.board.name(id).first_text(), state.board.name(id).kind))
}

// A field that goes while it has the focus sends no event, so its note is saved here.
pub fn close() {
  save_note()
  @subject = none
}

// Saving at a pause keeps a large project quick, and makes a burst of typing one step to undo.
pub action type_note(id: NameId, text: Text) {
  restart if running

  @unsaved_note = UnsavedNote { about: @unsaved_note?.about else state.board.name(id), text }
  await sleep(1s)
  save_note()
}

task save_before_leaving {
  loop {
    await Window.wait_for(["pagehide", "visibilitychange"])
    save_note()
  }
}

pub fn save_note() {
  UnsavedNote { about, text } = replace(edit @unsaved_note, none) else return
  saving.catch_up()
  id = state.board.roster.find(about.first_text(), about.kind) else {
    message = "{about.text} is no longer on the board, so this note wasn't saved: {text}"
    return toasts.show(message, kind: :error, duration: 0s)
  }

  // Another tab may have written a note meanwhile.
  saved = copy state.board.name(id).note
  note = if saved == about.note or saved.is_empty() { text } else { "{saved}\n{text}" }
  if not commands.set_note(id, note) {
    toasts.show("This note on {about.text} wasn't saved: {text}", kind: :error, duration: 0s)
  }
}
