// What the side sheet shows, and the note that's being typed in it.
import ./commands
import ./rules/roster { NameId }

pub type Subject = card(NameId) | file(path: Text)

pub var subject: Subject? = none
pub var unsaved_note: (NameId, Text)? = none

pub fn open(take next: Subject) {
  save_note()
  @subject = next
}

// A field that goes while it has the focus sends no event, so its note is saved here.
pub fn close() {
  save_note()
  @subject = none
}

// Saving at a pause keeps a large project quick, and makes a burst of typing one step to undo.
pub action type_note(id: NameId, note: Text) {
  restart if running

  @unsaved_note = (id, note)
  await sleep(1s)
  save_note()
}

pub fn save_note() {
  (id, note) = replace(edit @unsaved_note, none) else return
  commands.set_note(id, note)
}
