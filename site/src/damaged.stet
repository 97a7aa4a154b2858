// Finds the texts of saved boards that can't be read, so that staff can download them.
import ./saving { project_key }

// The saved text, if it can't be read.
pub fn unreadable_text() -> Text? {
  if saving.is_unreadable { saving.stored_text() } else { none }
}

// Each damaged text that the browser has, the oldest first. Before the slot saves over one, it
// copies it to "project.unread", or else to "project.unread.2" and so on.
pub fn kept_texts() -> List<Text> {
  keys = Storage.keys(:local).filter(key => key.starts_with("{project_key}.unread"))
  var texts = keys.sorted_by(key => key.size).filter_map(key => Storage.get(:local, key))
  if unreadable_text() is some(text) and not texts.has(text) { texts.push(text) }
  texts
}
