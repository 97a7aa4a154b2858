// Saving the whole project to a file, and putting another in its place.
import browser
import json
import widgets/dialog
import widgets/toasts
import ./calendar
import ./history
import ./rules/project { Project, read_project }
import ./saving
import ./state

pub fn save() {
  saving.check_if_left_behind()
  Files.download(File([json.encode(state.project)], "consent-board.json"))
}

pub fn save_damaged(text: Str) { Files.download(File([text], "damaged-consent-board.json")) }

pub action open(file: File) {
  skip if running

  text = await Files.read_text(file)
  if read_project(text else "") is some(project) {
    await replace_with(project)
  } else {
    toasts.show("That file isn't a backup of a board. Nothing has changed.", kind: :error)
  }
}

pub action open_example() {
  skip if running

  await replace_with(Project.example(calendar.today))
}

fn replace_with(next: Project) {
  is_wanted = state.project.is_example
    or await dialog.confirm(
      "Replace this board?",
      detail: "Its table and answers will go. To keep them, save a backup first.",
      accept: "Replace",
      is_destructive: true,
    )

  if is_wanted {
    history.change("Opened “{next.title}”.", project => project = next)
  }
}
