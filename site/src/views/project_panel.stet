// The project's title and its backups.
import icons { Icon }
import uploads
import widgets/menus
import ../backups
import ../commands
import ../damaged
import ../state

pub view ProjectPanel() {
  <menus.Popover class="ghost" popup_class="project-panel" popup_label="Title and backups">
    view label() { <Icon name={icons.folder}/>"Project" }
    <div class="stack">
      <TitleForm key={state.project.title}/>
      <p class="muted">
        "This board is kept only in this browser. Save a backup to keep it safe or pass it on."
      </p>
      <div class="row">
        <button on.click={backups.save()}>"Save a backup"</button>
        <uploads.FileButton
          accept=".json"
          multiple={false}
          on.files={for file in value { backups.open(file) }}
        >
          "Open a backup"
        </uploads.FileButton>
        <button class="link" on.click={backups.open_example()}>"Open the example"</button>
      </div>
      <DamagedBoards/>
    </div>
  </menus.Popover>
}

view TitleForm() {
  var title = state.project.title

  <form class="one-line" on.submit={commands.rename(@title.trim())}>
    <input aria-label="Title" value={edit @title}/>
    <button disabled={@title.is_blank() or @title == state.project.title}>"Rename"</button>
  </form>
}

// This reads the browser's storage each time that the panel opens.
view DamagedBoards() {
  var texts = damaged.kept_texts()

  if @texts.is_empty() { return }
  <p class="muted">"This browser still has the text of a board that couldn't be read."</p>
  <div class="row damaged">
    for at, text in @texts key at {
      <button on.click={backups.save_damaged(text)}>
        if @texts.size == 1 {
          "Download the damaged board"
        } else {
          "Download damaged board {at + 1}"
        }
      </button>
    }
  </div>
}
