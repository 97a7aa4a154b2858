// The project's title, and the buttons that act on all of it.
import icons { Icon }
import ../backups
import ../damaged
import ../history
import ../saving
import ../state
import ./table_dialog
import ./project_panel { ProjectPanel }
import ./replies_dialog

pub view Masthead() {
  <header class="masthead">
    <hgroup>
      <p>
        <Icon name={icons.scale}/>
        "Contributor Consent Board"
        if state.project.is_example { <span class="badge">"A made-up example"</span> }
      </p>
      <h1>{state.project.title}</h1>
    </hgroup>
    <div class="row">
      <button
        class="ghost icon"
        aria-label="Undo the last change"
        data-tip="Undo"
        disabled={not history.can_undo}
        on.click={history.undo_change()}
      >
        <Icon name={icons.undo_2}/>
      </button>
      <button
        class="ghost icon"
        aria-label="Redo"
        data-tip="Redo"
        disabled={not history.can_redo}
        on.click={history.redo_change()}
      >
        <Icon name={icons.redo_2}/>
      </button>
      <ProjectPanel/>
      <div class="row">
        <button on.click={replies_dialog.open()}><Icon name={icons.reply}/>"Paste replies"</button>
        <button class="primary" on.click={table_dialog.open()}>
          <Icon name={icons.clipboard_paste}/>"Paste a table"
        </button>
      </div>
    </div>
  </header>
  if saving.is_unreadable { <Unreadable/> }
  if saving.is_left_behind {
    <p class="alert danger" role="alert">
      "This browser couldn't save this board, and another tab has since changed the saved one. What "
      "you see here lacks that change, and so will a backup. Save one under Project if you need it, "
      "and then reload."
    </p>
  } else if saving.has_failed {
    <p class="alert danger" role="alert">
      "This browser couldn't save the board. Save a backup, under Project, before you leave."
    </p>
  }
}

view Unreadable() {
  var text = damaged.unreadable_text()

  <p class="alert danger unreadable" role="alert">
    "The saved board couldn't be read, so this is the example."
    if @text is some(text) {
      <button class="small" on.click={backups.save_damaged(text)}>
        "Download the damaged board"
      </button>
    }
  </p>
}
