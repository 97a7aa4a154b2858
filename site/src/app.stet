// A board that tracks contributors' answers to a license change.
import widgets/dialog
import widgets/shortcuts
import widgets/toasts
import widgets/tooltips
import ./commands
import ./history
import ./rules/board { Board }
import ./rules/example { example_board }
import ./rules/replies { with_replies }
import ./rules/roster { Roster }
import ./saving
import ./views/sections { Sections }
import ./views/masthead { Masthead }
import ./views/overview { Overview }
import ./views/side_sheet { SideSheet }
import ./views/table_dialog { TableDialog }
import ./views/replies_dialog { RepliesDialog }
import ./views/set_aside { KeptLists }

// Only the commands that are there for it record an answer, mark a rewrite, stop an employer or
// change a name's texts.
claim never uses Board.record except [commands.record, commands.move_card, example_board]
claim never uses Roster.record except [Board.record]
claim never uses Board.record_each except [with_replies]
claim never uses Roster.record_each except [Board.record_each]
claim never uses Board.mark_asked except [commands.mark_asked]
claim never uses Roster.mark_asked except [Board.mark_asked]
claim never uses Board.set_rewritten except [commands.set_rewritten, example_board]
claim never uses Board.stop_employer except [commands.stop_employer]
claim never uses Roster.stop_standing_employer except [Board.stop_employer]
claim never uses Board.correct except [commands.correct]
claim never uses Roster.correct except [Board.correct]
claim never uses Board.forget except [commands.forget]
claim never uses Roster.forget except [Board.forget]

// An employer who's typed in reaches the board only by the commands that work out who's meant.
claim never uses Board.add_employer except [commands.add_employer]
claim never uses Board.set_employers except [commands.set_employers]

// A change is saved only by way of the history, so that it can be undone.
claim never uses saving.save except [history.change, history.step_back, history.redo_change]

type Shortcut = undo | redo

const keys: List<shortcuts.Command<Shortcut>> = [
  shortcuts.Command { id: Shortcut.undo, label: "Undo", keys: "mod+z" },
  shortcuts.Command { id: Shortcut.redo, label: "Redo", keys: "mod+shift+z" },
]

view Page() {
  var listener = shortcuts.Listener()

  fn hear(key: KeyEvent) {
    match @listener.press(key, keys) else return {
      :undo => history.undo_change()
      :redo => history.redo_change()
    }
  }

  <main class="page" on.keydown={hear(event)}>
    <Masthead/>
    <KeptLists/>
    <Overview/>
    <Sections/>
    <TableDialog/>
    <RepliesDialog/>
    <SideSheet/>
    <dialog.ConfirmDialog/>
    <toasts.ToastList/>
    <tooltips.Tooltips/>
  </main>
}
