// The things that staff can do to a project.
import extra/sortable
import ./rules/answer { Answer }
import ./rules/cards { arranged }
import ./rules/roster { NameId }
import ./state

// A move within a column records nothing, so tidying the board can't settle a conflict.
pub fn move_card(move: sortable.Move<NameId>) {
  var order = arranged(state.cards.values(), state.project.card_order).map(card => card.id)
  move.apply(edit order, id => id)
  today = state.today
  state.change(project => {
    project.card_order = order
    if move.to.list != move.from.list {
      project.board.record(move.id, Answer.all[move.to.list], today)
    }
  })
}
