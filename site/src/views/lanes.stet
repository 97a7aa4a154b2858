// The board itself: a lane of cards for each answer. Staff know a lane as a column.
import extra/sortable
import widgets/toasts
import ../calendar
import ../commands
import ../details
import ../navigation
import ../rules/answer { Answer }
import ../rules/cards { Card, arranged }
import ../rules/project { Project }
import ../rules/roster { NameId }
import ../state
import ../wording { counted, how_long_ago }
import ./parts { Portrait }

// A sortable list draws all of its rows, so a long column is shown a part at a time.
const cards_at_a_time = 30

table hint(answer: Answer) -> Str {
  :unasked     => "Everyone has been asked."
  :asked       => "Drag a card here once you've written."
  :agreed      => "Only a clear yes belongs here."
  :refused     => "Nobody has refused."
  :unreachable => "For those you can't find."
}

pub view Lanes() {
  var search = ""
  var limit = cards_at_a_time

  // What was showing when a card was picked up. On another board, its id may be someone else's.
  var picked_from: Project? = none

  live found = arranged(state.cards.values(), state.project.card_order)
    .filter(card => { card.matches(@search, state.board) })

  live lists = Answer.all.map(answer => @found.filter(card => card.answer == answer))
  live shown = @lists.map(list => list.first_items(@limit).list())
  live board = sortable.board(@shown, card => card.id, card => card.title, on.move: put_down(value))

  live is_moving = @board.is_pressed or @board.holding is not none

  // A move can also end with no drop, as it does if its card has gone.
  task follow_move {
    restart on @is_moving

    if @is_moving { @picked_from = state.project } else { _ = end_move() }
  }

  // Returns false, and says so, if the board isn't the one that the card was picked up from.
  fn end_move() -> Bool {
    was = replace(edit @picked_from, none) else return false
    if was == state.project { return true }
    message = "The board changed while that card was being moved, so nothing was recorded."
    toasts.show(message, kind: :error)
    false
  }

  fn put_down(move: sortable.Move<NameId>) {
    if not end_move() { return }

    // The last place that's shown comes before the cards that are hidden.
    before = if move.before is none { @lists[move.to.list].get(@limit)?.id } else { move.before }
    commands.move_card(sortable.Move { ..move, before })
    @limit = max(@limit, move.to.index + 1)
  }

  <div class="row toolbar">
    <input type="search" aria-label="Find a card" placeholder="Find a card" value={edit @search}/>
    <p class="muted">"Drag a card to record an answer, or click its name for more."</p>
  </div>

  // A card that's removed from under the pointer never hears it leave.
  <div class="lanes" on.pointerleave={navigation.point_to(none)}>
    for at, answer in Answer.all key answer {
      cards = @lists[at]
      <section class="lane is-{answer.name}">
        <header>
          <h2>{answer.label} " " <span class="count">{cards.size.with_commas()}</span></h2>
        </header>
        if cards.is_empty() {
          <p class="hint">
            if @search.is_blank() { {hint(answer)} } else { "No matches." }
          </p>
        }
        <sortable.Column board={@board} index={at} label={answer.label} class="cards">
          view row(card) { <CardFace card={card}/> }
        </sortable.Column>
        if cards.size > @limit {
          <button class="ghost small" on.click={@limit += cards_at_a_time}>
            "Show more ({cards.size - @limit} left)"
          </button>
        }
      </section>
    }
  </div>
}

view CardFace(card: Card) {
  <div
    class="face"
    on.pointerenter={if not event.touch { navigation.point_to(card.id) }}
    on.pointerleave={navigation.point_to(none)}
  >
    <Portrait card={card}/>
    <div class="who">
      <button class="plain title" on.click={details.open_card(card.id)}>{card.title}</button>
      <small class="share">
        "{counted(card.lines, "line")} · {counted(card.file_count(), "file")}"
      </small>
    </div>
    <div class="flags">
      if card.has_conflict { <span class="badge danger">"Answers conflict"</span> }
      if state.prospects.first()?.card == card.id {
        <span class="badge primary">"Unlocks the most"</span>
      }
      if card.kind == :employer { <span class="badge">"Employer"</span> }
      if card.names.size > 1 { <span class="badge">"{card.names.size} names"</span> }
      for id in card.missing_employers {
        <span class="badge warning">"Needs {state.board.name(id).title()}"</span>
      }
      if card.answer == :asked and card.since is some(day) and calendar.today is some(today) {
        <span class="badge">"Asked {how_long_ago(day, today)}"</span>
      }
    </div>
  </div>
}
