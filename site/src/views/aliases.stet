// Conflicts to settle, and cards that may be the same person.
import ../commands
import ../details
import ../rules/cards { Card }
import ../rules/lookalikes { Lookalike }
import ../state
import ../wording { counted }
import ./parts { AnswerLabel, Who }

const pairs_shown = 30

pub view Aliases() {
  if not state.conflicts.is_empty() {
    <h2>"Conflicts to settle"</h2>
    <ul class="entries conflicts">
      for card in state.conflicts { <Conflict card={card}/> }
    </ul>
  }
  <h2>"Possible aliases"</h2>
  <p class="muted">
    if state.lookalikes.is_empty() { "No more cards look alike. " }
    "A join adds up their lines, and flags answers that differ. To join any two cards, open one."
  </p>
  <ul class="entries pairs" tabindex="-1">
    for pair in state.lookalikes.first_items(pairs_shown) key (pair.kept, pair.other) {
      <Pair pair={pair}/>
    }
  </ul>
  if state.lookalikes.size > pairs_shown {
    <p class="muted">
      "{state.lookalikes.size - pairs_shown} more will follow as you decide these."
    </p>
  }
}

view Conflict(card: Card) {
  <li>
    <Who card={card}/>
    <div class="versions">
      for id in card.names {
        name = state.board.name(id)
        <p><AnswerLabel answer={name.answer}/>" as {name.text}"</p>
      }
    </div>
    <button aria-label="Settle {card.title}" on.click={details.open_card(card.id)}>"Settle"</button>
  </li>
}

view Pair(pair: Lookalike) {
  kept = state.cards.get(pair.kept) else return
  other = state.cards.get(pair.other) else return

  <li>
    <Side card={kept}/>
    <Side card={other}/>
    <span class="badge">{pair.clue.label}</span>
    <div class="row">
      <button aria-label="Join {other.title} to {kept.title}" on.click={commands.join(kept, other)}>
        "Join"
      </button>
      <button
        class="ghost"
        aria-label="Keep apart: {other.title} and {kept.title}"
        on.click={commands.keep_apart(kept, other)}
      >
        "Keep apart"
      </button>
    </div>
  </li>
}

view Side(card: Card) {
  <div class="half">
    <Who card={card}/>
    <small><AnswerLabel answer={card.answer}/>" · {counted(card.lines, "line")}"</small>
  </div>
}
