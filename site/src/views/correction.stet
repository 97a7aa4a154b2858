// Where staff correct the text of one name.
import ../commands
import ../rules/roster { NameId, Objection }
import ../state

pub view CorrectionForm(id: NameId, on.close) {
  var typed: Text = state.board.name(id).text
  var refusal: Text? = none

  fn submit() {
    @refusal = state.board.roster.objection_to(id, @typed).map(it => explanation(it, id, @typed))
    if @refusal is none and commands.correct(id, @typed) { on.close() }
  }

  // Escape leaves the form, and not the whole sheet.
  <form class="correction" on.submit={submit()} on.keydown.escape.prevent={on.close()}>
    <input
      aria-label="Name and address"
      aria-invalid={@refusal is not none}
      autocapitalize="off"
      autocomplete="off"
      spellcheck="false"
      autofocus
      value={edit @typed}
      on.input={@refusal = none}
    />
    if @refusal is some(message) { <p class="alert danger" role="alert">{message}</p> }
    <small class="muted">"An address goes in angle brackets: Ann Lee <ann@example.com>"</small>
    <div class="row">
      <button class="small primary">"Save"</button>
      <button class="small" type="button" on.click={on.close()}>"Cancel"</button>
    </div>
  </form>
}

fn explanation(objection: Objection, id: NameId, typed: Str) -> Text {
  :taken(other) = objection else return "A name can't be blank."
  holder = state.board.name(other)
  advice = if holder.card == state.board.name(id).card {
    "That name is on this card already. If this one's address is out of date, just remove it."
  } else if state.shown_cards.has(holder.card) {
    "If they're the same, join their cards."
  } else {
    "That name is no longer in the table. If they're the same, add a row for it, and join them."
  }

  way_out = if holder.can_forget(typed) {
    " If it's theirs by mistake, forget it on their sheet."
  } else {
    ""
  }

  "Rows under that text already belong to {holder.text}. {advice}{way_out}"
}
