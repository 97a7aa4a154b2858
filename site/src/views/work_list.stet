// The contributions of one card or one file, with their employers and rewrites to edit.
import unicode
import widgets/combobox { Option }
import ../commands
import ../rules/board { Place }
import ../rules/cards { Card }
import ../state
import ../wording { counted }
import ./parts { AnswerLabel, CardLink, FileLink, RewrittenBox }

const rows_at_a_time = 25

pub view WorkList(places: List<Place>, shows_paths: Bool = false) {
  var limit = rows_at_a_time

  live largest_first = places.sorted_by(place => -Int(state.board.at(place).lines))

  <ul class="work">
    for place in @largest_first.first_items(@limit) key (place.file, place.row) {
      <WorkRow place={place} shows_path={shows_paths}/>
    }
  </ul>
  if places.size > @limit {
    <button class="ghost small" on.click={@limit += rows_at_a_time}>
      "Show more ({places.size - @limit} left)"
    </button>
  }
}

view WorkRow(place: Place, shows_path: Bool) {
  var is_editing = false

  work = state.board.at(place)

  <li>
    <div class="what">
      if shows_path { <FileLink path={state.board.files[place.file].path}/> }
      <span class="lines">{counted(work.lines, "line")}</span>
      <button class="link end" aria-expanded={@is_editing} on.click={@is_editing = not @is_editing}>
        "Employers"
      </button>
      <label><RewrittenBox place={place}/>"Rewritten"</label>
    </div>
    <div class="needs">
      for id in state.board.cards_needed(work) {
        card = state.card_of(id)
        <span class="need"><CardLink card={card}/>" "<AnswerLabel answer={card.answer}/></span>
      }
    </div>
    if @is_editing { <EmployerPicker place={place}/> }
  </li>
}

fn option_for(id: Size) -> Option {
  text = state.board.name(id).text
  Option { value: text, label: text }
}

// A name with a comma is typed in quotes, or the picker takes it for two.
fn typed_option(search: Str) -> List<Option> {
  name: Text = unicode.trim(search.replace("\"", ""))
  if name.is_empty() { [] } else { [Option { value: name, label: name }] }
}

view EmployerPicker(place: Place) {
  var search = ""

  live known = state.cards.values()
    .filter(card => card.kind == :employer and card.matches(@search, state.board))

  // Enter picks the first option, so that's what was typed, and not a longer name that contains it.
  live typed = typed_option(@search)
  live options =
    @typed + @known.map(card => option_for(card.id)).filter(option => not @typed.has(option))

  <combobox.MultiSelect
    aria-label="Employers who must consent"
    placeholder="Add an employer"
    allows_custom={true}
    autofocus
    chosen={state.board.at(place).employers.map(id => option_for(id))}
    options={@options}
    on.search={@search = value}
    on.change={commands.set_employers(place, value.map(option => option.value))}
  />
}

// Most people who wrote for an employer did so in many files.
pub view EmployerForAll(card: Card) {
  var typed = ""

  live employer: Text = unicode.trim(@typed)

  fn submit() {
    if @employer.is_empty() { return }
    if commands.add_employer(card, @employer) { @typed = "" }
  }

  <form class="one-line" on.submit={submit()}>
    <input
      aria-label="Employer for all of this work"
      placeholder="An employer who must also consent"
      value={edit @typed}
    />
    <button disabled={@employer.is_empty()}>"Add to all"</button>
  </form>
}
