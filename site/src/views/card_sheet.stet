// All about one person or employer.
import icons { Icon }
import widgets/combobox
import ../commands
import ../details
import ../rules/answer { Answer }
import ../rules/cards { Card }
import ../rules/ranking { Prospect }
import ../rules/roster { NameId }
import ../state
import ../wording { files_and_components }
import ./correction { CorrectionForm }
import ./parts { AnswerLabel }
import ./work_list { EmployerForAll, WorkList }

const options_shown = 50

pub view CardSheet(card: Card) {
  <section>
    <h3>"Answer"</h3>
    if card.has_conflict {
      <p class="alert danger" role="alert">
        "These names have different answers, so none of them counts as agreed. Choose the one that stands."
      </p>
    }
    <AnswerButtons card={card}/>
    if state.prospects.first_where(prospect => prospect.card == card.id) is some(prospect) {
      <p class="muted outlook">{outlook(prospect)}</p>
    }
  </section>
  <Names card={card}/>
  <label>
    <strong>"Note"</strong>
    <textarea
      placeholder="Who wrote to them, and where their reply is kept"
      value={details.unsaved_note?.text else state.board.name(card.id).note}
      on.input={details.type_note(card.id, value)}
      on.blur={details.save_note()}
    ></textarea>
  </label>
  if not card.work.is_empty() {
    <section>
      <h3>"Work"</h3>
      <WorkList places={card.work} shows_paths={true}/>
      if card.kind == :person { <EmployerForAll card={card}/> }
    </section>
  }
}

fn outlook(prospect: Prospect) -> Text {
  if prospect.files == 0 {
    return "Their yes is needed, but wouldn't clear a file by itself."
  }

  "Their yes would clear {files_and_components(prospect.files, prospect.components)}."
}

view AnswerButtons(card: Card) {
  <div class="answers" role="group" aria-label="Answer">
    for answer in Answer.all {
      <button
        class="small dot is-{answer.name}"
        aria-pressed={answer == card.answer and not card.has_conflict}
        on.click={commands.record(card.id, answer)}
      >
        {answer.label}
      </button>
    }
  </div>
}

view Names(card: Card) {
  var search = ""

  live others = state.cards.values().filter(other => {
    other.id != card.id and other.kind == card.kind and other.matches(@search, state.board)
  })

  fn join(other: Card) {
    commands.join(card, other)
    @search = ""
  }

  <section>
    <h3>"Names"</h3>
    <ul class="list names" tabindex="-1">
      // Another tab's new board can give an id to someone else, who mustn't get this one's draft.
      for id in card.names key (id, state.board.name(id).first_text()) {
        <NameRow card={card} id={id}/>
      }
    </ul>
    <combobox.Combobox
      aria-label="Join an alias"
      placeholder="Join an alias: type a name or an address"
      text={@search}
      options={@others.first_items(options_shown)}
      on.input={@search = value}
      on.pick={join(value)}
    >
      view row(other) { "{state.board.name(other.id).text} · {other.answer.label}" }
    </combobox.Combobox>
  </section>
}

view NameRow(card: Card, id: NameId) {
  var is_correcting = false

  name = state.board.name(id)

  <li>
    <div>
      <span class="spelling">{name.text}</span>
      <small><AnswerLabel answer={name.answer} since={name.since}/></small>
      for text in Set.of(name.earlier_texts).keys() {
        if text != name.text { <EarlierText id={id} text={text}/> }
      }
      if id != card.id and not name.note.is_empty() { <small>{name.note}</small> }
      for employer in name.standing_employers {
        <StandingEmployer id={id} employer={employer}/>
      }
    </div>
    <span class="row">
      <button
        class="small ghost"
        aria-label="Correct {name.text}"
        aria-expanded={@is_correcting}
        on.click={@is_correcting = not @is_correcting}
      >
        <Icon name={icons.pencil}/>"Correct"
      </button>
      if id != card.id {
        <button
          class="small ghost"
          aria-label="Separate {name.text}"
          on.click={commands.separate(card, id)}
        >
          "Separate"
        </button>
      }
    </span>
    if @is_correcting {
      <CorrectionForm id={id} on.close={@is_correcting = false}/>
    }
  </li>
}

view EarlierText(id: NameId, text: Str) {
  name = state.board.name(id)

  <small>
    <span class="earlier">"Earlier: {text}"</span>
    " "
    if name.can_forget(text) {
      <button class="link" aria-label="Forget {text}" on.click={commands.forget(id, text)}>
        "Forget"
      </button>
    } else if text == name.first_text() {
      "(first text, always kept)"
    }
  </small>
}

view StandingEmployer(id: NameId, employer: NameId) {
  text = state.board.name(employer).text

  <small class="standing">
    <span>"Later work needs {text}"</span>
    " "
    <button
      class="link"
      aria-label="Stop {text} for {state.board.name(id).text}"
      on.click={commands.stop_employer(id, employer)}
    >
      "Stop"
    </button>
  </small>
}
