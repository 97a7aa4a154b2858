// Small views that are drawn in several places.
import avatar { Avatar }
import fields
import icons { Icon }
import time
import extra/data_table
import ../calendar
import ../rules/cards { Card }
import ../rules/clearance { Status }
import ../rules/answer { Answer }
import ../state
import ../commands
import ../rules/board { Place }
import ../details
import ../wording { how_long_ago }

pub view Portrait(card: Card) {
  match card.kind {
    :person => <Avatar name={card.title} aria-hidden="true"/>
    :employer => <span class="avatar company"><Icon name={icons.building_2}/></span>
  }
}

// Each status has an icon, so that it doesn't rest on color alone.
pub view StatusLabel(status: Status) {
  <span class="verdict is-{status.name}">
    match status {
      :cleared => <Icon name={icons.circle_check}/>
      :cheap => <Icon name={icons.pencil}/>
      :waiting => <Icon name={icons.clock}/>
      :blocked => <Icon name={icons.ban}/>
    }
    {status.label}
  </span>
}

pub view Who(card: Card) {
  <div class="identity">
    <Portrait card={card}/>
    <div>
      <CardLink card={card}/>
      <small>
        if card.kind == :employer { "Employer" } else { {card.address else ""} }
      </small>
    </div>
  </div>
}

pub view AnswerLabel(answer: Answer, since: time.Date? = none) {
  <span class="dot is-{answer.name}">
    {answer.label}
    if answer != :unasked and since is some(day) and calendar.today is some(today) {
      <span class="muted">" {how_long_ago(day, today)}"</span>
    }
  </span>
}

pub view CardLink(card: Card) {
  <button class="plain name" on.click={details.open_card(card.id)}>{card.title}</button>
}

pub view FileLink(path: Str) {
  <button class="plain path" on.click={details.open(:file(path))}>{path}</button>
}

// A table with no toolbar, and with pages only if it needs them.
pub view PlainTable<T: fields.Fields + Owned + Copy>(table: data_table.table<T>, label: Str) {
  <data_table.Table table={table} label={label} style.max-height="min(24rem, 50dvh)"/>
  if table.records.size > data_table.Query {}.page_size {
    <data_table.Footer table={table} label="Pages of {label}"/>
  }
}

pub view RewrittenBox(place: Place) {
  work = state.board.at(place)
  author = state.board.name(work.author).title()

  <input
    type="checkbox"
    aria-label="Rewritten: {author} in {state.board.files[place.file].path}"
    checked={work.is_rewritten}
    on.change={commands.set_rewritten(place, checked)}
  />
}
