// Small views that are drawn in several places.
import avatar { Avatar }
import icons { Icon }
import time
import ../rules/cards { Card }
import ../rules/clearance { Status }
import ../rules/answer { Answer }
import ../state
import ../details
import ../wording { how_long_ago }

pub view Portrait(card: Card) {
  match card.kind {
    :person => <Avatar name={card.title} aria-hidden="true"/>
    :employer => <span class="avatar company"><Icon name={icons.building_2}/></span>
  }
}

// Each status has an icon, so that it doesn't rest on color alone.
pub view StatusLabel(status: Status) {
  <span class="verdict is-{status.name}">
    match status {
      :cleared => <Icon name={icons.circle_check}/>
      :cheap => <Icon name={icons.pencil}/>
      :waiting => <Icon name={icons.clock}/>
      :blocked => <Icon name={icons.ban}/>
    }
    {status.label}
  </span>
}

pub view Who(card: Card) {
  <div class="identity">
    <Portrait card={card}/>
    <div>
      <button class="plain name" on.click={details.open(:card(card.id))}>{card.title}</button>
      <small>
        if card.kind == :employer { "Employer" } else { {card.address else ""} }
      </small>
    </div>
  </div>
}

pub view AnswerLabel(answer: Answer, since: time.Date? = none) {
  <span class="dot is-{answer.name}">
    {answer.label}
    if answer != :unasked and since is some(day) and state.today is some(today) {
      <span class="muted">" {how_long_ago(day, today)}"</span>
    }
  </span>
}
