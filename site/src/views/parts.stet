// Small views that are drawn in several places.
import avatar { Avatar }
import icons { Icon }
import ../rules/cards { Card }
import ../rules/clearance { Status }

pub view Portrait(card: Card) {
  match card.kind {
    :person => <Avatar name={card.title} aria-hidden="true"/>
    :employer => <span class="avatar company"><Icon name={icons.building_2}/></span>
  }
}

// Each status has an icon, so that it doesn't rest on color alone.
pub view StatusLabel(status: Status) {
  <span class="verdict is-{status.name}">
    match status {
      :cleared => <Icon name={icons.circle_check}/>
      :cheap => <Icon name={icons.pencil}/>
      :waiting => <Icon name={icons.clock}/>
      :blocked => <Icon name={icons.ban}/>
    }
    {status.label}
  </span>
}
