// The sheet that slides over the page, with the details of whatever was clicked.
import icons { Icon }
import widgets/dialog
import ../details
import ../state
import ../wording { counted }
import ./card_sheet { CardSheet }

pub view SideSheet() {
  subject = details.subject else return

  match subject {
    :card(id) => if state.cards.get(id) is some(card) {
      <Frame title={card.title} key={id}>
        view subtitle() {
          if card.kind == :employer { "Employer for " } else { "Wrote " }
          "{counted(card.lines, "line")} in {counted(card.file_count(), "file")}"
        }
        <CardSheet card={card}/>
      </Frame>
    } else {
      <Gone/>
    }
  }
}

// Undo, or another tab, can take away the thing that's open.
view Gone() {
  task close { details.close() }
}

view Frame(title: Str, subtitle: view(), children: view()) {
  <dialog.Sheet side={:right} aria-label={title} class="sheet" on.close={details.close()}>
    <header>
      <hgroup><h2>{title}</h2><p class="subtitle">subtitle()</p></hgroup>
      <button class="ghost icon" aria-label="Close" on.click={details.close()}>
        <Icon name={icons.x}/>
      </button>
    </header>
    <div class="body">children()</div>
  </dialog.Sheet>
}
