// The sheet that slides over the page, with the details of whatever was clicked.
import icons { Icon }
import widgets/dialog
import ../details
import ../state
import ../wording { counted }
import ./card_sheet { CardSheet }
import ./parts { StatusLabel }
import ./work_list { WorkList }
import ../rules/board { Place }
import ../rules/cards { Card }

pub view SideSheet() {
  subject = details.subject else return

  match subject {
    :card(name, kind) => if state.board.roster.find(name, kind) is some(id)
        and state.cards.get(id) is some(card) {
      <AboutCard card={card} key={id}/>
    } else {
      <Gone/>
    }
    :file(path) => if state.files.find_where(file => file.path == path) is some(file) {
      <AboutFile file={file} key={path}/>
    } else {
      <Gone/>
    }
  }
}

view AboutCard(card: Card) {
  <Frame title={card.title}>
    view subtitle() {
      if card.kind == :employer { "Employer for " } else { "Wrote " }
      "{counted(card.lines, "line")} in {counted(card.file_count(), "file")}"
    }
    <CardSheet card={card}/>
  </Frame>
}

view AboutFile(file: Size) {
  live report = state.files[file]
  live places =
    List.filled_by(state.board.files[file].contributions.size, row => Place { file, row })

  <Frame title={@report.path}>
    view subtitle() {
      <StatusLabel status={@report.status}/>
      " · {@report.tally.covered().with_commas()} of {counted(@report.tally.total(), "line")} "
      "agreed or rewritten · {@report.component}"
    }
    <section><h3>"Contributions"</h3><WorkList places={@places}/></section>
  </Frame>
}

// Undo, or another tab, can take away the thing that's open.
view Gone() {
  task close { details.close() }
}

view Frame(title: Str, subtitle: view(), children: view()) {
  <dialog.Sheet side={:right} aria-label={title} class="sheet" on.close={details.close()}>
    <header>
      <hgroup><h2>{title}</h2><p class="subtitle">subtitle()</p></hgroup>
      <button class="ghost icon" aria-label="Close" on.click={details.close()}>
        <Icon name={icons.x}/>
      </button>
    </header>
    <div class="body">children()</div>
  </dialog.Sheet>
}
