// Whom to ask next, by what their yes alone would unlock.
import ./answer { Answer }
import ./board { Board, SourceFile }
import ./consent { consent_for }
import ./roster { NameId }

pub data Prospect {
  card: NameId,
  // What would be cleared if they agreed, and nothing else changed.
  components: List<Text> = [],
  files: Int = 0,
  // The lines that need their consent, apart from those that are rewritten or refused by another.
  lines: Int = 0,
}

// Everyone who's unasked or asked, and whose yes would still be of use, with the best first.
pub fn ranking(board: Board) -> List<Prospect> {
  standings = board.roster.standings()
  var prospects = with_waiting_lines(board, standings)
  var by_component = Map<Text, Set<NameId>>()
  for file in board.files {
    missing = missing_consents(board, file, standings)
    if only_one(missing) is some(card) and edit prospects.get(card) is some(prospect) {
      prospect.files += 1
    }

    for card in missing { by_component.get_or_insert(file.component, Set()).add(card) }
  }

  for name, missing in by_component {
    if only_one(missing) is some(card) and edit prospects.get(card) is some(prospect) {
      prospect.components.push(name)
    }
  }

  prospects.values().sorted_by(it => (-it.components.size, -it.files, -it.lines, it.card))
}

fn with_waiting_lines(board: Board, standings: [Answer]) -> Map<NameId, Prospect> {
  var prospects = Map<NameId, Prospect>()
  for place in board.places() {
    work = board.at(place)
    if work.is_rewritten or consent_for(work, standings) == :refused { continue }
    for card in board.cards_needed(work) {
      if standings[card] is :unasked | :asked {
        prospects.get_or_insert(card, Prospect { card }).lines += work.lines
      }
    }
  }

  prospects
}

// The cards that haven't agreed, and that a file needs.
pub fn missing_consents(board: Board, file: SourceFile, standings: [Answer]) -> Set<NameId> {
  needed = file.contributions
    .filter(work => not work.is_rewritten)
    .flat_map(work => board.cards_needed(work))
  Set.of(needed.filter(card => standings[card] != :agreed))
}

fn only_one(cards: Set<NameId>) -> NameId? {
  if cards.size == 1 { cards.keys().first() } else { none }
}
