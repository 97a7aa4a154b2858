// Finds cards that may be one person or one employer. It only suggests, and staff decide.
import text_search
import ./board { Board }
import ./cards { Card }
import ./identity { address_in }
import ./roster { Kind, Name, NameId }

pub table Clue | label: Str {
  address      | "Same address"
  spelling     | "Similar name"
}

pub data Lookalike { kept: NameId, other: NameId, clue: Clue }

const company_endings: List<Text> = ["inc", "ltd", "llc", "gmbh", "corp", "co"]

// Each card is paired with an earlier one, unless staff have said that those two are `different`.
pub fn find_lookalikes(
  board: Board,
  cards: [Card],
  different: [(NameId, NameId)],
) -> List<Lookalike> {
  var ruled_out = Set<(NameId, NameId)>()
  for (first, second) in different {
    ruled_out.add((board.name(first).card, board.name(second).card))
    ruled_out.add((board.name(second).card, board.name(first).card))
  }

  var holders = Map<(Kind, Clue, Text), List<NameId>>(), found = Map<(NameId, NameId), Clue>()
  for card in cards {
    for (clue, text) in card.names.flat_map(id => clues_in(board.name(id))) {
      edit earlier = holders.get_or_insert((card.kind, clue, text), [])
      if earlier.first_where(id => id != card.id and not ruled_out.has((id, card.id)))
          is some(kept) {
        _ = found.get_or_insert((kept, card.id), clue)
      }

      earlier.push(card.id)
    }
  }

  found.map((pair, clue) => Lookalike { kept: pair.0, other: pair.1, clue })
}

fn clues_in(name: Name) -> List<(Clue, Text)> {
  var clues = List<(Clue, Text)>()
  if address_in(name.text) is some(address) { clues.push((:address, address.lower_ascii())) }
  clues.push((:spelling, bare_spelling(name)))
  clues.filter(((_, text)) => not text.is_empty())
}

// "Ann Lée", "ann.lee" and "ann_lee@example.com" all come to "annlee".
fn bare_spelling(name: Name) -> Text {
  (before_host, _) = name.title().cut('@')
  var text = text_search.fold(before_host)
  for mark in [".", ",", "-", "_"] { text = text.replace(mark, " ") }
  text.words().list().filter(word => name.kind == :person or not company_endings.has(word)).join("")
}
