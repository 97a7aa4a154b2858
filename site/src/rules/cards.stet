// What each card on the board says.
import text_search
import time
import ./answer { Answer }
import ./board { Board, Place }
import ./identity { address_in }
import ./roster { Kind, NameId, Roster }

pub data Card {
  key id: NameId,
  title: Text,
  address: Text?,
  kind: Kind,
  answer: Answer,
  has_conflict: Bool,
  // The lines that a person wrote, or that were written for an employer.
  lines: Int,
  since: time.Date? = none,
  names: List<NameId> = [],
  work: List<Place> = [],
  // The employers who haven't agreed, and whom some of this person's work still needs.
  missing_employers: Set<NameId> = Set(),
}

pub fn Card.file_count(self) -> Int { Set.of(@work.map(place => place.file)).size }

pub fn Card.matches(self, search: Str, board: Board) -> Bool {
  @names.any(id => board.name(id).texts().any(text => text_search.contains(text, search.trim())))
}

// A card is under Agreed, Refused or Unreachable, and is flagged, just when its names say so.
spec fn Card.agrees_with(self, names: Roster) -> Bool {
  (@answer == :agreed) == names.has_agreed(@id)
    and (@answer == :refused) == names.has_refused(@id)
    and (@answer == :unreachable) == names.is_unreachable(@id)
    and @has_conflict == names.has_conflict(@id)
}

// The cards by their ids, with the most lines first. One that has no work in the table is left out,
// unless something has been recorded about it.
pub fn cards_on(board: Board) -> Map<NameId, Card> {
  claim every id, card in result { card.id == id and card.agrees_with(board.roster) }

  var cards = named_cards(board)
  for place in board.places() { add_work(edit cards, board, place) }
  cards.retain(card => not card.work.is_empty() or card.names.any(id => has_record(board, id)))
  cards.sort_by(card => -card.lines)
  Map.of(cards, card => (card.id, card))
}

fn has_record(board: Board, id: NameId) -> Bool {
  name = board.name(id)
  name.answer != :unasked
    or name.overwritten_refusal is not none
    or not name.note.is_empty()
    or not name.standing_employers.is_empty()
}

// A card for each id. That of an alias has no names.
fn named_cards(board: Board) -> List<Card> {
  claim every card in result { card.agrees_with(board.roster) }

  standings = board.roster.standings()
  conflicts = board.roster.conflicts()
  lines = board.lines_by_author()
  var cards = List.filled_by(standings.size, id => Card {
    id,
    title: board.name(id).title(),
    address: address_in(board.name(id).text),
    kind: board.name(id).kind,
    answer: standings[id],
    has_conflict: conflicts.has(id),
    lines: lines[id],
  })

  for id, name in board.roster.names {
    edit card = cards[name.card]
    card.names.insert(if id == name.card { 0 } else { card.names.size }, id)
    if name.answer == card.answer and name.since is some(day) {
      card.since = max(day, card.since else day)
    }
  }

  cards
}

fn add_work(edit cards: List<Card>, board: Board, place: Place) {
  claim cards.size == old cards.size
  claim every at, was in old cards {
    cards[at].id == was.id
      and cards[at].answer == was.answer
      and cards[at].has_conflict == was.has_conflict
  }

  work = board.at(place)
  needed = board.cards_needed(work)
  for id in needed { cards[id].work.push(place) }
  for employer in needed[1..] {
    cards[employer].lines += work.lines
    if not work.is_rewritten and cards[employer].answer != :agreed {
      cards[needed[0]].missing_employers.add(employer)
    }
  }
}

// Puts cards in the order that staff have dragged them into. New ones come after those.
pub fn arranged(cards: [Card], order: [NameId]) -> List<Card> {
  var positions = Map<NameId, Int>()
  for at, id in order { positions[id] = at }
  cards.sorted_by(card => positions.get(card.id) else order.size)
}
