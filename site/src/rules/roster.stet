// Everyone whose consent may be needed. Each name keeps an answer of its own, and a card is just
// the names that have been joined. So a join loses nothing, and a conflict can't go stale.
//
// Staff edit a roster only through a Board, so each edit's rule is claimed there, in board.stet.
// The exception is adding a name, which a paste does before it has a board.
import json { Json }
import time
import unicode
import ./answer { Answer, weightier }
import ./identity { title_in }

part roster/answers, roster/joins, roster/texts, roster/standing_employers

pub type Kind = person | employer

// A name's place in the roster. Names are never removed, so it doesn't change. A card has the id of
// the name that leads it.
pub type NameId = Size

pub data Refusal { since: time.Date? }

pub data Name {
  text: Text,
  // What each correction replaced, the oldest first. Tables and replies go on using these.
  earlier_texts: List<Text> = [],
  kind: Kind,
  card: NameId,
  answer: Answer = :unasked,
  // Whether the answer was recorded for several names at once, so that it may be another's.
  is_shared: Bool = false,
  since: time.Date? = none,
  // The first refusal that a shared answer has overwritten. The card's next separation restores it.
  overwritten_refusal: Refusal? = none,
  note: Text = "",
  // The employers who were added to all of this name's work, and so are needed for its later work.
  standing_employers: List<NameId> = [],
}

pub type Roster { pub readonly names: List<Name> }
  claim every name in @names {
    name.card < @names.size and @names[name.card].card == name.card
  }
  // A person's answer never stands in for an employer's.
  claim every name in @names { @names[name.card].kind == name.kind }
  claim every name in @names {
    every id in name.standing_employers { id < @names.size and @names[id].kind == :employer }
  }

pub Roster is Json

pub fn Roster.new() -> Roster { Roster { names: [] } }

// Adds a name on a card of its own.
pub fn Roster.add(edit self, text: Str, kind: Kind) -> NameId {
  claim result == old @names.size
  claim @names == old @names + [Name { text, kind, card: result, answer: :unasked }]

  id = @names.size
  @names.push(Name { text, kind, card: id })
  id
}

pub fn Roster.find_or_add(edit self, text: Str, kind: Kind) -> NameId {
  claim @is_called(result, text, kind) and @only_adds_to(old self)

  @find(text, kind) else @add(text, kind)
}

pub fn Roster.set_note(edit self, id: NameId, note: Str) { @names[id].note = note }

// Each earlier name is as it was, and each new one is unasked, on a card of its own.
pub spec fn Roster.only_adds_to(self, before: Roster) -> Bool {
  @names.size >= before.names.size and every id, name in @names {
    if id < before.names.size {
      name == before.names[id]
    } else {
      name.answer == :unasked and name.card == id and name.standing_employers.is_empty()
    }
  }
}
