// Everyone whose consent may be needed. Each name keeps an answer of its own, and a card is just
// the names that have been joined. So a join loses nothing, and a conflict can't go stale.
import json { Json }
import time
import ./answer { Answer, weightier }

pub type Kind = person | employer

// A name's place in the roster. Names are never removed, so it doesn't change. A card has the id of
// the name that leads it.
pub type NameId = Size

pub data Name {
  text: Text,
  kind: Kind,
  card: NameId,
  answer: Answer = :unasked,
  // Whether the answer was recorded for several names at once, so that it may be another's.
  is_shared: Bool = false,
  since: time.Date? = none,
  note: Text = "",
}

pub type Roster { pub readonly names: List<Name> }
  claim every name in @names {
    name.card < @names.size and @names[name.card].card == name.card
  }
  // A person's answer never stands in for an employer's.
  claim every name in @names { @names[name.card].kind == name.kind }

pub Roster is Json

pub fn Roster.new() -> Roster { Roster { names: [] } }

// Someone has agreed only if every name on their card has.
pub spec fn Roster.has_agreed(self, id: NameId) -> Bool {
  id < @names.size and every name in @names {
    if name.card == @names[id].card { name.answer == :agreed }
  }
}

pub spec fn Roster.has_refused(self, id: NameId) -> Bool {
  id < @names.size
    and any name in @names { name.card == @names[id].card and name.answer == :refused }
}

// Adds a name on a card of its own.
pub fn Roster.add(edit self, text: Str, kind: Kind) -> NameId {
  claim result == old @names.size
  claim @names == old @names + [Name { text, kind, card: result, answer: :unasked }]

  id = @names.size
  @names.push(Name { text, kind, card: id })
  id
}

// Records an answer for every name on a card, which settles any conflict among them.
pub fn Roster.record(edit self, card: NameId, answer: Answer, today: time.Date?) {
  claim @names.size == old @names.size
  claim every id, was in old @names {
    @names[id].card == was.card
      and @names[id].answer == if was.card == card { answer } else { was.answer }
  }

  is_shared = @names.count(name => name.card == card) > 1
  @names = @names.map(name => {
    is_news = name.card == card and name.answer != answer
    if is_news { Name { ..name, answer, is_shared, since: today } } else { name }
  })
}

pub fn Roster.set_note(edit self, id: NameId, note: Str) { @names[id].note = note }

// The column that each name's card is in, by the name's id.
pub fn Roster.standings(self) -> List<Answer> {
  claim result.size == @names.size
  claim every id in 0..@names.size { (result[id] == :agreed) == @has_agreed(id) }
  claim every id in 0..@names.size { (result[id] == :refused) == @has_refused(id) }

  var by_card = List.filled(@names.size, Answer.agreed)
  for at, name in @names {
    invariant every card in 0..@names.size {
      (by_card[card] == :agreed)
        == every seen in @names[..at] { seen.card != card or seen.answer == :agreed }
    }

    invariant every card in 0..@names.size {
      (by_card[card] == :refused)
        == any seen in @names[..at] { seen.card == card and seen.answer == :refused }
    }

    by_card[name.card] = weightier(by_card[name.card], name.answer)
  }

  @names.map(name => by_card[name.card])
}
