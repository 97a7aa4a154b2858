// Everyone whose consent may be needed. Each name keeps an answer of its own, and a card is just
// the names that have been joined. So a join loses nothing, and a conflict can't go stale.
//
// Staff edit a roster only through a Board, so each edit's rule is claimed there, in board.stet.
import json { Json }
import time
import unicode
import ./answer { Answer, weightier }
import ./identity { title_in }

pub type Kind = person | employer

// A name's place in the roster. Names are never removed, so it doesn't change. A card has the id of
// the name that leads it.
pub type NameId = Size

pub data Refusal { since: time.Date? }

pub data DatedAnswer { answer: Answer, day: time.Date }

// Why a name can't be corrected to some text.
pub type Objection = blank | taken(by: NameId)

pub data Name {
  text: Text,
  // What each correction replaced, the oldest first. Tables and replies go on using these.
  earlier_texts: List<Text> = [],
  kind: Kind,
  card: NameId,
  answer: Answer = :unasked,
  // Whether the answer was recorded for several names at once, so that it may be another's.
  is_shared: Bool = false,
  since: time.Date? = none,
  // The first refusal that a shared answer has overwritten. The card's next separation restores it.
  overwritten_refusal: Refusal? = none,
  note: Text = "",
  // The employers who were added to all of this name's work, and so are needed for its later work.
  standing_employers: List<NameId> = [],
}

// What the page calls a name, where it doesn't give the whole text.
pub fn Name.title(self) -> Str { title_in(@text) }

pub fn Name.texts(self) -> List<Text> { @earlier_texts + [@text] }

// This is the one text that no edit or undo can take from a name.
pub fn Name.first_text(self) -> Text { @earlier_texts.first() else @text }

// A text that's the first or the current one, apart from its case, has to go on leading here.
pub fn Name.can_forget(self, text: Str) -> Bool {
  key = unicode.name_key(text)
  key != unicode.name_key(@first_text())
    and key != unicode.name_key(@text)
    and @earlier_texts.any(it => unicode.name_key(it) == key)
}

// Texts that differ only in case, or in the spaces around them, have the same key.
pub spec fn Name.has_key(self, kind: Kind, key: Str) -> Bool {
  @kind == kind
    and (unicode.name_key(@text) == key
      or any text in @earlier_texts { unicode.name_key(text) == key })
}

// The refusal that a name has if its card is separated.
pub fn Name.refusal(self) -> Refusal? {
  claim (result is none) == (@answer != :refused and @overwritten_refusal is none)
  claim if result is some(refusal) {
    refusal == (@overwritten_refusal else Refusal { since: @since })
  }

  if @overwritten_refusal is none and @answer == :refused { return Refusal { since: @since } }
  @overwritten_refusal
}

// What recording an answer does to one name. One that has the answer already keeps its date.
fn Name.with_answer(self, answer: Answer, is_shared: Bool, since: time.Date?) -> Name {
  if @answer == answer { return self }
  overwritten_refusal = if is_shared { @refusal() } else { none }
  Name { ..self, answer, is_shared, since, overwritten_refusal }
}

pub type Roster { pub readonly names: List<Name> }
  claim every name in @names {
    name.card < @names.size and @names[name.card].card == name.card
  }
  // A person's answer never stands in for an employer's.
  claim every name in @names { @names[name.card].kind == name.kind }
  claim every name in @names {
    every id in name.standing_employers { id < @names.size and @names[id].kind == :employer }
  }

pub Roster is Json

pub fn Roster.new() -> Roster { Roster { names: [] } }

// Someone has agreed only if every name on their card has.
pub spec fn Roster.has_agreed(self, id: NameId) -> Bool {
  id < @names.size and every name in @names {
    if name.card == @names[id].card { name.answer == :agreed }
  }
}

pub spec fn Roster.has_refused(self, id: NameId) -> Bool {
  id < @names.size
    and any name in @names { name.card == @names[id].card and name.answer == :refused }
}

// Someone is unreachable if that's true of each of their names that hasn't agreed, and one hasn't.
pub spec fn Roster.is_unreachable(self, id: NameId) -> Bool {
  id < @names.size and not @has_agreed(id) and every name in @names {
    if name.card == @names[id].card { name.answer is :agreed | :unreachable }
  }
}

pub spec fn Roster.has_conflict(self, card: NameId) -> Bool {
  any first in @names {
    any second in @names {
      first.card == card and second.card == card and first.answer != second.answer
    }
  }
}

pub spec fn Roster.has_no_new_yes(self, before: Roster) -> Bool {
  every id, name in @names {
    if name.answer == :agreed {
      id < before.names.size and before.names[id].answer == :agreed
    }
  }
}

// Nothing that's done to a card of several names loses a refusal of theirs, or changes its date.
pub spec fn Roster.keeps_refusals(self, before: Roster) -> Bool {
  every id, was in before.names {
    if was.refusal() is not none and before.names.count(name => name.card == was.card) > 1 {
      id < @names.size and @names[id].refusal() == was.refusal()
    }
  }
}

// Whether every name has at least the standing employers that it has in `other`.
pub spec fn Roster.has_standing_employers_of(self, other: Roster) -> Bool {
  every id, name in other.names {
    every employer in name.standing_employers { @stands_for(employer, id) }
  }
}

pub spec fn Roster.stands_for(self, employer: NameId, id: NameId) -> Bool {
  id < @names.size and @names[id].standing_employers.has(employer)
}

// Each earlier name is as it was, and each new one is unasked, on a card of its own.
pub spec fn Roster.only_adds_to(self, before: Roster) -> Bool {
  @names.size >= before.names.size and every id, name in @names {
    if id < before.names.size {
      name == before.names[id]
    } else {
      name.answer == :unasked and name.card == id and name.standing_employers.is_empty()
    }
  }
}

// A name is called by its text, and by each of its earlier ones.
pub spec fn Roster.is_called(self, id: NameId, text: Str, kind: Kind) -> Bool {
  id < @names.size and @names[id].has_key(kind, unicode.name_key(text))
}

// The first name that's called this, or an id past the end if there's none.
pub spec fn Roster.holder_of(self, text: Str, kind: Kind) -> NameId {
  @names.find_where(name => name.has_key(kind, unicode.name_key(text))) else @names.size
}

pub spec fn Roster.has_texts_of(self, before: Roster) -> Bool {
  every id, was in before.names {
    id < @names.size
      and @names[id].kind == was.kind
      and @names[id].text == was.text
      and @names[id].earlier_texts == was.earlier_texts
  }
}

pub spec fn Roster.has_first_texts_of(self, before: Roster) -> Bool {
  every id, was in before.names {
    id < @names.size and @names[id].first_text() == was.first_text()
  }
}

// Whatever text led to a name before still leads to that name.
pub spec fn Roster.keeps_holders(self, before: Roster) -> Bool {
  @names.size >= before.names.size and every kind: Kind {
    every text: Text {
      if before.holder_of(text, kind) < before.names.size {
        @holder_of(text, kind) == before.holder_of(text, kind)
      }
    }
  }
}

pub spec fn Roster.share_a_card(self, first: NameId, second: NameId) -> Bool {
  first == second
    or (max(first, second) < @names.size and @names[first].card == @names[second].card)
}

pub fn Roster.find(self, text: Str, kind: Kind) -> NameId? {
  claim if result is some(id) { @is_called(id, text, kind) }
  claim if result is none {
    every id in 0..@names.size { not @is_called(id, text, kind) }
  }

  key = unicode.name_key(text)
  @names.find_where(
    name => name.kind == kind and name.texts().any(it => unicode.name_key(it) == key)
  )
}

// Adds a name on a card of its own.
pub fn Roster.add(edit self, text: Str, kind: Kind) -> NameId {
  claim result == old @names.size
  claim @names == old @names + [Name { text, kind, card: result, answer: :unasked }]

  id = @names.size
  @names.push(Name { text, kind, card: id })
  id
}

pub fn Roster.find_or_add(edit self, text: Str, kind: Kind) -> NameId {
  claim @is_called(result, text, kind) and @only_adds_to(old self)

  @find(text, kind) else @add(text, kind)
}

// A text that two names shared would send one's rows to the other, and count their lines twice.
pub fn Roster.objection_to(self, id: NameId, typed: Str) -> Objection? {
  text = unicode.trim(typed)
  if text.is_empty() { return :blank }
  holder = try @find(text, @names[id].kind)
  if holder == id { none } else { :taken(holder) }
}

pub fn Roster.correct(edit self, id: NameId, typed: Str) -> Bool {
  if @objection_to(id, typed) is not none { return false }
  text = unicode.trim(typed)
  edit name = @names[id]
  if text != name.text { name.earlier_texts.push(replace(edit name.text, text)) }
  true
}

pub fn Roster.forget(edit self, id: NameId, text: Str) -> Bool {
  if not @names[id].can_forget(text) { return false }
  key = unicode.name_key(text)
  @names[id].earlier_texts = @names[id].earlier_texts.filter(it => unicode.name_key(it) != key)
  true
}

pub fn Roster.record(edit self, card: NameId, answer: Answer, today: time.Date?) {
  is_shared = @names.count(name => name.card == card) > 1
  @names = @names.map(name => {
    if name.card == card { name.with_answer(answer, is_shared, today) } else { name }
  })
}

// How many names are on each card, by the card's id.
fn Roster.card_sizes(self) -> List<Int> {
  claim result.size == @names.size
  claim every card, size in result { size == @names.count(name => name.card == card) }

  var sizes = List.filled(@names.size, 0)
  for name in @names { sizes[name.card] += 1 }
  sizes
}

// A name, once an answer has been recorded for its card. One that had it already is untouched. This
// is the rule that `Name.with_answer` is checked against, so keep the two apart.
pub spec fn Roster.as_recorded(self, id: NameId, answer: Answer, since: time.Date?) -> Name {
  was = @names[id]
  if was.answer == answer { return was }
  is_shared = @names.count(name => name.card == was.card) > 1
  overwritten_refusal = if is_shared { was.refusal() } else { none }
  Name { ..was, answer, is_shared, since, overwritten_refusal }
}

// This takes one pass over the names, however many cards there are.
pub fn Roster.record_each(edit self, answers: Map<NameId, DatedAnswer>) {
  sizes = @card_sizes()
  @names = @names.map(name => match answers.get(name.card) {
    some(given) => name.with_answer(given.answer, sizes[name.card] > 1, given.day)
    none => name
  })
}

pub fn Roster.mark_asked(edit self, cards: Set<NameId>, today: time.Date?) {
  (sizes, conflicts) = (@card_sizes(), @conflicts())
  @names = @names.map(name => {
    is_marked = cards.has(name.card) and not conflicts.has(name.card)
    if not is_marked or name.answer is not :unasked | :asked { return name }
    Name { ..name.with_answer(:asked, sizes[name.card] > 1, today), since: today }
  })
}

pub fn Roster.set_note(edit self, id: NameId, note: Str) { @names[id].note = note }

pub fn Roster.add_standing_employer(edit self, card: NameId, employer: NameId) {
  require employer < @names.size and @names[employer].kind == :employer

  @names = @names.map(name => {
    if name.card != card or name.standing_employers.has(employer) { return name }
    Name { ..name, standing_employers: name.standing_employers + [employer] }
  })
}

pub fn Roster.stop_standing_employer(edit self, id: NameId, employer: NameId) {
  @names[id].standing_employers = @names[id].standing_employers.filter(other => other != employer)
}

spec fn Roster.has_standing_card(self, id: NameId, card: NameId) -> Bool {
  any employer in @names[id].standing_employers { @names[employer].card == card }
}

fn Roster.standing_cards(self, id: NameId) -> List<NameId> {
  require id < @names.size
  claim every card: NameId { result.has(card) == @has_standing_card(id, card) }

  @names[id].standing_employers.map(employer => @names[employer].card)
}

// The cards of the employers who are standing for some of these names, and not for others.
pub fn Roster.uneven_employers(self, ids: [NameId]) -> Set<NameId> {
  require ids.all(id => id < @names.size)
  claim every card: NameId {
    result.has(card)
      == ((any id in ids { @has_standing_card(id, card) })
        and any id in ids { not @has_standing_card(id, card) })
  }

  by_name = ids.map(id => @standing_cards(id))
  all_cards = by_name.flat_map(cards => cards)
  prove every card: NameId {
    all_cards.has(card) == any id in ids { @has_standing_card(id, card) }
  }

  Set.of(all_cards.filter(card => by_name.any(cards => not cards.has(card))))
}

pub spec fn Roster.has_standings(self, standings: [Answer]) -> Bool {
  standings.size == @names.size and every id in 0..@names.size {
    (standings[id] == :agreed) == @has_agreed(id)
      and (standings[id] == :refused) == @has_refused(id)
      and (standings[id] == :unreachable) == @is_unreachable(id)
  }
}

// The column that each name's card is in, by the name's id.
pub fn Roster.standings(self) -> List<Answer> {
  claim @has_standings(result)

  var by_card = List.filled(@names.size, Answer.agreed)
  for at, name in @names {
    invariant every card in 0..@names.size {
      (by_card[card] == :agreed)
        == every seen in @names[..at] { seen.card != card or seen.answer == :agreed }
    }

    invariant every card in 0..@names.size {
      (by_card[card] == :refused)
        == any seen in @names[..at] { seen.card == card and seen.answer == :refused }
    }

    invariant every card in 0..@names.size {
      (by_card[card] is :agreed | :unreachable)
        == every seen in @names[..at] { seen.card != card or seen.answer is :agreed | :unreachable }
    }

    by_card[name.card] = weightier(by_card[name.card], name.answer)
  }

  @names.map(name => by_card[name.card])
}

// The cards whose names don't all have the same answer.
pub fn Roster.conflicts(self) -> Set<NameId> {
  claim every card: NameId { result.has(card) == @has_conflict(card) }

  var cards = Set<NameId>()
  for at, name in @names {
    invariant every seen in @names[..at] {
      seen.answer == @names[seen.card].answer or cards.has(seen.card)
    }

    if name.answer != @names[name.card].answer { cards.add(name.card) }
  }

  cards
}

pub fn Roster.join(edit self, kept: NameId, other: NameId) -> Bool {
  require kept < @names.size and other < @names.size

  (to, from) = (@names[kept].card, @names[other].card)
  if to == from or @names[kept].kind != @names[other].kind { return false }
  @names = @names.map(name => Name { ..name, card: if name.card == from { to } else { name.card } })
  true
}

pub fn Name.has_shared_agreement(self) -> Bool { @is_shared and @answer == :agreed }

pub fn Roster.separate(edit self, alias: NameId) -> Bool {
  require alias < @names.size

  card = @names[alias].card
  if card == alias { return false }
  @names = @names.map(name => {
    if name.card != card { return name }
    if name.overwritten_refusal is some(refusal) {
      return Name { ..name, answer: :refused, since: refusal.since, overwritten_refusal: none }
    }

    if name.has_shared_agreement() { Name { ..name, answer: :unasked, since: none } } else { name }
  })

  @names[alias].card = alias
  true
}
