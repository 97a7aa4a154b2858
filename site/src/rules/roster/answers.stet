// Each name's answer, and where that leaves its card.
part of roster

pub data DatedAnswer { answer: Answer, day: time.Date }

pub fn Roster.record(edit self, card: NameId, answer: Answer, today: time.Date?) {
  is_shared = @names.count(name => name.card == card) > 1
  @names = @names.map(name => {
    if name.card == card { name.with_answer(answer, is_shared, today) } else { name }
  })
}

// This takes one pass over the names, however many cards there are.
pub fn Roster.record_each(edit self, answers: Map<NameId, DatedAnswer>) {
  sizes = @card_sizes()
  @names = @names.map(name => match answers.get(name.card) {
    some(given) => name.with_answer(given.answer, sizes[name.card] > 1, given.day)
    none => name
  })
}

pub fn Roster.mark_asked(edit self, cards: Set<NameId>, today: time.Date?) {
  (sizes, conflicts) = (@card_sizes(), @conflicts())
  @names = @names.map(name => {
    is_marked = cards.has(name.card) and not conflicts.has(name.card)
    if not is_marked or name.answer is not :unasked | :asked { return name }
    Name { ..name.with_answer(:asked, sizes[name.card] > 1, today), since: today }
  })
}

// What recording an answer does to one name. One that has the answer already keeps its date.
fn Name.with_answer(self, answer: Answer, is_shared: Bool, since: time.Date?) -> Name {
  if @answer == answer { return self }
  overwritten_refusal = if is_shared { @refusal() } else { none }
  Name { ..self, answer, is_shared, since, overwritten_refusal }
}

// How many names are on each card, by the card's id.
fn Roster.card_sizes(self) -> List<Int> {
  claim result.size == @names.size
  claim every card, size in result { size == @names.count(name => name.card == card) }

  var sizes = List.filled(@names.size, 0)
  for name in @names { sizes[name.card] += 1 }
  sizes
}

// The column that each name's card is in, by the name's id.
pub fn Roster.standings(self) -> List<Answer> {
  claim @has_standings(result)

  var by_card = List.filled(@names.size, Answer.agreed)
  for at, name in @names {
    invariant every card in 0..@names.size {
      (by_card[card] == :agreed)
        == every seen in @names[..at] { seen.card != card or seen.answer == :agreed }
    }

    invariant every card in 0..@names.size {
      (by_card[card] == :refused)
        == any seen in @names[..at] { seen.card == card and seen.answer == :refused }
    }

    invariant every card in 0..@names.size {
      (by_card[card] is :agreed | :unreachable)
        == every seen in @names[..at] { seen.card != card or seen.answer is :agreed | :unreachable }
    }

    by_card[name.card] = weightier(by_card[name.card], name.answer)
  }

  @names.map(name => by_card[name.card])
}

// The cards whose names don't all have the same answer.
pub fn Roster.conflicts(self) -> Set<NameId> {
  claim every card: NameId { result.has(card) == @has_conflict(card) }

  var cards = Set<NameId>()
  for at, name in @names {
    invariant every seen in @names[..at] {
      seen.answer == @names[seen.card].answer or cards.has(seen.card)
    }

    if name.answer != @names[name.card].answer { cards.add(name.card) }
  }

  cards
}

// A name, once an answer has been recorded for its card. One that had it already is untouched. This
// is the rule that `Name.with_answer` is checked against, so keep the two apart.
pub spec fn Roster.as_recorded(self, id: NameId, answer: Answer, since: time.Date?) -> Name {
  was = @names[id]
  if was.answer == answer { return was }
  is_shared = @names.count(name => name.card == was.card) > 1
  overwritten_refusal = if is_shared { was.refusal() } else { none }
  Name { ..was, answer, is_shared, since, overwritten_refusal }
}

pub spec fn Roster.has_standings(self, standings: [Answer]) -> Bool {
  standings.size == @names.size and every id in 0..@names.size {
    (standings[id] == :agreed) == @has_agreed(id)
      and (standings[id] == :refused) == @has_refused(id)
      and (standings[id] == :unreachable) == @is_unreachable(id)
  }
}

// Someone has agreed only if every name on their card has.
pub spec fn Roster.has_agreed(self, id: NameId) -> Bool {
  id < @names.size and every name in @names {
    if name.card == @names[id].card { name.answer == :agreed }
  }
}

pub spec fn Roster.has_refused(self, id: NameId) -> Bool {
  id < @names.size
    and any name in @names { name.card == @names[id].card and name.answer == :refused }
}

// Someone is unreachable if that's true of each of their names that hasn't agreed, and one hasn't.
pub spec fn Roster.is_unreachable(self, id: NameId) -> Bool {
  id < @names.size and not @has_agreed(id) and every name in @names {
    if name.card == @names[id].card { name.answer is :agreed | :unreachable }
  }
}

pub spec fn Roster.has_conflict(self, card: NameId) -> Bool {
  any first in @names {
    any second in @names {
      first.card == card and second.card == card and first.answer != second.answer
    }
  }
}

pub spec fn Roster.has_no_new_yes(self, before: Roster) -> Bool {
  every id, name in @names {
    if name.answer == :agreed {
      id < before.names.size and before.names[id].answer == :agreed
    }
  }
}
