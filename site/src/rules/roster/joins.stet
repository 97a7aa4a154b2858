// Joining names on one card, and separating them without losing a refusal.
part of roster

pub fn Roster.join(edit self, kept: NameId, other: NameId) -> Bool {
  require kept < @names.size and other < @names.size

  (to, from) = (@names[kept].card, @names[other].card)
  if to == from or @names[kept].kind != @names[other].kind { return false }
  @names = @names.map(name => Name { ..name, card: if name.card == from { to } else { name.card } })
  true
}

pub fn Roster.separate(edit self, alias: NameId) -> Bool {
  require alias < @names.size

  card = @names[alias].card
  if card == alias { return false }
  @names = @names.map(name => {
    if name.card != card { return name }
    if name.overwritten_refusal is some(refusal) {
      return Name { ..name, answer: :refused, since: refusal.since, overwritten_refusal: none }
    }

    if name.has_shared_agreement() { Name { ..name, answer: :unasked, since: none } } else { name }
  })

  @names[alias].card = alias
  true
}

pub fn Name.has_shared_agreement(self) -> Bool { @is_shared and @answer == :agreed }

// The refusal that a name has if its card is separated.
pub fn Name.refusal(self) -> Refusal? {
  claim (result is none) == (@answer != :refused and @overwritten_refusal is none)
  claim if result is some(refusal) {
    refusal == (@overwritten_refusal else Refusal { since: @since })
  }

  if @overwritten_refusal is none and @answer == :refused { return Refusal { since: @since } }
  @overwritten_refusal
}

pub spec fn Roster.share_a_card(self, first: NameId, second: NameId) -> Bool {
  first == second
    or (max(first, second) < @names.size and @names[first].card == @names[second].card)
}

// Nothing that's done to a card of several names loses a refusal of theirs, or changes its date.
pub spec fn Roster.keeps_refusals(self, before: Roster) -> Bool {
  every id, was in before.names {
    if was.refusal() is not none and before.names.count(name => name.card == was.card) > 1 {
      id < @names.size and @names[id].refusal() == was.refusal()
    }
  }
}
