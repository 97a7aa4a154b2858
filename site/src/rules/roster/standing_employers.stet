// The employers whom a name's later work will need.
part of roster

pub fn Roster.add_standing_employer(edit self, card: NameId, employer: NameId) {
  require employer < @names.size and @names[employer].kind == :employer

  @names = @names.map(name => {
    if name.card != card or name.standing_employers.has(employer) { return name }
    Name { ..name, standing_employers: name.standing_employers + [employer] }
  })
}

pub fn Roster.stop_standing_employer(edit self, id: NameId, employer: NameId) {
  @names[id].standing_employers = @names[id].standing_employers.filter(other => other != employer)
}

// The cards of the employers who are standing for some of these names, and not for others.
pub fn Roster.uneven_employers(self, ids: [NameId]) -> Set<NameId> {
  require ids.all(id => id < @names.size)
  claim every card: NameId {
    result.has(card)
      == ((any id in ids { @has_standing_card(id, card) })
        and any id in ids { not @has_standing_card(id, card) })
  }

  by_name = ids.map(id => @standing_cards(id))
  all_cards = by_name.flat_map(cards => cards)
  prove every card: NameId {
    all_cards.has(card) == any id in ids { @has_standing_card(id, card) }
  }

  Set.of(all_cards.filter(card => by_name.any(cards => not cards.has(card))))
}

fn Roster.standing_cards(self, id: NameId) -> List<NameId> {
  require id < @names.size
  claim every card: NameId { result.has(card) == @has_standing_card(id, card) }

  @names[id].standing_employers.map(employer => @names[employer].card)
}

spec fn Roster.has_standing_card(self, id: NameId, card: NameId) -> Bool {
  any employer in @names[id].standing_employers { @names[employer].card == card }
}

pub spec fn Roster.stands_for(self, employer: NameId, id: NameId) -> Bool {
  id < @names.size and @names[id].standing_employers.has(employer)
}

// Whether every name has at least the standing employers that it has in `other`.
pub spec fn Roster.has_standing_employers_of(self, other: Roster) -> Bool {
  every id, name in other.names {
    every employer in name.standing_employers { @stands_for(employer, id) }
  }
}
