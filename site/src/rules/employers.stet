// Which employer staff mean by what they type. A pasted row doesn't come this way.
import unicode
import ./roster { NameId, Roster }

// `shown` has the cards that are on the board.
spec fn has_title(card: NameId, typed: Str, names: Roster, shown: Set<NameId>) -> Bool {
  shown.has(card)
    and card < names.names.size
    and names.names[card].kind == :employer
    and unicode.name_key(names.names[card].title()) == unicode.name_key(typed)
}

// The whole text of the employer who's meant, who may be new. It's none if that can't be told.
pub fn employer_meant(typed: Str, names: Roster, shown: Set<NameId>) -> Text? {
  spec is_whole = any id in 0..names.names.size { names.is_called(id, typed, :employer) }
  spec is_title = any card in 0..names.names.size { has_title(card, typed, names, shown) }

  // A whole text comes first. A title means its card, unless another has it too.
  claim if is_whole or not is_title { result == typed }
  claim every card in 0..names.names.size {
    if not is_whole and has_title(card, typed, names, shown) {
      is_shared = any other in 0..names.names.size {
        other != card and has_title(other, typed, names, shown)
      }

      if is_shared { result is none } else { result == names.names[card].text }
    }
  }

  // Typing what an employer's card says never adds a new name.
  claim if is_title and result is some(text) {
    any id in 0..names.names.size { names.is_called(id, text, :employer) }
  }

  if names.find(typed, :employer) is not none { return typed }
  key = unicode.name_key(typed)
  var found: NameId? = none
  for card, name in names.names {
    invariant every seen in 0..card { has_title(seen, typed, names, shown) == (found == seen) }
    invariant if found is some(seen) { seen < card }

    is_employer = shown.has(card) and name.kind == :employer
    if is_employer and unicode.name_key(name.title()) == key {
      prove if found is some(seen) { seen != card and has_title(seen, typed, names, shown) }
      if found is not none { return none }
      found = card
    }
  }

  if found is some(card) { names.names[card].text } else { typed }
}
