// Which cards a reply's "who" may mean.
import unicode
import ./identity { address_in, title_in }
import ./roster { Name, NameId, Roster }

type Key = address(Text) | name(Text)

// What a name on the board can be called. A form goes on giving what it was before a correction.
fn keys_of(name: Name) -> List<Key> {
  claim every key: Key {
    result.has(key)
      == (keys_of_text(name.text).has(key)
        or any text in name.earlier_texts { keys_of_text(text).has(key) })
  }

  name.texts().flat_map(text => keys_of_text(text))
}

fn keys_of_text(text: Str) -> List<Key> {
  var keys: List<Key> = [:name(unicode.name_key(text)), :name(unicode.name_key(title_in(text)))]
  if address_in(text) is some(address) { keys.push(:address(unicode.name_key(address))) }
  keys
}

// Every address counts, so that a row from two people can't be taken for the first one's alone.
fn keys_in(who: Str) -> List<Key> {
  var text: Text = who
  for mark in ["<", ">", ",", ";"] { text = text.replace(mark, " ") }
  addresses = text.words().list().map(word => Text(unbracketed(word))).filter(is_address)
  if addresses.is_empty() { return [:name(unicode.name_key(who))] }
  addresses.map(address => Key.address(unicode.name_key(address)))
}

// An address may end in a bracket of its own, as git's "root@host.(none)" does.
fn unbracketed(word: Str) -> Str { word.strip_prefix("(")?.strip_suffix(")") else word }

fn is_address(word: Text) -> Bool { word.find('@') is some(at) and at > 0 }

// `shown` has the cards that are on the board. The roster also has names whose work has gone.
pub spec fn fits(who: Str, card: NameId, names: Roster, shown: Set<NameId>) -> Bool {
  opaque

  shown.has(card) and any name in names.names {
    name.card == card and any key in keys_in(who) { keys_of(name).has(key) }
  }
}

// The cards that each of these fits. A card may be listed more than once.
pub fn fitting_cards(whos: [Text], names: Roster, shown: Set<NameId>) -> List<List<NameId>> {
  claim result.size == whos.size
  claim every at, who in whos {
    every card: NameId { result[at].has(card) == fits(who, card, names, shown) }
  }

  index = cards_by_key(names, shown)
  whos.map(who => cards_with(keys_in(who), index))
}

fn cards_with(keys: [Key], index: Map<Key, List<NameId>>) -> List<NameId> {
  claim every card: NameId {
    result.has(card) == any key in keys { lists(index, key, card) }
  }

  keys.flat_map(key => index.get(key) else [])
}

spec fn lists(index: Map<Key, List<NameId>>, key: Key, card: NameId) -> Bool {
  index.get(key) is some(cards) and cards.has(card)
}

fn cards_by_key(names: Roster, shown: Set<NameId>) -> Map<Key, List<NameId>> {
  claim every key: Key {
    every card: NameId {
      lists(result, key, card)
        == (shown.has(card)
          and any name in names.names { name.card == card and keys_of(name).has(key) })
    }
  }

  var index = Map<Key, List<NameId>>()
  for name in names.names {
    if shown.has(name.card) { add_card(edit index, keys_of(name), name.card) }
  }

  index
}

fn add_card(edit index: Map<Key, List<NameId>>, keys: [Key], card: NameId) {
  claim every key: Key {
    every other: NameId {
      lists(index, key, other)
        == (lists(old index, key, other) or (other == card and keys.has(key)))
    }
  }

  for key in keys { index.get_or_insert(key, []).push(card) }
}
