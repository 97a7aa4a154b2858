// Which cards a reply's "who" may mean.
import unicode
import ./identity { address_in, display_name }
import ./roster { NameId, Roster }

type Key = address(Text) | name(Text)

// What a name on the board can be called.
fn keys_of(name: Str) -> List<Key> {
  var keys: List<Key> = [:name(unicode.name_key(name)), :name(unicode.name_key(display_name(name)))]
  if address_in(name) is some(address) { keys.push(:address(unicode.name_key(address))) }
  keys
}

// Every address counts, so that a row from two people can't be taken for the first one's alone.
fn keys_in(who: Str) -> List<Key> {
  var text: Text = who
  for mark in ["<", ">", ",", ";"] { text = text.replace(mark, " ") }
  addresses = text.words().list().map(word => Text(unbracketed(word))).filter(is_address)
  if addresses.is_empty() { return [:name(unicode.name_key(who))] }
  addresses.map(address => Key.address(unicode.name_key(address)))
}

// An address may end in a bracket of its own, as git's "root@host.(none)" does.
fn unbracketed(word: Str) -> Str { word.strip_prefix("(")?.strip_suffix(")") else word }

fn is_address(word: Text) -> Bool { word.find('@') is some(at) and at > 0 }

// `shown` has the cards that are on the board. The roster also has names whose work has gone.
pub spec fn fits(who: Str, card: NameId, names: Roster, shown: Set<NameId>) -> Bool {
  shown.has(card) and any name in names.names {
    name.card == card and any key in keys_in(who) { keys_of(name.text).has(key) }
  }
}

// The cards that each of these fits.
pub fn fitting_cards(whos: [Text], names: Roster, shown: Set<NameId>) -> List<Set<NameId>> {
  var index = Map<Key, List<NameId>>()
  for name in names.names {
    if not shown.has(name.card) { continue }
    for key in keys_of(name.text) { index.get_or_insert(key, []).push(name.card) }
  }

  whos.map(who => Set.of(keys_in(who).flat_map(key => index.get(key) else [])))
}
