// What the person is looking at: a tab, some of the files, or a card that they're pointing to.
import extra/data_table { Query }
import ./rules/roster { NameId }
import ./state

pub table Section | label: Str {
  board           | "Board"
  ask_next        | "Ask next"
  files           | "Files"
  rewrites        | "Rewrites"
  aliases         | "Aliases"
}

pub var section = Section.board
pub var file_query = Query {}

var pointed_card: NameId? = none

// The files that stand out in the overview, while the pointer is on a card.
pub live lit_paths: Set<Text>? = if @pointed_card is some(id)
    and state.cards.get(id) is some(card) {
  Set.of(card.work.map(place => state.board.files[place.file].path))
} else {
  none
}

pub fn point_to(card: NameId?) { @pointed_card = card }

pub fn show(next: Section) {
  (@section, @file_query, @pointed_card) = (next, Query {}, none)
}

pub fn show_files(take query: Query) { (@section, @file_query) = (:files, query) }

pub fn show_component(name: Str) { show_files(Query {}.with_filter_value("component", name)) }
