// Which tab is showing, and which files it's narrowed to.
import extra/data_table { Query }

pub table Section | label: Str {
  board           | "Board"
  ask_next        | "Ask next"
  files           | "Files"
  rewrites        | "Rewrites"
  aliases         | "Aliases"
}

pub var section = Section.board
pub var file_query = Query {}

pub fn show(next: Section) { (@section, @file_query) = (next, Query {}) }

pub fn show_files(take query: Query) { (@section, @file_query) = (:files, query) }

pub fn show_component(name: Str) { show_files(Query {}.with_filter_value("component", name)) }
