// Brings pasted rows onto a board, without losing what staff have already recorded.
import unicode
import ./board { Board, Contribution, SourceFile }
import ./merging { Mode, merged_work }
import ./paste { Row }
import ./roster { Kind, NameId, Roster }

// Folders that hold a whole product, and so don't name a component.
const general_folders: List<Text> = ["", "src", "lib", "pkg", "packages", "crates", "internal"]

pub fn with_rows(board: Board, rows: [Row], mode: Mode) -> Board {
  // A paste changes nobody's answer or card, and each new name begins unasked.
  spec known = board.roster.names
  claim result.roster.names.size >= known.size
  claim every id, name in result.roster.names {
    if id < known.size { name == known[id] } else { name.answer == :unasked and name.card == id }
  }

  names = with_new_names(board.roster, rows)
  Board(names, merged_files(board.files, pasted_files(rows, ids_by_key(names)), mode))
}

fn ids_by_key(names: Roster) -> Map<(Kind, Text), NameId> {
  var ids = Map<(Kind, Text), NameId>()
  for id, name in names.names { ids[(name.kind, unicode.name_key(name.text))] = id }
  ids
}

fn names_in(rows: [Row]) -> List<(Kind, Text)> {
  authors = rows.map(row => (Kind.person, row.author))
  authors + rows.filter_map(row => row.employer.map(text => (Kind.employer, text)))
}

fn with_new_names(known: Roster, rows: [Row]) -> Roster {
  var names = copy known, ids = ids_by_key(known)
  for (kind, text) in names_in(rows) {
    key = (kind, unicode.name_key(text))
    if not ids.has(key) { ids[key] = names.add(text, kind) }
  }

  names
}

data PastedFile { component: Text? = none, contributions: List<Contribution> = [] }

// Gathers rows by their paths.
fn pasted_files(rows: [Row], ids: Map<(Kind, Text), NameId>) -> Map<Text, PastedFile> {
  var files = Map<Text, PastedFile>()
  for row in rows {
    author = id_of(ids, :person, row.author)
    var employers = List<NameId>()
    if row.employer is some(text) { employers.push(id_of(ids, :employer, text)) }
    edit file = files.get_or_insert(row.path, PastedFile {})
    if row.component is not none { file.component = row.component }
    file.contributions.push(Contribution { author, lines: row.lines, employers })
  }

  files
}

fn id_of(ids: Map<(Kind, Text), NameId>, kind: Kind, text: Str) -> NameId {
  ids.get((kind, unicode.name_key(text))) else panic("every pasted name is in the roster by now")
}

fn merged_files(
  earlier: [SourceFile],
  pasted: Map<Text, PastedFile>,
  mode: Mode,
) -> List<SourceFile> {
  var files = Map.of(earlier, file => (file.path, file))
  if mode == :replace { files.retain((path, _) => pasted.has(path)) }
  for path, fresh in pasted {
    edit file = files.get_or_insert(path, SourceFile {
      path,
      component: component_of(path),
      contributions: [],
    })

    if fresh.component is some(name) { file.component = name }
    file.contributions = merged_work(file.contributions, fresh.contributions, mode)
  }

  files.values()
}

// The component of a file for which the table names none.
fn component_of(path: Str) -> Text {
  plain_path = path.replace(`\`, "/")
  var folders = plain_path.split('/').list()
  _ = folders.pop()
  folders.first_where(folder => not general_folders.has(folder)) else "top level"
}
