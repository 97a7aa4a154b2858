// Brings pasted rows onto a board, without losing what staff have already recorded.
//
// The claims of `with_rows` say what a paste promises, along with loading/promises.stet and
// merging/promises.stet. The proofs are in loading/proofs.stet.
import unicode
import ./board { Board, Contribution, SourceFile }
import ./merging {
  Mode, adding_clears_nothing, has_no_more_lines, has_open_work, is_merge, merged_work,
  merging_again_adds_nothing,
}
import ./work_table { Row }
import ./roster { Kind, Name, NameId, Roster }

part loading/promises, loading/proofs

// Folders that hold a whole product, and so don't name a component.
const general_folders: List<Text> = [
  "", ".", "..", "src", "lib", "pkg", "packages", "crates", "internal",
]

pub fn with_rows(board: Board, rows: [Row], mode: Mode) -> Board {
  // A paste changes nobody's answer or card, and each new name begins unasked.
  claim result.roster.only_adds_to(board.roster)

  // It keeps every correction, and adds no name if it knows them all by any of their texts.
  claim result.roster.has_texts_of(board.roster) and result.roster.keeps_holders(board.roster)
  claim every row in rows { has_names_of(row, result.roster) }
  claim if every row in rows { has_names_of(row, board.roster) } { result.roster == board.roster }

  // No row is lost: its author, its employer and its lines all reach its file.
  claim every row in rows {
    any file in result.files {
      file.path == row.path and has_row(file.contributions, row, result.roster)
    }
  }

  // Each file has its rows merged with the work that it had, and no other file appears.
  claim merges_each_file(result.files, board.files, rows, result.roster, mode)

  // Adding keeps each file that no row mentions, just as it was.
  claim every was in board.files {
    if mode == :add and every row in rows { row.path != was.path } { result.files.has(was) }
  }

  // Adding rows never clears a file.
  claim every file in result.files {
    if mode == :add and has_open_work(work_in(file.path, board.files), board.roster) {
      has_open_work(file.contributions, result.roster)
    }
  }

  names = with_new_names(board.roster, rows)
  pasted = pasted_files(rows, names)
  files = merged_files(board.files, pasted, names, mode)
  prove every row in rows { pasted.has(row.path) }
  proof merges_keep_rows(files, board.files, rows, names, mode)
  proof adding_clears_no_file(files, board, rows, names, mode)
  Board(names, files)
}

fn with_new_names(known: Roster, rows: [Row]) -> Roster {
  claim result.only_adds_to(known)
  claim if every row in rows { has_names_of(row, known) } { result == known }

  var names = copy known, ids = ids_by_key(known)
  for (kind, text) in names_in(rows) {
    key = (kind, unicode.name_key(text))
    if not ids.has(key) { ids[key] = names.add(text, kind) }
  }

  names
}

fn names_in(rows: [Row]) -> List<(Kind, Text)> {
  authors = rows.map(row => (Kind.person, row.author))
  authors + rows.filter_map(row => row.employer.map(text => (Kind.employer, text)))
}

fn ids_by_key(names: Roster) -> Map<(Kind, Text), NameId> {
  claim every key: (Kind, Text) {
    result.get(key) == names.names.find_where(name => name.has_key(key.0, key.1))
  }

  var ids = Map<(Kind, Text), NameId>()
  for id, name in names.names { add_keys(edit ids, name, id) }

  ids
}

fn add_keys(edit ids: Map<(Kind, Text), NameId>, name: Name, id: NameId) {
  claim every key: (Kind, Text) {
    ids.get(key)
      == if not (old ids).has(key) and name.has_key(key.0, key.1) {
        some(id)
      } else {
        (old ids).get(key)
      }
  }

  texts = name.texts()
  for at, text in texts {
    invariant every key: (Kind, Text) {
      is_seen = key.0 == name.kind and any seen in texts[..at] { unicode.name_key(seen) == key.1 }
      ids.get(key) == if not (old ids).has(key) and is_seen { some(id) } else { (old ids).get(key) }
    }

    _ = ids.get_or_insert((name.kind, unicode.name_key(text)), id)
  }
}

data PastedFile { component: Text? = none, contributions: List<Contribution> = [] }

// Gathers rows by their paths.
fn pasted_files(rows: [Row], names: Roster) -> Map<Text, PastedFile> {
  claim every row in rows { has_names_of(row, names) }
  claim every path: Text {
    result.has(path) == any row in rows { row.path == path }
  }

  claim every path, file in result { file.contributions == pasted_to(path, rows, names) }

  ids = ids_by_key(names)
  var files = Map<Text, PastedFile>()
  for at, row in rows {
    invariant every seen in rows[..at] { has_names_of(seen, names) }
    invariant every path: Text {
      files.has(path) == any seen in rows[..at] { seen.path == path }
    }

    invariant every path, file in files { file.contributions == pasted_to(path, rows[..at], names) }

    author = pasted_id(ids, :person, row.author)
    var employers = List<NameId>()
    if row.employer is some(text) { employers.push(pasted_id(ids, :employer, text)) }
    prove Contribution { author, lines: row.lines, employers } == work_of(row, names)
    edit file = files.get_or_insert(row.path, PastedFile {})
    if row.component is not none { file.component = row.component }
    file.contributions.push(Contribution { author, lines: row.lines, employers })
  }

  files
}

fn pasted_id(ids: Map<(Kind, Text), NameId>, kind: Kind, text: Str) -> NameId {
  ids.get((kind, unicode.name_key(text))) else panic("every pasted name is in the roster by now")
}

fn merged_files(
  earlier: [SourceFile],
  pasted: Map<Text, PastedFile>,
  names: Roster,
  mode: Mode,
) -> List<SourceFile> {
  proved require earlier.all_distinct(file => file.path)
  claim every path, _ in pasted {
    any file in result { file.path == path }
  }

  claim every was in earlier {
    if mode == :add and not pasted.has(was.path) { result.has(was) }
  }

  claim every file in result {
    match pasted.get(file.path) {
      some(fresh) =>
        is_merge(file.contributions, work_in(file.path, earlier), fresh.contributions, names, mode)
      none => mode == :add and earlier.has(file)
    }
  }

  listed_files(earlier, pasted, mode).map(file => match pasted.get(file.path) {
    some(fresh) => SourceFile {
      path: file.path,
      component: fresh.component else file.component,
      contributions: merged_work(file.contributions, fresh.contributions, names, mode),
    }
    none => file
  })
}

// The earlier files that stay, and then an empty one for each new path.
fn listed_files(
  earlier: [SourceFile],
  pasted: Map<Text, PastedFile>,
  mode: Mode,
) -> List<SourceFile> {
  claim every path, _ in pasted {
    any file in result { file.path == path }
  }

  claim every was in earlier {
    if mode == :add { result.has(was) }
  }

  claim every file in result {
    (earlier.has(file) and (mode == :add or pasted.has(file.path)))
      or (pasted.has(file.path)
        and file.contributions.is_empty()
        and every was in earlier { was.path != file.path })
  }

  kept = earlier.filter(file => mode == :add or pasted.has(file.path))
  known_paths = Set.of(earlier.map(file => file.path))
  new_paths = pasted.keys().filter(path => not known_paths.has(path))
  added =
    new_paths.map(path => SourceFile { path, component: component_of(path), contributions: [] })

  prove every at, path in new_paths { (kept + added)[kept.size + at].path == path }
  kept + added
}

// The component of a file for which the table names none.
fn component_of(path: Str) -> Text {
  plain_path = path.replace(`\`, "/")
  var folders = plain_path.split('/').list()
  _ = folders.pop()
  folders.first_where(folder => not general_folders.has(folder)) else "top level"
}
