// Brings pasted rows onto a board, without losing what staff have already recorded.
import unicode
import ./board { Board, Contribution, SourceFile }
import ./merging {
  Mode, adding_clears_nothing, has_no_more_lines, has_open_work, is_merge, merged_work,
  merging_again_adds_nothing,
}
import ./work_table { Row }
import ./roster { Kind, Name, NameId, Roster }

// Folders that hold a whole product, and so don't name a component.
const general_folders: List<Text> = [
  "", ".", "..", "src", "lib", "pkg", "packages", "crates", "internal",
]

// The contribution that a row stands for.
spec fn work_of(row: Row, names: Roster) -> Contribution {
  Contribution {
    author: names.holder_of(row.author, :person),
    lines: row.lines,
    employers: if row.employer is some(text) { [names.holder_of(text, :employer)] } else { [] },
  }
}

spec fn pasted_to(path: Str, rows: [Row], names: Roster) -> [Contribution] {
  rows.filter(row => row.path == path).map(row => work_of(row, names))
}

spec fn work_in(path: Str, files: [SourceFile]) -> [Contribution] {
  if files.find_where(file => file.path == path) is some(at) { files[at].contributions } else { [] }
}

spec fn has_row(contributions: [Contribution], row: Row, names: Roster) -> Bool {
  any work in contributions {
    names.is_called(work.author, row.author, :person)
      and work.lines >= row.lines
      and if row.employer is some(text) {
        any id in work.employers { names.is_called(id, text, :employer) }
      }
  }
}

pub fn with_rows(board: Board, rows: [Row], mode: Mode) -> Board {
  // A paste changes nobody's answer or card, and each new name begins unasked.
  claim result.roster.only_adds_to(board.roster)

  // It keeps every correction, and adds no name if it knows them all by any of their texts.
  claim result.roster.has_texts_of(board.roster) and result.roster.keeps_holders(board.roster)
  claim every row in rows { has_names_of(row, result.roster) }
  claim if every row in rows { has_names_of(row, board.roster) } { result.roster == board.roster }

  // No row is lost: its author, its employer and its lines all reach its file.
  claim every row in rows {
    any file in result.files {
      file.path == row.path and has_row(file.contributions, row, result.roster)
    }
  }

  // Each file has its rows merged with the work that it had, and no other file appears.
  claim every file in result.files {
    if any row in rows { row.path == file.path } {
      is_merge(
        file.contributions,
        work_in(file.path, board.files),
        pasted_to(file.path, rows, result.roster),
        result.roster,
        mode,
      )
    } else {
      mode == :add and board.files.has(file)
    }
  }

  // Adding keeps each file that no row mentions, just as it was.
  claim every was in board.files {
    if mode == :add and every row in rows { row.path != was.path } { result.files.has(was) }
  }

  // Adding rows never clears a file.
  claim every file in result.files {
    if mode == :add and has_open_work(work_in(file.path, board.files), board.roster) {
      has_open_work(file.contributions, result.roster)
    }
  }

  names = with_new_names(board.roster, rows)
  pasted = pasted_files(rows, names)
  files = merged_files(board.files, pasted, names, mode)
  prove every row in rows { pasted.has(row.path) }

  prove every row in rows {
    every file in files {
      if file.path == row.path { has_row(file.contributions, row, names) }
    }
  } by {
    merge_has_row(file.contributions, work_in(file.path, board.files), rows, row, names, mode)
  }

  prove every file in files {
    if mode == :add and has_open_work(work_in(file.path, board.files), board.roster) {
      has_open_work(file.contributions, names)
    }
  } by {
    earlier = work_in(file.path, board.files)
    if pasted.has(file.path) {
      adding_clears_nothing(file.contributions, earlier, pasted_to(file.path, rows, names), names)
    }
  }

  Board(names, files)
}

// `later` is `once` after any number of corrections, and of forgettings of texts that no row gives.
// Each of those keeps the files, and the names that the rows' texts lead to.
pub proof fn pasting_again_counts_nothing_twice(
  board: Board,
  rows: [Row],
  first_mode: Mode,
  later: Board,
  mode: Mode,
) {
  spec once = with_rows(board, rows, first_mode)
  spec again = with_rows(later, rows, mode)

  require with_rows(board, rows, first_mode) returns _ and with_rows(later, rows, mode) returns _
  require later.files == once.files and later.roster.names.size >= once.roster.names.size
  require every row in rows { work_of(row, later.roster) == work_of(row, once.roster) }

  claim again.roster == later.roster
  claim every file in again.files {
    has_no_more_lines(file.contributions, work_in(file.path, once.files))
  }

  prove every row in rows { has_names_of(row, later.roster) }

  prove again.roster == later.roster
  prove every file in again.files {
    has_no_more_lines(file.contributions, work_in(file.path, once.files))
  } by {
    had = work_in(file.path, once.files)
    if any row in rows { row.path == file.path } {
      same_names_same_work(file.path, rows, once.roster, again.roster)
      pasted = pasted_to(file.path, rows, once.roster)
      first = work_in(file.path, board.files)
      prove any was in once.files { was.path == file.path }
      prove is_merge(had, first, pasted, once.roster, first_mode)
      prove is_merge(file.contributions, had, pasted, again.roster, mode)
      merging_again_adds_nothing(
        first,
        had,
        file.contributions,
        pasted,
        (once.roster, again.roster),
        (first_mode, mode),
      )
    } else {
      prove file.contributions == had
    }
  }
}

proof fn same_names_same_work(path: Str, rows: [Row], names: Roster, later: Roster) {
  require every row in rows { work_of(row, later) == work_of(row, names) }
  claim pasted_to(path, rows, later) == pasted_to(path, rows, names)
}

spec fn has_names_of(row: Row, names: Roster) -> Bool {
  names.is_called(names.holder_of(row.author, :person), row.author, :person)
    and if row.employer is some(text) {
      names.is_called(names.holder_of(text, :employer), text, :employer)
    }
}

proof fn merge_has_row(
  now: [Contribution],
  earlier: [Contribution],
  rows: [Row],
  row: Row,
  names: Roster,
  mode: Mode,
) {
  require rows.has(row) and has_names_of(row, names)
  require is_merge(now, earlier, pasted_to(row.path, rows, names), names, mode)
  claim has_row(now, row, names)

  prove pasted_to(row.path, rows, names).has(work_of(row, names))
}

fn ids_by_key(names: Roster) -> Map<(Kind, Text), NameId> {
  claim every key: (Kind, Text) {
    result.get(key) == names.names.find_where(name => name.has_key(key.0, key.1))
  }

  var ids = Map<(Kind, Text), NameId>()
  for id, name in names.names { add_keys(edit ids, name, id) }

  ids
}

fn add_keys(edit ids: Map<(Kind, Text), NameId>, name: Name, id: NameId) {
  claim every key: (Kind, Text) {
    ids.get(key)
      == if not (old ids).has(key) and name.has_key(key.0, key.1) {
        some(id)
      } else {
        (old ids).get(key)
      }
  }

  texts = name.texts()
  for at, text in texts {
    invariant every key: (Kind, Text) {
      is_seen = key.0 == name.kind and any seen in texts[..at] { unicode.name_key(seen) == key.1 }
      ids.get(key) == if not (old ids).has(key) and is_seen { some(id) } else { (old ids).get(key) }
    }

    _ = ids.get_or_insert((name.kind, unicode.name_key(text)), id)
  }
}

fn names_in(rows: [Row]) -> List<(Kind, Text)> {
  authors = rows.map(row => (Kind.person, row.author))
  authors + rows.filter_map(row => row.employer.map(text => (Kind.employer, text)))
}

fn with_new_names(known: Roster, rows: [Row]) -> Roster {
  claim result.only_adds_to(known)
  claim if every row in rows { has_names_of(row, known) } { result == known }

  var names = copy known, ids = ids_by_key(known)
  for (kind, text) in names_in(rows) {
    key = (kind, unicode.name_key(text))
    if not ids.has(key) { ids[key] = names.add(text, kind) }
  }

  names
}

data PastedFile { component: Text? = none, contributions: List<Contribution> = [] }

// Gathers rows by their paths.
fn pasted_files(rows: [Row], names: Roster) -> Map<Text, PastedFile> {
  claim every row in rows { has_names_of(row, names) }
  claim every path: Text {
    result.has(path) == any row in rows { row.path == path }
  }

  claim every path, file in result { file.contributions == pasted_to(path, rows, names) }

  ids = ids_by_key(names)
  var files = Map<Text, PastedFile>()
  for at, row in rows {
    invariant every seen in rows[..at] { has_names_of(seen, names) }
    invariant every path: Text {
      files.has(path) == any seen in rows[..at] { seen.path == path }
    }

    invariant every path, file in files { file.contributions == pasted_to(path, rows[..at], names) }

    author = pasted_id(ids, :person, row.author)
    var employers = List<NameId>()
    if row.employer is some(text) { employers.push(pasted_id(ids, :employer, text)) }
    prove Contribution { author, lines: row.lines, employers } == work_of(row, names)
    edit file = files.get_or_insert(row.path, PastedFile {})
    if row.component is not none { file.component = row.component }
    file.contributions.push(Contribution { author, lines: row.lines, employers })
  }

  files
}

fn pasted_id(ids: Map<(Kind, Text), NameId>, kind: Kind, text: Str) -> NameId {
  ids.get((kind, unicode.name_key(text))) else panic("every pasted name is in the roster by now")
}

fn merged_files(
  earlier: [SourceFile],
  pasted: Map<Text, PastedFile>,
  names: Roster,
  mode: Mode,
) -> List<SourceFile> {
  proved require earlier.all_distinct(file => file.path)
  claim every path, _ in pasted {
    any file in result { file.path == path }
  }

  claim every was in earlier {
    if mode == :add and not pasted.has(was.path) { result.has(was) }
  }

  claim every file in result {
    match pasted.get(file.path) {
      some(fresh) =>
        is_merge(file.contributions, work_in(file.path, earlier), fresh.contributions, names, mode)
      none => mode == :add and earlier.has(file)
    }
  }

  listed_files(earlier, pasted, mode).map(file => match pasted.get(file.path) {
    some(fresh) => SourceFile {
      path: file.path,
      component: fresh.component else file.component,
      contributions: merged_work(file.contributions, fresh.contributions, names, mode),
    }
    none => file
  })
}

// The earlier files that stay, and then an empty one for each new path.
fn listed_files(
  earlier: [SourceFile],
  pasted: Map<Text, PastedFile>,
  mode: Mode,
) -> List<SourceFile> {
  claim every path, _ in pasted {
    any file in result { file.path == path }
  }

  claim every was in earlier {
    if mode == :add { result.has(was) }
  }

  claim every file in result {
    (earlier.has(file) and (mode == :add or pasted.has(file.path)))
      or (pasted.has(file.path)
        and file.contributions.is_empty()
        and every was in earlier { was.path != file.path })
  }

  kept = earlier.filter(file => mode == :add or pasted.has(file.path))
  known_paths = Set.of(earlier.map(file => file.path))
  new_paths = pasted.keys().filter(path => not known_paths.has(path))
  added =
    new_paths.map(path => SourceFile { path, component: component_of(path), contributions: [] })

  prove every at, path in new_paths { (kept + added)[kept.size + at].path == path }
  kept + added
}

// The component of a file for which the table names none.
fn component_of(path: Str) -> Text {
  plain_path = path.replace(`\`, "/")
  var folders = plain_path.split('/').list()
  _ = folders.pop()
  folders.first_where(folder => not general_folders.has(folder)) else "top level"
}
