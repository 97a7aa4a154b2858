// What a paste of work promises, beyond the claims of `with_rows`. None of this runs.
part of loading

// `later` is `once` after any number of corrections, and of forgettings of texts that no row gives.
// Each of those keeps the files, and the names that the rows' texts lead to.
pub proof fn pasting_again_counts_nothing_twice(
  board: Board,
  rows: [Row],
  first_mode: Mode,
  later: Board,
  mode: Mode,
) {
  spec once = with_rows(board, rows, first_mode)
  spec again = with_rows(later, rows, mode)

  require with_rows(board, rows, first_mode) returns _ and with_rows(later, rows, mode) returns _
  require later.files == once.files and later.roster.names.size >= once.roster.names.size
  require every row in rows { work_of(row, later.roster) == work_of(row, once.roster) }

  claim again.roster == later.roster
  claim every file in again.files {
    has_no_more_lines(file.contributions, work_in(file.path, once.files))
  } by {
    no_file_grows(board, rows, first_mode, later, mode, file)
  }
}

// --- The terms that the claims use ---

// `is_merge` has all that's promised about a file that the rows mention.
spec fn merges_each_file(
  now: [SourceFile],
  earlier: [SourceFile],
  rows: [Row],
  names: Roster,
  mode: Mode,
) -> Bool {
  every file in now {
    if any row in rows { row.path == file.path } {
      is_merge(
        file.contributions,
        work_in(file.path, earlier),
        pasted_to(file.path, rows, names),
        names,
        mode,
      )
    } else {
      mode == :add and earlier.has(file)
    }
  }
}

spec fn has_names_of(row: Row, names: Roster) -> Bool {
  names.is_called(names.holder_of(row.author, :person), row.author, :person)
    and if row.employer is some(text) {
      names.is_called(names.holder_of(text, :employer), text, :employer)
    }
}

spec fn has_row(contributions: [Contribution], row: Row, names: Roster) -> Bool {
  opaque

  any work in contributions {
    names.is_called(work.author, row.author, :person)
      and work.lines >= row.lines
      and if row.employer is some(text) {
        any id in work.employers { names.is_called(id, text, :employer) }
      }
  }
}

// The contribution that a row stands for.
spec fn work_of(row: Row, names: Roster) -> Contribution {
  Contribution {
    author: names.holder_of(row.author, :person),
    lines: row.lines,
    employers: if row.employer is some(text) { [names.holder_of(text, :employer)] } else { [] },
  }
}

spec fn pasted_to(path: Str, rows: [Row], names: Roster) -> [Contribution] {
  rows.filter(row => row.path == path).map(row => work_of(row, names))
}

spec fn work_in(path: Str, files: [SourceFile]) -> [Contribution] {
  if files.find_where(file => file.path == path) is some(at) { files[at].contributions } else { [] }
}
