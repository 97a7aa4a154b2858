// Why `with_rows` keeps its promises. None of this runs.
part of loading

proof fn merges_keep_rows(
  now: [SourceFile],
  earlier: [SourceFile],
  rows: [Row],
  names: Roster,
  mode: Mode,
) {
  require merges_each_file(now, earlier, rows, names, mode)
  require every row in rows { has_names_of(row, names) }
  require every row in rows {
    any file in now { file.path == row.path }
  }

  claim every row in rows {
    any file in now {
      file.path == row.path and has_row(file.contributions, row, names)
    }
  } by {
    if now.find_where(file => file.path == row.path) is some(at) {
      merge_has_row(now[at].contributions, work_in(row.path, earlier), rows, row, names, mode)
    }
  }
}

proof fn merge_has_row(
  now: [Contribution],
  earlier: [Contribution],
  rows: [Row],
  row: Row,
  names: Roster,
  mode: Mode,
) {
  require rows.has(row) and has_names_of(row, names)
  require is_merge(now, earlier, pasted_to(row.path, rows, names), names, mode)
  claim has_row(now, row, names)

  prove pasted_to(row.path, rows, names).has(work_of(row, names))
}

proof fn adding_clears_no_file(
  now: [SourceFile],
  board: Board,
  rows: [Row],
  names: Roster,
  mode: Mode,
) {
  require merges_each_file(now, board.files, rows, names, mode) and names.only_adds_to(board.roster)
  claim every file in now {
    if mode == :add and has_open_work(work_in(file.path, board.files), board.roster) {
      has_open_work(file.contributions, names)
    }
  } by {
    earlier = work_in(file.path, board.files)
    if any row in rows { row.path == file.path } {
      adding_clears_nothing(file.contributions, earlier, pasted_to(file.path, rows, names), names)
    }
  }
}

// This is `pasting_again_counts_nothing_twice`, for one file.
proof fn no_file_grows(
  board: Board,
  rows: [Row],
  first_mode: Mode,
  later: Board,
  mode: Mode,
  file: SourceFile,
) {
  spec once = with_rows(board, rows, first_mode)
  spec again = with_rows(later, rows, mode)

  require with_rows(board, rows, first_mode) returns _ and with_rows(later, rows, mode) returns _
  require later.files == once.files and again.files.has(file)
  require every row in rows { work_of(row, again.roster) == work_of(row, once.roster) }

  claim has_no_more_lines(file.contributions, work_in(file.path, once.files))

  had = work_in(file.path, once.files)
  if any row in rows { row.path == file.path } {
    same_names_same_work(file.path, rows, once.roster, again.roster)
    pasted = pasted_to(file.path, rows, once.roster)
    first = work_in(file.path, board.files)
    prove any was in once.files { was.path == file.path }
    prove is_merge(had, first, pasted, once.roster, first_mode)
    prove is_merge(file.contributions, had, pasted, again.roster, mode)
    merging_again_adds_nothing(
      first,
      had,
      file.contributions,
      pasted,
      (once.roster, again.roster),
      (first_mode, mode),
    )
  } else {
    prove file.contributions == had
  }
}

proof fn same_names_same_work(path: Str, rows: [Row], names: Roster, later: Roster) {
  require every row in rows { work_of(row, later) == work_of(row, names) }
  claim pasted_to(path, rows, later) == pasted_to(path, rows, names)
}
