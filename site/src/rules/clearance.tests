import ./board { Contribution, Place }
import ./roster { Roster }

const ann = 0
const bo = 1
const acme = 2

// Ann has agreed. Bo wrote part of b.c while he worked for Acme.
fn small_board(bo_lines: u32 = 60) -> Board {
  var names = Roster()
  for person in ["Ann", "Bo"] { _ = names.add(person, :person) }
  _ = names.add("Acme", :employer)
  names.record(ann, :agreed, none)
  by_ann = Contribution { author: ann, lines: 100 }
  by_bo = Contribution { author: bo, lines: bo_lines, employers: [acme] }
  Board(names, [
    SourceFile { path: "a.c", component: "core", contributions: [by_ann] },
    SourceFile { path: "cli.c", component: "cli", contributions: [by_ann] },
    SourceFile { path: "b.c", component: "core", contributions: [by_ann, by_bo] },
  ])
}

fn statuses(board: Board, rewrite_limit: Int = 50) -> List<Status> {
  file_reports(board, rewrite_limit).map(file => file.status)
}

test "a file is cleared only when the author and the employer have both agreed" {
  (by_author, by_employer) = (Answer.all[each(0..5)], Answer.all[each(0..5)])
  var board = small_board()
  board.record(bo, by_author, none)
  board.record(acme, by_employer, none)
  expected: Status = match (by_author, by_employer) {
    (:agreed, :agreed) => :cleared
    (:refused | :unreachable, _) | (_, :refused | :unreachable) => :blocked
    else => :waiting
  }

  expect statuses(board) == [:cleared, :cleared, expected]
}

test "a rewrite clears a file in spite of a refusal" {
  var board = small_board()
  board.record(acme, :refused, none)
  expect file_reports(board, 50)[2].tally == Tally { agreed: 100, refused: 60 }
  board.set_rewritten(Place { file: 2, row: 1 }, true)
  expect file_reports(board, 50)[2].tally == Tally { agreed: 100, rewritten: 60 }
  expect statuses(board)[2] == :cleared
}

test "open lines are cheaper to rewrite up to the limit, and no further" {
  expect statuses(small_board(), rewrite_limit: 60)[2] == :cheap
  expect statuses(small_board(), rewrite_limit: 59)[2] == :waiting
}

test "a contribution of no lines still needs consent" {
  expect statuses(small_board(bo_lines: 0))[2] == :cheap
}

test "a component gathers its files from all over the table" {
  components = component_reports(file_reports(small_board(), 50), 50)
  expect components.map(it => "{it.name} {it.tally.total()} {it.status.name}")
    == ["core 260 waiting", "cli 100 cleared"]
}
