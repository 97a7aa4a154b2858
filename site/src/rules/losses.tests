import ./clearance { file_reports }
import ./fixtures { SmallRow, Step, board_from, generated_board, rows_from, table_of }
import ./loading { with_rows }
import ./merging { Mode }

test "work that's agreed, rewritten or now under an alias is no loss" {
  var board = board_from("a.c,Ann,10\na.c,Bo,20\na.c,cy@old,30\na.c,Di,40\nb.c,Cy,50")
  board.record(0, :agreed, none)
  board.set_rewritten(board.places()[1], true)
  expect board.join(4, 2)
  later = with_rows(board, rows_from("a.c,Cy,30\na.c,Di,33"), :replace)
  expect losses(board, later)
    == [Loss { path: "b.c", card: 4, lines: 50 }, Loss { path: "a.c", card: 3, lines: 7 }]
}

test "no paste leaves a file with fewer lines to go unless they're listed" (
  first: List<SmallRow>,
  steps: List<Step>,
  second: List<SmallRow>,
  mode: Mode,
) {
  before = generated_board(first, steps)
  after = with_rows(before, rows_from(table_of(second)), mode)
  for was in file_reports(before, 0) {
    left = file_reports(after, 0).filter(it => it.path == was.path).sum(it => it.tally.open())
    listed = losses(before, after).filter(it => it.path == was.path).sum(it => it.lines)
    expect was.tally.open() - left <= listed <= was.tally.open()
  }
}
