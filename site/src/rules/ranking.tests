import ./clearance { component_reports, file_reports }
import ./fixtures { SmallRow, Step, board_from, generated_board }

fn cleared_files(board: Board) -> Int {
  file_reports(board, 0).count(file => file.status == :cleared)
}

fn cleared_components(board: Board) -> List<Text> {
  component_reports(file_reports(board, 0), 0)
    .filter(it => it.status == :cleared)
    .map(it => it.name)
}

fn ranked_names(board: Board) -> List<Text> {
  ranking(board).map(prospect => "{board.name(prospect.card).text} {prospect.lines}")
}

test "a yes clears just what the ranking says that it would" (
  rows: List<SmallRow>,
  steps: List<Step>,
) {
  board = generated_board(rows, steps)
  prospects = ranking(board)
  for card, standing in board.roster.standings() {
    if board.name(card).card != card or standing is not (:unasked | :asked) {
      expect prospects.all(prospect => prospect.card != card)
      continue
    }

    promised = prospects.first_where(prospect => prospect.card == card) else Prospect { card }
    var after = copy board
    after.record(card, :agreed, none)
    expect cleared_files(after) == cleared_files(board) + promised.files
    expect cleared_components(after).sorted()
      == (cleared_components(board) + promised.components).sorted()
  }
}

test "a component counts for more than files, and a file for more than lines" {
  board = board_from("x/a.c,Di,800\nx/a.c,Ann,900\nx/b.c,Bo,50\nx/c.c,Bo,50\ny/d.c,Cy,1")
  expect ranked_names(board) == ["Cy 1", "Bo 100", "Ann 900", "Di 800"]
}

test "work that an employer has refused is no reason to ask its author" {
  var board = board_from("a.c,Ann,900,Acme\nb.c,Ann,5\nc.c,Bo,70,Acme")
  board.record(2, :refused, none)
  expect ranked_names(board) == ["Ann 5"]
}

test "work that's been rewritten is no reason to ask its author" {
  var board = board_from("a.c,Ann,900\nb.c,Ann,5")
  board.set_rewritten(board.places()[0], true)
  expect ranked_names(board) == ["Ann 5"]
}

test "work whose employer is unreachable still waits for its author" {
  var board = board_from("a.c,Ann,900,Acme\nb.c,Ann,5")
  board.record(1, :unreachable, none)
  expect ranked_names(board) == ["Ann 905"]
}
