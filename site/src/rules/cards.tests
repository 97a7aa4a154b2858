import ./fixtures { SmallRow, Step, board_from, generated_board, rows_from }
import ./loading { with_rows }

fn describe(board: Board) -> List<Text> {
  cards_on(board).values().map(card => "{card.title} {card.lines} in {card.file_count()}")
}

test "a joined card counts a shared file once" {
  var board = board_from("a.c,Ann,10\na.c,ann@old,5\nb.c,ann@old,1\nb.c,Bo,12,Acme\nc.c,Bo,1")
  expect describe(board) == ["Bo 13 in 2", "Acme 12 in 1", "Ann 10 in 1", "ann@old 6 in 2"]
  expect board.join(0, 1)
  expect describe(board) == ["Ann 16 in 2", "Bo 13 in 2", "Acme 12 in 1"]
}

test "someone who leaves the table keeps a card only if they've been asked" {
  var board = board_from("a.c,Ann,10\na.c,Bo,5\na.c,Cy,5")
  board.record(1, :refused, none)
  expect describe(with_rows(board, rows_from("a.c,Ann,10"), :replace))
    == ["Ann 10 in 1", "Bo 0 in 0"]
}

test "rewritten work no longer needs its employer" {
  var board = board_from("a.c,Ann,10,Acme")
  expect cards_on(board).values()[0].missing_employers.has(1)
  board.set_rewritten(Place { file: 0, row: 0 }, true)
  expect cards_on(board).values()[0].missing_employers.size == 0
}

test "a joined card shows when it was last asked" {
  var board = board_from("a.c,Ann,10\na.c,ann@old,5")
  board.record(0, :asked, time.Date.of(2027, 1, 4))
  board.record(1, :asked, time.Date.of(2027, 1, 8))
  expect board.join(0, 1)
  expect cards_on(board).values()[0].since == time.Date.of(2027, 1, 8)
}

test "each card has the lines and the files of the rows that name it, however it's joined" (
  rows: List<SmallRow>,
  steps: List<Step>,
) {
  board = generated_board(rows, steps)
  cards = cards_on(board)
  for id in 0..board.roster.names.size {
    texts = board.roster.names.filter(name => name.card == id).map(name => name.text)
    own = rows.filter(
      row => texts.has("Person {row.author}")
        or (row.employer is some(firm) and texts.has("Firm {firm}"))
    )
    expect cards.has(id) == not own.is_empty()
    card = cards.get(id) else continue
    expect card.lines == own.sum(row => Int(row.lines))
    expect card.file_count() == Set.of(own.map(row => row.file)).size
  }
}

test "a note keeps the card of someone who leaves the table" {
  var board = board_from("a.c,Ann,10\na.c,Bo,5")
  board.set_note(1, "On leave until May")
  expect describe(with_rows(board, rows_from("a.c,Ann,10"), :replace))
    == ["Ann 10 in 1", "Bo 0 in 0"]
}

test "an employer is missing until they've agreed" {
  answer = Answer.all[each(0..5)]
  var board = board_from("a.c,Ann,10,Acme")
  board.record(1, answer, none)
  expect cards_on(board).values()[0].missing_employers.has(1) == (answer != :agreed)
}

test "an overwritten refusal keeps the card of someone who leaves the table" {
  var board = board_from("a.c,Ann,10\na.c,Bo,5")
  board.record(1, :refused, none)
  expect board.join(0, 1)
  board.record(0, :unasked, none)
  expect describe(with_rows(board, rows_from("a.c,Cy,10"), :replace))
    == ["Cy 10 in 1", "Ann 0 in 0"]
}

test "a corrected card shows its new text, and a search finds it by an earlier one too" {
  var board = board_from("a.c,Ann <ann@x.example>,5")
  expect board.correct(0, "Ann Lee <ann@new.example>")
  card = cards_on(board).values()[0]
  expect card.title == "Ann Lee" and card.address == "ann@new.example"
  expect card.matches("@new", board) and card.matches("@x", board) and not card.matches("@y", board)
}
