// A made-up project that's partway through, so that a first visit has something to try.
import time
import ./answer { Answer }
import ./board { Board, Place }
import ./loading { with_rows }
import ./work_table { read_table }
import ./roster { NameId }

const table_text: Str = embed "example.csv"

// Part of a name, its answer, and how many days ago that was recorded.
const answers: List<(Text, Answer, Int)> = [
  ("mira@larkspur", :agreed, 40),
  ("Wen", :agreed, 40),
  ("Jonas", :agreed, 26),
  ("Priya", :agreed, 19),
  ("noor@haddad", :agreed, 6),
  ("Kenji", :agreed, 22),
  ("Northgate Systems", :asked, 18),
  ("Sofia", :asked, 9),
  ("Lucía", :asked, 33),
  ("Viktor", :refused, 24),
  ("Orbital Freight", :refused, 11),
  ("Dale", :unreachable, 30),
  ("zx81", :unreachable, 35),
  ("nhaddad@univ", :unreachable, 35),
]

pub fn example_board(today: time.Date?) -> Board {
  var board = with_rows(Board.empty(), read_table(table_text).rows, :add)
  _ = board.join(name_containing(board, "mira@larkspur"), name_containing(board, "mira@laptop"))
  for (part, answer, days_ago) in answers {
    board.record(name_containing(board, part), answer, today?.plus_days(-days_ago))
  }

  board.set_note(name_containing(board, "Viktor"), "Wants his work to stay under the GPL.")
  board.set_note(name_containing(board, "Northgate Systems"), "Their legal team has the letter.")
  ast = board.files.find_where(file => file.path == "parser/ast.c") else panic("it's in the table")
  board.set_rewritten(Place { file: ast, row: 1 }, true)
  board
}

fn name_containing(board: Board, part: Str) -> NameId {
  board.roster.names.find_where(name => name.text.contains(part)) else panic("it's in the table")
}
