// Boards for tests, written as the tables that someone would paste.
import time
import ./answer { Answer }
import ./board { Board }
import ./loading { with_rows }
import ./work_table { Row, read_table }

pub fn rows_from(text: Str) -> List<Row> {
  found = read_table(text)
  expect found.problems == []
  found.rows
}

pub fn board_from(text: Str) -> Board { with_rows(Board.empty(), rows_from(text), :add) }

pub fn january(day: Int) -> time.Date { time.Date.of(2027, 1, day) else panic("January has it") }

// These types have few values, so that generated rows and steps often meet.
pub type Few = Int where 0 <= it <= 3
pub type Day = Int where 5 <= it <= 9
pub data SmallRow { file: Few, author: Few, lines: u8, employer: Few? }
pub type Step = record(u8, Answer, Day?) | join(u8, u8) | separate(u8) | rewrite(u8)

pub fn table_of(rows: [SmallRow]) -> Text {
  rows
    .map(row => {
      employer = row.employer.map(number => "Firm {number}") else ""
      "part{row.file % 2}/{row.file}.c,Person {row.author},{row.lines},{employer}"
    })
    .join("\n")
}

pub fn generated_board(rows: [SmallRow], steps: [Step]) -> Board {
  after_steps(board_from(table_of(rows)), steps)
}

pub fn after_steps(take board: Board, steps: [Step]) -> Board {
  (names, places) = (board.roster.names.size, board.places())
  if names == 0 { return board }
  for step in steps {
    match step {
      :record(id, given, day) =>
        board.record(board.name(id % names).card, given, day.map(it => january(it)))
      :join(kept, other) => _ = board.join(kept % names, other % names)
      :separate(id) => _ = board.separate(id % names)
      :rewrite(at) => board.set_rewritten(places[at % places.size], true)
    }
  }

  board
}
