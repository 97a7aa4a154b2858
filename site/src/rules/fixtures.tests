// Boards for tests, written as the tables that someone would paste.
import ./board { Board }
import ./loading { with_rows }
import ./paste { Row, read_table }

pub fn rows_from(text: Str) -> List<Row> {
  found = read_table(text)
  expect found.problems == []
  found.rows
}

pub fn board_from(text: Str) -> Board { with_rows(Board.empty(), rows_from(text), :add) }
