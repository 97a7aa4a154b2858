import ./rules/board { Board }
import ./rules/clearance { component_reports, file_reports }
import ./rules/fixtures { board_from, rows_from }
import ./rules/loading { with_rows }

fn reports_on(board: Board) -> List<ComponentReport> {
  component_reports(file_reports(board, 50), 50)
}

test "a component that's reopened or cleared is announced, even if a file only came or went" {
  var smaller = board_from("cli/a.c,Ann,5\nnet/b.c,Ann,5")
  smaller.record(0, :agreed, none)
  (text, parts) =
    each(("cli/c.c,Bo,5", "the cli component"), ("cli/c.c,Bo,5\nnet/d.c,Bo,5", "2 components"))
  larger = with_rows(smaller, rows_from(text), :add)
  expect consequences(reports_on(smaller), reports_on(larger)) == ["That reopens {parts}."]
  expect consequences(reports_on(larger), reports_on(smaller)) == ["That clears {parts}."]
  expect consequences(reports_on(larger), reports_on(larger)) == []
}
