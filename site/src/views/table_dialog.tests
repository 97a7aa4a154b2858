import test_tabs { css, open_tab }
import ../helpers {
  add_rows, column, downloaded, drag_card, file_statuses, new_board, open_section, open_with, paste,
  paste_replies, record, replace_table, round_table, save_elsewhere,
}
import ../rules/fixtures { board_from }

with test_tabs

test "a first paste takes the example's place" {
  tab = open_tab("/")
  tab.click("Paste a table")
  expect tab.is_disabled("Use this table")
  tab.type("Table", "a.c\tAnn\t1,200\tAcme")
  expect tab.is_visible(
    "Read 1 row. A new board of 1,200 lines in 1 file will take this one's place."
  )
  tab.click("Use this table")
  expect column(tab, "unasked") == ["Ann", "Acme"] and column(tab, "agreed") == []
}

test "a bad row stops the paste, and closing the dialog keeps the text" {
  tab = open_with()
  tab.click("Paste a table")
  tab.type("Table", "a.c,Ann,5\na.c,Bo,lots")
  expect tab.texts(css(".problems li")) == ["Line 2: “lots” isn't a number of lines."]
  expect tab.is_disabled("Use this table")
  tab.click("Cancel")
  tab.click("Paste a table")
  expect tab.value("Table") == "a.c,Ann,5\na.c,Bo,lots"
}

test "the first five bad rows are listed, and the rest are counted" {
  set_time_limit(120s)
  tab = open_with(round_table)
  tab.click("Paste a table")
  tab.type("Table", List.filled_by(7, at => "f{at + 1}.c,Ann,many").join("\n"))
  listed = List.filled_by(5, at => "Line {at + 1}: “many” isn't a number of lines.")
  expect tab.texts(css(".problems li")) == listed + ["And 2 more."]
  expect tab.is_disabled("Use this table")
}

test "a new author reopens a cleared file" {
  tab = open_with()
  drag_card(tab, "Di", "agreed")
  tab.click("Paste a table")
  tab.type("Table", "cli/e.c,Ed,100")
  expect tab.is_visible(
    "Read 1 row. The board will go from 1,500 lines in 5 files to 1,600 lines in 5 files."
  )
  tab.click("Use this table")
  expect tab.has_text(css(".toast"), "That reopens 1 file and the cli component.")
  expect column(tab, "agreed") == ["Di"]
}

test "a dropped file can replace the table" {
  tab = open_with()
  tab.click("Paste a table")
  tab.add_file("table.csv", "text/csv", "file,author,lines,firm\ncli/e.c,Di,45,Acme".bytes)
  tab.drop_files("Table", ["table.csv"])
  tab.type("What to do with it", replace_table)
  expect tab.has_text(css(".alert.warning"), "Not used: firm.")
  tab.click("Use this table")
  expect column(tab, "unasked") == ["Di"]
}

test "replacing the table keeps a yes, and starting a new board doesn't" {
  set_time_limit(120s)
  (choice, agreed) = each((replace_table, 1), (new_board, 0))
  tab = open_with()
  record(tab, "Di", "Agreed")
  tab.click("Paste a table")
  tab.type("Table", "cli/e.c,Di,45")
  tab.type("What to do with it", choice)
  tab.click("Use this table")
  expect column(tab, "agreed").size == agreed and tab.is_visible("{agreed} of 1 file")
}

test "a table of 20,000 rows loads, and is saved" {
  set_time_limit(120s)
  rows = List.filled_by(20_000, n => "part{n / 500}/file{n / 5}.c,Person {n % 1500},10")
  tab = open_tab("/")
  tab.click("Paste a table")
  tab.add_file("table.csv", "text/csv", rows.join("\n").bytes)
  tab.drop_files("Table", ["table.csv"])
  tab.click("Use this table")
  tab.reload()
  expect tab.texts(css(".headline")) == ["0 of 40 components cleared 0 of 4,000 files"]
  expect tab.is_visible("200,000 lines:")
}

test "a paste warns of refused work that it would take off the board" {
  set_time_limit(120s)
  (row, choice) =
    each(("a.c,Ann,60,Acme", add_rows), ("a.c,Ann,60,Acme\nmoved.c,Ann,900", replace_table))

  tab = open_with("a.c,Ann,900\na.c,Ann,60,Acme")
  record(tab, "Ann", "Refused")
  tab.click("Paste a table")
  tab.type("Table", "b.c,Bo,5")
  expect tab.count(css(".losses")) == 0
  tab.type("Table", row)
  tab.type("What to do with it", choice)
  expect tab.texts(css(".losses li")) == ["900 lines by Ann in a.c"]
}

test "a paste that's refused because of another tab can be tried again" {
  set_time_limit(120s)
  tab = open_with("a.c,Ann,100")
  tab.click("Paste a table")
  tab.type("Table", "b.c,Cy,5")
  save_elsewhere(tab, board_from("a.c,Bo,900"))
  tab.click("Use this table")
  expect tab.value("Table") == "b.c,Cy,5"
  tab.click("Use this table")
  expect column(tab, "unasked") == ["Bo", "Cy"]
}

test "a paste's warning counts every line that would go, and the entries that it doesn't list" {
  set_time_limit(120s)
  (files, lines, rest) = each((7, "2,800", 2), (6, "2,100", 1), (5, "1,500", 0))
  tab = open_with(List.filled_by(files, at => "f{at + 1}.c,Ann,{at + 1}00").join("\n"))
  tab.click("Paste a table")
  tab.type("Table", "z.c,Bo,1")
  tab.type("What to do with it", replace_table)
  expect tab.has_text(css(".losses strong"), "This would drop {lines} lines still needing consent.")

  var listed = List.filled_by(5, at => "{files - at}00 lines by Ann in f{files - at}.c")
  if rest > 0 { listed.push("And {rest} more.") }
  expect tab.texts(css(".losses li")) == listed
}

test "an address in angle brackets in the email column is written to, and a no from it counts" {
  set_time_limit(120s)
  tab = open_with()
  table = "file,author,email,lines\ncore/a.c,Ann Lee,<ann@x.example>,500"
  paste(tab, table, choice: new_board)
  open_section(tab, "Ask next")
  expect downloaded(tab, "Next batch") == ["Ann Lee|ann@x.example|500"]

  paste_replies(tab, "Ann Lee,yes,2027-01-05\nann@x.example,no,2027-01-07")
  expect tab.texts(css(".kept tbody tr > :first-child")) == ["Ann Lee"]
  tab.click("Close this list")
  expect file_statuses(tab) == ["core/a.c Blocked (Ann Lee)"]
  paste(tab, "core/a.c,Ann Lee <ann@x.example>,500")
  expect tab.texts(css(".share")) == ["500 lines · 1 file"]
    and column(tab, "refused") == ["Ann Lee"]
}
