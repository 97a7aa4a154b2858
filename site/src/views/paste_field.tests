import clock { FakeClock }
import test_tabs { css }
import ../helpers { column, january_8_ms, open_with, round_table }

with Clock = FakeClock { ms: january_8_ms }
with test_tabs

test "a dropped file that isn't UTF-8 is refused, and leaves what was typed" {
  set_time_limit(120s)
  (button, field) = each(("Paste a table", "Table"), ("Paste replies", "Replies"))
  tab = open_with(round_table)
  tab.click(button)
  tab.type(field, "draft")
  tab.add_file("latin.csv", "text/csv", concat(["Ren", [u8(0xE9)]]))
  tab.drop_files(field, ["latin.csv"])
  expect tab.is_visible("That file isn't UTF-8 text. Save it as CSV first.")
  expect tab.value(field) == "draft"
}

test "a dropped file of replies takes the place of what was typed" {
  set_time_limit(120s)
  tab = open_with(round_table)
  tab.click("Paste replies")
  tab.type("Replies", "draft")
  tab.add_file("replies.csv", "text/csv", "Ann,yes,2027-01-07".bytes)
  tab.drop_files("Replies", ["replies.csv"])
  expect tab.value("Replies") == "Ann,yes,2027-01-07"
  expect tab.texts(css(".outcome"))
    == ["1 card would move. That clears 1 file. 0 rows already recorded, and 0 set aside."]
}

test "each dialog keeps its own text, until that text has been used" {
  set_time_limit(120s)
  (row, reply) = ("doc/e.md,Di <di@x.example>,60", "Ann,yes,2027-01-07")
  tab = open_with(round_table)
  tab.click("Paste a table")
  tab.type("Table", row)
  tab.click("Cancel")
  tab.click("Paste replies")
  tab.type("Replies", reply)
  tab.click("Cancel")

  tab.click("Paste replies")
  expect tab.value("Replies") == reply
  tab.click("Record these replies")
  expect column(tab, "agreed") == ["Ann"]
  tab.click("Paste replies")
  expect tab.value("Replies") == ""
  tab.click("Cancel")
  tab.click("Paste a table")
  expect tab.value("Table") == row
}
