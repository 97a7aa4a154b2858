import test_tabs { css, open_tab }
import ./helpers { column, drag_card, open_section, open_with, record, round_table, set_number }

with test_tabs

test "a move says what it cleared, and its toast undoes it" {
  set_time_limit(120s)
  tab = open_with()
  drag_card(tab, "Ann", "agreed")
  expect tab.has_text(css(".toast"), "Moved Ann to Agreed. That clears 1 file.")
  drag_card(tab, "Di", "agreed")
  expect tab.has_text(css(".toast"), "That clears 1 file and the cli component.")
  drag_card(tab, "Di", "refused")
  expect tab.has_text(css(".toast"), "That reopens 1 file and the cli component.")
  tab.click("Undo")
  expect column(tab, "agreed") == ["Ann", "Di"]
}

test "the keys undo and redo" {
  tab = open_with()
  drag_card(tab, "Ann", "asked")
  tab.press("ctrl+z")
  expect column(tab, "asked") == [] and tab.count(css(".toast")) == 0
  tab.press("ctrl+shift+z")
  expect column(tab, "asked") == ["Ann"]
}

test "undo can't erase another tab's work" {
  set_time_limit(120s)
  first = open_with()
  drag_card(first, "Ann", "asked")
  expect first.is_enabled("Undo the last change")
  second = open_tab("/")
  drag_card(second, "Bo", "refused")
  expect column(first, "refused") == ["Bo"] and column(second, "asked") == ["Ann"]
  expect first.is_disabled("Undo the last change")
}

test "several changes are undone, the latest first" {
  tab = open_with()
  record(tab, "Ann", "Agreed")
  record(tab, "Bo", "Agreed")
  tab.click("Undo the last change")
  expect column(tab, "agreed") == ["Ann"]
  tab.click("Undo the last change")
  tab.reload()
  expect column(tab, "agreed") == []
}

test "just the last 50 changes can be undone" {
  set_time_limit(300s)
  limit = "Most lines that are cheaper to rewrite"
  tab = open_with(round_table)
  tab.reload()
  open_section(tab, "Files")
  for lines in 101..=151 { set_number(tab, limit, lines) }
  for lines in reverse 101..151 {
    tab.click("Undo the last change")
    expect tab.value(limit) == "{lines}"
  }

  expect tab.is_disabled("Undo the last change") and tab.value(limit) == "101"
}
