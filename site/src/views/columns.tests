import test_tabs { css, wait }
import ../helpers { column, drag_card, open_with }

with test_tabs

test "everyone begins unasked, with the most lines first" {
  tab = open_with()
  expect column(tab, "unasked") == ["Ann", "Bo", "Acme", "Cy", "alee", "Di"]
  expect tab.texts(css(".share"))[..3]
    == ["600 lines · 2 files", "500 lines · 2 files", "300 lines · 1 file"]
}

test "a dragged card stays in its column after a reload" {
  tab = open_with()
  expect tab.is_visible("Needs Acme")
  drag_card(tab, "Acme", "agreed")
  tab.reload()
  expect column(tab, "agreed") == ["Acme"]
  expect not tab.is_visible("Needs Acme")
}

test "the search finds a card by its address" {
  tab = open_with()
  tab.type("Find a card", "ANN@")
  expect column(tab, "unasked") == ["Ann", "alee"]
}

test "a long column is shown a part at a time" {
  tab = open_with(List.filled_by(35, n => "a.c,Person {n},1").join("\n"))
  expect column(tab, "unasked").size == 30
  tab.click("Show more (5 left)")
  expect column(tab, "unasked").size == 35
}
