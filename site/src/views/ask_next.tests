import test_tabs { css }
import ../helpers { cells, drag_card, open_with }

with test_tabs

test "the ranking shows what each yes would clear" {
  tab = open_with()
  drag_card(tab, "Ann", "agreed")
  drag_card(tab, "Acme", "agreed")
  drag_card(tab, "alee", "unreachable")
  expect tab.has_text(css(".face:has(.badge.primary)"), "Bo")
  tab.click("Ask next")
  expect tab.texts(css("tbody .name")) == ["Bo", "Di", "Cy"]
  expect tab.texts(css("tbody .badge")) == ["core", "cli"]
  expect cells(tab, 1) == ["1", "2", "3"]
  expect cells(tab, 4) == ["2", "1", "0"]
  expect cells(tab, 5) == ["500", "40", "290"]
  tab.click("Mark as asked: Di")
  expect cells(tab, 6) == ["Unasked", "Asked today", "Unasked"]
}
