import test_tabs { css }
import ../helpers { open_section, open_with, record }

with test_tabs

test "a suggested join doesn't turn silence into a yes" {
  tab = open_with()
  record(tab, "Ann", "Agreed")
  open_section(tab, "Aliases")
  expect tab.texts(css(".half > small")) == ["Agreed · 600 lines", "Unasked · 70 lines"]
  tab.click("Join alee to Ann")
  expect tab.is_visible("1 conflict") and tab.is_visible("Agreed 0")
  expect tab.texts(css(".versions p"))
    == ["Agreed as Ann <ann@x.example>", "Unasked as alee <ann@x.example>"]
  tab.click("Settle Ann")
  tab.click(css(".answers button", text: "Agreed"))
  tab.click("Close")
  expect not tab.is_visible("1 conflict") and tab.is_visible("Agreed 670")
}

test "a pair that's kept apart isn't suggested again" {
  tab = open_with()
  open_section(tab, "Aliases")
  tab.click("Keep apart: alee and Ann")
  tab.reload()
  open_section(tab, "Aliases")
  expect tab.count(css(".pairs li")) == 0
}

test "a double click joins one pair, and not the one that moves up into its place" {
  tab = open_with("a.c,Ann Lee,9\na.c,ann.lee,8\na.c,Bo Li,7\na.c,bo.li,6")
  open_section(tab, "Aliases")
  tab.point_at("Join ann.lee to Ann Lee", 4.0, 4.0)
  tab.double_click("Join ann.lee to Ann Lee")
  expect tab.count(css(".pairs li")) == 1
}
