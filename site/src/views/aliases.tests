import test_tabs { css }
import ../helpers { open_section, open_with, record }

with test_tabs

test "a suggested join doesn't turn silence into a yes" {
  tab = open_with()
  record(tab, "Ann", "Agreed")
  open_section(tab, "Aliases")
  expect tab.texts(css(".half > small")) == ["Agreed · 600 lines", "Unasked · 70 lines"]
  tab.click("Join alee to Ann")
  expect tab.is_visible("1 conflict") and tab.is_visible("Agreed 0")
  expect tab.texts(css(".versions p"))
    == ["Agreed as Ann <ann@x.example>", "Unasked as alee <ann@x.example>"]
  tab.click("Settle Ann")
  tab.click(css(".answers button", text: "Agreed"))
  tab.click("Close")
  expect not tab.is_visible("1 conflict") and tab.is_visible("Agreed 670")
}

test "a pair that's kept apart isn't suggested again" {
  tab = open_with()
  open_section(tab, "Aliases")
  tab.click("Keep apart: alee and Ann")
  tab.reload()
  open_section(tab, "Aliases")
  expect tab.count(css(".pairs li")) == 0
}
