import test_tabs { open_tab }
import ./helpers { column }

with test_tabs

test "a first visit shows the example" {
  tab = open_tab("/")
  expect column(tab, "refused") == ["Viktor Hale", "Orbital Freight"]
}
