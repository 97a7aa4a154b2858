import test_tabs { open_tab, wait }
import ./helpers { column, open_with, record }

with test_tabs

test "a first visit shows the example" {
  tab = open_tab("/")
  expect column(tab, "refused") == ["Viktor Hale", "Orbital Freight"]
}

test "a week of silence isn't a yes" {
  set_time_limit(120s)
  tab = open_with()
  record(tab, "Di", "Asked")
  wait(24h * 7)
  expect tab.is_visible("Asked 7 days ago") and column(tab, "asked") == ["Di"]
  expect tab.is_visible("0 of 5 files")
}

test "random use never breaks the page" {
  set_time_limit(180s)
  open_tab("/").run_random_steps(80)
}
