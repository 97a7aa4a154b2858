import test_tabs { css, open_tab, wait }
import ./helpers { column, open_section, open_with, record }

with test_tabs

test "a first visit shows the example" {
  tab = open_tab("/")
  expect column(tab, "refused") == ["Viktor Hale", "Orbital Freight"]
}

test "a week of silence isn't a yes" {
  set_time_limit(120s)
  tab = open_with()
  record(tab, "Di", "Asked")
  wait(24h * 7)
  expect tab.is_visible("Asked 7 days ago") and column(tab, "asked") == ["Di"]
  expect tab.is_visible("0 of 5 files")
}

test "every section fits a phone" {
  tab = open_tab("/")
  tab.resize(360, 740)
  for label in ["Ask next", "Files", "Rewrites", "Aliases", "Board"] {
    open_section(tab, label)
    expect not tab.overflows_horizontally(css("html"))
  }
}

test "random use never breaks the page" {
  set_time_limit(180s)
  open_tab("/").run_random_steps(80)
}
