import test_tabs { css, open_tab, wait }
import ./helpers { column, open_section, open_with, preview_replies, record }

with test_tabs

test "a first visit shows the example" {
  tab = open_tab("/")
  expect column(tab, "refused") == ["Viktor Hale", "Orbital Freight"]
}

test "a week of silence isn't a yes" {
  set_time_limit(120s)
  tab = open_with()
  record(tab, "Di", "Asked")
  wait(24h * 7)
  expect tab.is_visible("Asked 7 days ago") and column(tab, "asked") == ["Di"]
  expect tab.is_visible("0 of 5 files")
}

test "every section fits a phone" {
  tab = open_tab("/")
  tab.resize(360, 740)
  for label in ["Ask next", "Files", "Rewrites", "Aliases", "Board"] {
    open_section(tab, label)
    expect not tab.overflows_horizontally(css("html"))
  }
}

test "a round of asking can be done on a phone, with long addresses and long lists" {
  set_time_limit(120s)
  long = "someone.with.a.long.name@a.department.of.a.university.example"
  tab = open_with(List.filled_by(30, at => "a.c,P{at} <{at}{long}>,9").join("\n"))
  tab.resize(360, 740)
  open_section(tab, "Ask next")
  tab.click("Show who: Next batch")
  expect not tab.overflows_horizontally(css("html"))
  tab.click("Mark as asked today: Next batch")
  wait(1m)  // The toast goes, long before any reply comes.

  preview_replies(tab, List.filled_by(60, at => "{at}{long},no,2027-01-05").join("\n"))
  box = tab.bounding_box(css("dialog"))
  expect box.x >= 0 and box.x + box.width <= 360 and not tab.overflows_horizontally(css("dialog"))
  tab.click("Record these replies")
  expect tab.has_text(css(".toast"), "Recorded replies for 30 cards.")
  expect not tab.overflows_horizontally(css("html"))
  expect tab.bounding_box(css(".kept")).height < 740
  tab.click("Close this list")
}

test "random use never breaks the page" {
  set_time_limit(180s)
  open_tab("/").run_random_steps(80)
}
