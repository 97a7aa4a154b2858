import clock { FakeClock }
import test_tabs { css, open_tab, wait }
import ./helpers {
  column, january_8_ms, open_section, open_with, paste_replies, preview_replies, record, verdicts,
}

with test_tabs

const readme_table = """
  file,author,lines,employer
  core/a.c,Ann Lee <ann@x.example>,500
  net/b.c,Bo Chen <bo@x.example>,300,Acme
  doc/c.md,Cy Diaz <cy@x.example>,200
  cli/d.c,Di Roy <di@x.example>,40
  """

const readme_replies = """
  who,answer,date
  ann@x.example,yes,2027-01-05
  bo@x.example,yes,2027-01-06
  Acme,no,2027-01-07
  """

test "a first visit shows the example" {
  tab = open_tab("/")
  expect column(tab, "refused") == ["Viktor Hale", "Orbital Freight"]
}

test "README.md's example runs as it's shown" with Clock = FakeClock { ms: january_8_ms } {
  set_time_limit(120s)
  tab = open_tab("/")
  tab.click("Paste a table")
  tab.type("Table", readme_table)
  tab.click("Use this table")
  paste_replies(tab, readme_replies)
  expect tab.texts(css(".component h2")) == ["core", "net", "doc", "cli"]
  expect verdicts(tab) == ["Cleared", "Blocked", "Waiting", "Cheaper to rewrite"]

  open_section(tab, "Ask next")
  expect tab.texts(css("tbody .name")) == ["Cy Diaz", "Di Roy"]
  open_section(tab, "Rewrites")
  expect tab.texts(css(".stats dd")) == ["300 lines", "0 lines", "40 lines", "0 lines"]
  tab.click("Rewritten: Bo Chen in net/b.c")
  expect verdicts(tab) == ["Cleared", "Cleared", "Waiting", "Cheaper to rewrite"]
}

test "a week of silence isn't a yes" {
  set_time_limit(120s)
  tab = open_with()
  record(tab, "Di", "Asked")
  wait(24h * 7)
  expect tab.is_visible("Asked 7 days ago") and column(tab, "asked") == ["Di"]
  expect tab.is_visible("0 of 5 files")
}

test "every section fits a phone" {
  tab = open_tab("/")
  tab.resize(360, 740)
  for label in ["Ask next", "Files", "Rewrites", "Aliases", "Board"] {
    open_section(tab, label)
    expect not tab.overflows_horizontally(css("html"))
  }
}

test "a round of asking can be done on a phone, with long addresses and long lists" {
  set_time_limit(120s)
  long = "someone.with.a.long.name@a.department.of.a.university.example"
  tab = open_with(List.filled_by(30, at => "a.c,P{at} <{at}{long}>,9").join("\n"))
  tab.resize(360, 740)
  open_section(tab, "Ask next")
  tab.click("Show who: Next batch")
  expect not tab.overflows_horizontally(css("html"))
  tab.click("Mark as asked today: Next batch")
  wait(1m)  // The toast goes, long before any reply comes.

  preview_replies(tab, List.filled_by(60, at => "{at}{long},no,2027-01-05").join("\n"))
  box = tab.bounding_box(css("dialog"))
  expect box.x >= 0 and box.x + box.width <= 360 and not tab.overflows_horizontally(css("dialog"))
  tab.click("Record these replies")
  expect tab.has_text(css(".toast"), "Recorded replies for 30 cards.")
  expect not tab.overflows_horizontally(css("html"))
  expect tab.bounding_box(css(".kept")).height < 740
  tab.click("Close this list")
}

test "random use never breaks the page" {
  set_time_limit(180s)
  open_tab("/").run_random_steps(80)
}
