import test_tabs { BrowserTab, css }
import ../helpers { cells, open_section, open_with, record, verdicts }

with test_tabs

fn open_with_refusals() -> BrowserTab {
  tab = open_with()
  record(tab, "Acme", "Refused")
  record(tab, "alee", "Refused")
  record(tab, "Cy", "Unreachable")
  open_section(tab, "Rewrites")
  tab
}

test "an employer's refusal forces a rewrite of just the work that was done for them" {
  tab = open_with_refusals()
  expect cells(tab, 2) == ["core/b.c", "net/d.c", "net/d.c", "cli/e.c"]
  expect cells(tab, 4) == ["Bo", "alee", "Cy", "Di"]
  expect cells(tab, 5) == ["300", "70", "290", "40"]
  expect cells(tab, 7) == ["Acme", "alee", "Cy", "Di"]
  expect tab.texts(css(".stats dd")) == ["370 lines", "290 lines", "40 lines", "0 lines"]
}

test "ticking a rewrite moves its lines, on the page and in the download" {
  tab = open_with_refusals()
  tab.click("Rewritten: Bo in core/b.c")
  tab.click("Rewritten: Di in cli/e.c")
  expect tab.texts(css(".stats dd")) == ["70 lines", "290 lines", "0 lines", "340 lines"]
  expect tab.texts(css(".legend li"))[2..]
    == ["Rewritten 340", "Waiting 800", "Unreachable 290", "Refused 70"]
  expect verdicts(tab) == ["Waiting", "Blocked", "Cleared"]
  tab.click("Download CSV")
  expect tab.downloads()[0].text().lines()[1..3] == [
    "core/b.c,core,Bo,300,Refused,Acme,yes",
    "net/d.c,net,alee,70,Refused,alee,no",
  ]
}

test "an empty list says so" {
  tab = open_with("a.c,Ann,500")
  open_section(tab, "Rewrites")
  expect tab.is_visible("Nothing has to be rewritten so far.")
}

test "work is held up by the one who's unreachable, and not by one who's only unasked" {
  tab = open_with("a.c,Ann,500,Acme")
  record(tab, "Acme", "Unreachable")
  open_section(tab, "Rewrites")
  expect cells(tab, 6) == ["Unreachable"] and cells(tab, 7) == ["Acme"]
}
