import test_tabs
import ../helpers { cells, open_section, open_with, record, round_table, verdicts }

with test_tabs

test "each file shows its lines, and whom it still needs" {
  tab = open_with()
  record(tab, "Ann", "Agreed")
  record(tab, "Cy", "Unreachable")
  open_section(tab, "Files")
  expect cells(tab, 1) == ["cli/e.c", "core/a.c", "core/b.c", "net/c.c", "net/d.c"]
  expect cells(tab, 3) == ["Cheaper to rewrite", "Cleared", "Waiting", "Waiting", "Blocked"]
  expect cells(tab, 4) == ["40", "500", "400", "200", "360"]
  expect cells(tab, 5) == ["40", "0", "300", "200", "360"]
  expect cells(tab, 6) == ["Di", "", "Bo, Acme", "Bo", "Cy, alee"]
  tab.click("Download CSV")
  expect tab.downloads()[0].text().lines()[3] == `core/b.c,core,Waiting,400,300,"Bo, Acme"`
}

test "a component's name leads to its files" {
  tab = open_with()
  tab.click("net")
  expect cells(tab, 1) == ["net/c.c", "net/d.c"]
}

test "the download has just the files that are listed" {
  tab = open_with(round_table)
  tab.click("net")
  tab.click("Download CSV")
  expect tab.downloads()[0].text().lines()[1..] == [`net/c.c,net,Waiting,300,300,"Cy, Cy"`]
}

test "the limit decides what's cheaper to rewrite, and clears nothing" {
  tab = open_with()
  open_section(tab, "Files")
  tab.type("Most lines that are cheaper to rewrite", "560")
  tab.press("enter")
  expect verdicts(tab) == ["Waiting", "Cheaper to rewrite", "Cheaper to rewrite"]
  expect cells(tab, 3).count(status => status == "Cheaper to rewrite") == 5
  tab.type("Most lines that are cheaper to rewrite", "-1")
  tab.press("enter")
  expect verdicts(tab) == ["Waiting", "Cheaper to rewrite", "Cheaper to rewrite"]
}
