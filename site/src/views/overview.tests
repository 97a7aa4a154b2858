import test_tabs { css, open_tab }
import ../helpers { drag_card, open_with, verdicts }

with test_tabs

test "the example's figures match sums worked out from its table" {
  tab = open_tab("/")
  expect tab.texts(css(".headline")) == ["1 of 7 components cleared 9 of 26 files"]
  expect tab.texts(css(".legend li")) == [
    "28,835 lines:", "Agreed 16,650", "Rewritten 75", "Waiting 9,360", "Unreachable 772",
    "Refused 1,978",
  ]
  expect tab.attribute(css(".bar .is-refused"), "style")?.contains("1978") == true
}

test "each component shows its status, its share and what's left" {
  tab = open_with()
  drag_card(tab, "Ann", "agreed")
  drag_card(tab, "Cy", "refused")
  expect tab.texts(css(".component h2")) == ["core", "net", "cli"]
  expect verdicts(tab) == ["Waiting", "Blocked", "Cheaper to rewrite"]
  expect tab.texts(css(".percent")) == ["66%", "0%", "0%"]
  expect tab.texts(css(".component small"))
    == ["300 lines to go", "290 lines stuck", "40 lines to go"]
  expect tab.attribute(css(".tile.is-cleared"), "data-tip") == "core/a.c · 500 lines · Cleared"
  expect tab.attribute(css(".tile.is-blocked"), "data-tip") == "net/d.c · 360 lines · Blocked"
}

test "only the largest components show at first" {
  tab = open_with(List.filled_by(20, n => "part{n}/a.c,Ann,{n}").join("\n"))
  expect tab.texts(css(".component h2")).last() == "part6"
  tab.click("Show all 20 components")
  expect tab.count(css(".component")) == 20
}

test "pointing to a card lights up its files" {
  tab = open_with()
  tab.hover(css(".lane .title", text: "Bo"))
  expect tab.texts(css(".tile:not(.faded)")) == ["b.c", "c.c"]
  tab.hover(css("h1"))
  expect tab.count(css(".tile.faded")) == 0
}

test "stuck lines are those that are refused and those that are unreachable" {
  tab = open_tab("/")
  expect tab.texts(css(".component.is-blocked small"))
    == ["1,270 lines stuck", "1,170 lines stuck", "280 lines stuck"]
}

test "a file with three times the lines has three times the tile" {
  tab = open_with("core/a.c,Ann,100\ncore/b.c,Ann,300")
  [large, small] = tab.bounding_boxes(css(".tile")) else panic("there are two files")
  expect (large.width - 3.0 * small.width).abs() < 1.0 and large.height == small.height
  expect (large.x + large.width - small.x).abs() < 1.0
}
