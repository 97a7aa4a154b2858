import test_tabs { BoundingBox, BrowserTab, css, open_tab }
import ../helpers { drag_card, open_board, open_with, verdicts }
import ../rules/fixtures { board_from }

with test_tabs

// 3,000 files of 60 to 3,000 lines, in 24 components. A third of each one's files are Blocked.
fn open_large_board() -> BrowserTab {
  // The components differ in their number of files, and in how many of those are large.
  rows = List.filled_by(
    24,
    part => List
      .filled_by(part * 6 + if part < 8 { 54 } else { 57 }, n => {
        lines = 60 + 2940 / (1 + n * part / 8)
        "part{part}/a-long file-name {n}.c,{if n % 3 == 0 { "Bo" } else { "Ann" }},{lines}"
      })
      .join("\n"),
  )

  var board = board_from(rows.join("\n"))
  board.record(0, :refused, none)
  open_board(board)
}

fn encloses(outer: BoundingBox, inner: BoundingBox) -> Bool {
  outer.x <= inner.x
    and outer.y <= inner.y
    and inner.x + inner.width <= outer.x + outer.width
    and inner.y + inner.height <= outer.y + outer.height
}

test "the example's figures match sums worked out from its table" {
  tab = open_tab("/")
  expect tab.texts(css(".headline")) == ["1 of 7 components cleared 9 of 26 files"]
  expect tab.texts(css(".legend li")) == [
    "28,835 lines:", "Agreed 16,650", "Rewritten 75", "Waiting 9,360", "Unreachable 772",
    "Refused 1,978",
  ]
  expect tab.attribute(css(".bar .is-refused"), "style")?.contains("1978") == true
}

test "each component shows its status, its share and what's left" {
  tab = open_with()
  drag_card(tab, "Ann", "agreed")
  drag_card(tab, "Cy", "refused")
  expect tab.texts(css(".component h2")) == ["core", "net", "cli"]
  expect verdicts(tab) == ["Waiting", "Blocked", "Cheaper to rewrite"]
  expect tab.texts(css(".percent")) == ["66%", "0%", "0%"]
  expect tab.texts(css(".component small"))
    == ["300 lines to go", "290 lines stuck", "40 lines to go"]
  expect tab.attribute(css(".tile.is-cleared"), "data-tip") == "core/a.c · 500 lines · Cleared"
  expect tab.attribute(css(".tile.is-blocked"), "data-tip") == "net/d.c · 360 lines · Blocked"
}

test "only the largest components show at first" {
  tab = open_with(List.filled_by(20, n => "part{n}/a.c,Ann,{n}").join("\n"))
  expect tab.texts(css(".component h2")).last() == "part6"
  tab.click("Show all 20 components")
  expect tab.count(css(".component")) == 20
}

test "pointing to a card lights up its files" {
  tab = open_with()
  tab.hover(css(".lane .title", text: "Bo"))
  expect tab.texts(css(".tile:not(.faded)")) == ["b.c", "c.c"]
  tab.hover(css("h1"))
  expect tab.count(css(".tile.faded")) == 0
}

test "stuck lines are those that are refused and those that are unreachable" {
  tab = open_tab("/")
  expect tab.texts(css(".component.is-blocked small"))
    == ["1,270 lines stuck", "1,170 lines stuck", "280 lines stuck"]
}

test "a file with three times the lines has three times the tile" {
  tab = open_with("core/a.c,Ann,100\ncore/b.c,Ann,300")
  [large, small] = tab.bounding_boxes(css(".tile")) else panic("there are two files")
  expect (large.width - 3.0 * small.width).abs() < 1.0 and large.height == small.height
  expect (large.x + large.width - small.x).abs() < 1.0
}

// A label's text is cut off at the label's own box, and tiles don't overlap.
test "on a large board, every label is inside its tile" {
  set_time_limit(180s)
  tab = open_large_board()
  tab.click("Show all 24 components")
  expect tab.is_visible("0 of 3,000 files") and verdicts(tab).all(it => it == "Blocked")
  for width in [1440, 390] {
    tab.resize(width, 900)
    tiles = tab.bounding_boxes(css(".tile"))
    labels = tab.bounding_boxes(css(".tile span"))
    expect labels.size >= 24
    for label in labels { expect tiles.any(tile => encloses(tile, label)) }
  }
}
