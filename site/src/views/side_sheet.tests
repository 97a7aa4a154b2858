import test_tabs { BrowserTab, css }
import ../helpers { add_to_all, correct, open_board, open_card, open_with, round_table }
import ../rules/fixtures { board_from }

with test_tabs

// Whatever the open sheet and its messages show is on the screen, and nothing cuts it off. A field
// is left out, since its text scrolls, and so is the header's own box, since Close overhangs it.
fn expect_all_readable(tab: BrowserTab, width: Int) {
  parts = ":is(.sheet, .sheet *, .toast, .toast *):not(input, header)"
  expect not tab.overflows_horizontally(css(parts))
  for box in tab.bounding_boxes(css(parts)) {
    expect box.x >= 0 and box.x + box.width <= F64(width)
  }
}

test "a standing employer's whole text shows, and Stop can be tapped or clicked" {
  set_time_limit(120s)
  width = each(390, 1440)
  long = "Acme Laboratories <legal-department@acme.example>"
  tab = open_with(round_table)
  open_card(tab, "Ann")
  add_to_all(tab, "Acme")
  tab.click("Close")
  open_card(tab, "Acme")
  correct(tab, "Acme", long)
  tab.click("Close")
  open_card(tab, "Ann")
  tab.resize(width, 800)
  expect tab.texts(css(".standing span")) == ["Later work needs {long}"]
  expect not tab.overflows_horizontally(css(".standing"))
  stop = "Stop {long} for Ann <ann@x.example>"
  if width == 390 { tab.tap(stop) } else { tab.click(stop) }
  expect tab.count(css(".standing")) == 0
}

test "every sheet can be read in full, however long each of its texts is" {
  set_time_limit(300s)
  width = each(360, 1440)
  long = each("some long words.", "unbroken").repeat(12)
  var board = board_from(
    "{long}/{long}.c,Ann {long} <a{long}@x>,900,Acme {long}\nb.c,alee {long},5\nb.c,Bo {long},1"
  )
  expect board.join(0, 1) and board.correct(1, "Al {long}") and board.correct(1, "Lee {long}")
  board.set_note(1, long)
  board.add_employer(0, "Zed {long}")
  tab = open_board(board)
  tab.resize(width, 800)

  open_card(tab, "Ann {long}")
  expect_all_readable(tab, width)
  tab.type("Join an alias", "Bo")
  expect_all_readable(tab, width)
  correct(tab, "Lee {long}", "Li {long}")
  expect_all_readable(tab, width)
  tab.click("Close")
  expect_all_readable(tab, width)
  tab.click(css(".toast button:last-child"))

  open_card(tab, "Ann {long}")
  tab.click(css(".work li:first-child .need:nth-child(2) .name"))
  expect tab.texts(css("dialog h2")) == ["Acme {long}"]
  expect_all_readable(tab, width)

  tab.click(css(".work .path"))
  expect_all_readable(tab, width)
  tab.click("Employers")
  expect_all_readable(tab, width)
  tab.type("Employers who must consent", "New {long}")
  expect_all_readable(tab, width)
}
