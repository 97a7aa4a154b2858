import clock { FakeClock }
import test_tabs { BrowserTab, css, wait }
import time
import ../helpers {
  downloaded, january_8_ms, open_board, open_section, open_with, round_table, save_elsewhere,
  saved_answers, set_number,
}
import ../rules/fixtures { board_from }

with Clock = FakeClock { ms: january_8_ms }
with test_tabs

fn headings(tab: BrowserTab) -> List<Text> { tab.texts(css(".mailing h2")) }

test "a batch is downloaded, marked and undone" {
  set_time_limit(120s)
  tab = open_with(round_table)
  open_section(tab, "Ask next")
  set_number(tab, "Most cards in a batch", 3)
  expect tab.texts(css(".left-out")) == ["1 card is left out, for a conflict or no address: Acme"]
  expect downloaded(tab, "Next batch")
    == ["Di|di@x.example|80", "Ann|ann@x.example|500", "Bo|bo@x.example|300"]
  expect saved_answers(tab).all(answer => answer == "Unasked")

  tab.click("Mark as asked today: Next batch")
  asked = "Asked 2027-01-08"
  expect saved_answers(tab) == [asked, asked, "Unasked", "Unasked", asked, "Unasked"]
  expect downloaded(tab, "Next batch") == ["Cy|cy@x.example|200", "Cy|cy@y.example|100"]
  tab.click("Undo the last change")
  expect saved_answers(tab).all(answer => answer == "Unasked")
}

test "a joined card is one row, and marking the overdue list restarts just its waits" {
  set_time_limit(120s)
  var board = board_from(round_table)
  expect board.join(2, 3)
  board.record(4, :asked, time.Date.of(2026, 12, 25))
  board.record(0, :asked, time.Date.of(2026, 12, 26))
  tab = open_board(board)
  open_section(tab, "Ask next")
  expect downloaded(tab, "Next batch")[0] == "Cy|cy@x.example; cy@y.example|300"
  expect downloaded(tab, "Overdue") == ["Di|di@x.example|80"]

  tab.click("Mark as asked today: Overdue")
  expect saved_answers(tab)
    == ["Asked 2026-12-26", "Unasked", "Unasked", "Unasked", "Asked 2027-01-08", "Unasked"]
  expect headings(tab) == ["Next batch 2 cards", "Overdue 0 cards"]
  expect tab.is_disabled("Mark as asked today: Overdue") and tab.is_visible("0 of 4 files")
}

test "both numbers are saved, and a card that stays silent only becomes overdue" {
  set_time_limit(120s)
  tab = open_with(round_table)
  open_section(tab, "Ask next")
  expect tab.value("Most cards in a batch") == "50"
  expect tab.value("Days until a card is overdue") == "14"
  set_number(tab, "Most cards in a batch", 2)
  set_number(tab, "Days until a card is overdue", 1)
  tab.reload()
  open_section(tab, "Ask next")
  tab.click("Mark as asked today: Next batch")
  expect headings(tab) == ["Next batch 2 cards", "Overdue 0 cards"]
  wait(24h)
  expect headings(tab) == ["Next batch 2 cards", "Overdue 2 cards"]
  expect tab.is_visible("0 of 4 files")
}

test "a list shows who's on it, and the count of those left out goes past the ones it names" {
  set_time_limit(120s)
  unaddressed = List.filled_by(7, at => "\nz.c,P{at},{9 - at}")
  tab = open_with("a.c,Ann <ann@x.example>,50\nb.c,Bo <bo@x.example>,60{unaddressed.join("")}")
  open_section(tab, "Ask next")
  expect tab.texts(css(".left-out"))
    == ["7 cards are left out, for a conflict or no address: P0, P1, P2, P3, P4 and 2 more"]
  tab.click("Show who: Next batch")
  expect tab.texts(css(".mailing tbody tr > *"))
    == ["Bo", "bo@x.example", "60", "Ann", "ann@x.example", "50"]
}

test "a double click doesn't mark the next batch too" {
  set_time_limit(120s)
  tab = open_with(round_table)
  open_section(tab, "Ask next")
  set_number(tab, "Most cards in a batch", 1)
  tab.double_click("Mark as asked today: Next batch")
  expect saved_answers(tab).count(answer => answer != "Unasked") == 1
}

test "a tab that missed another's change marks nobody" {
  set_time_limit(120s)
  tab = open_with(round_table)
  open_section(tab, "Ask next")
  save_elsewhere(tab, board_from("a.c,Ed <ed@x.example>,900"))
  tab.click("Mark as asked today: Next batch")
  expect saved_answers(tab) == ["Unasked"] and tab.has_text(css(".toast"), "Another tab")
}
