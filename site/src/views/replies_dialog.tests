import clock { FakeClock }
import csv
import test_tabs { BrowserTab, css, wait }
import time
import ../helpers {
  file_statuses, january_8_ms, join, open_board, open_card, open_section, open_with, paste_replies,
  preview_replies, record, round_table, save_elsewhere, saved_answers,
}
import ../rules/fixtures { board_from }

with Clock = FakeClock { ms: january_8_ms }
with test_tabs

const mixed_replies = """
  ANN@x.example,Yes,2027-01-05
  Bo,agreed,2027-01-06 09:30
  acme,no,2027-01-07
  di@x.example,,2027-01-07
  Di <di@z.example>,yes,2027-01-07
  Cy,yes,2027-01-07
  eve@z.example,no,2027-01-07
  """

fn outcome(tab: BrowserTab) -> Text { tab.texts(css(".outcome"))[0] }

fn moves(tab: BrowserTab) -> List<Text> {
  var rows = List<Text>()
  for cells in tab.texts(css(".moves tbody tr > *")).chunks(4) { rows.push(cells.join("|")) }
  rows
}

// The line and the reason of each row that the preview sets aside.
fn set_aside(tab: BrowserTab) -> List<Text> {
  var rows = List<Text>()
  for cells in tab.texts(css("dialog .set-aside tbody tr > *")).chunks(5) {
    rows.push("{cells[1]} {cells[4]}")
  }

  rows
}

fn join_the_cys(tab: BrowserTab) {
  open_section(tab, "Aliases")
  tab.click("Join Cy to Cy")
  open_section(tab, "Board")
}

test "replies are previewed, recorded once however often they're pasted, and undone" {
  set_time_limit(120s)
  tab = open_with(round_table)
  preview_replies(tab, mixed_replies)
  expect outcome(tab)
    == "3 cards would move. That clears 1 file. 0 rows already recorded, and 4 set aside."
  expect moves(tab) == [
    "Ann <ann@x.example>|Unasked|Agreed|2027-01-05",
    "Bo <bo@x.example>|Unasked|Agreed|2027-01-06",
    "Acme|Unasked|Refused|2027-01-07",
  ]

  listed: List<Text> = [
    "7 It fits no card.",
    "4 The answer is missing.",
    "5 It fits no card.",
    "6 It fits several cards.",
  ]
  expect set_aside(tab) == listed and saved_answers(tab).all(answer => answer == "Unasked")
  tab.click("Record these replies")
  expect tab.has_text(css(".toast"), "Recorded replies for 3 cards. That clears 1 file.")
  expect saved_answers(tab) == [
    "Agreed 2027-01-05", "Agreed 2027-01-06", "Unasked", "Unasked", "Unasked", "Refused 2027-01-07",
  ]

  tab.click("Close this list")
  expect file_statuses(tab) == [
    "cli/d.c Waiting (Di)",
    "core/a.c Cleared ()",
    "core/b.c Blocked (Acme)",
    "net/c.c Waiting (Cy, Cy)",
  ]

  saved = tab.stored(:local, "project")
  preview_replies(tab, mixed_replies)
  expect outcome(tab)
    == "0 cards would move. Nothing is cleared or reopened. 3 rows already recorded, and 4 set aside."
  expect set_aside(tab) == listed
  tab.click("Record these replies")
  expect tab.stored(:local, "project") == saved
  tab.click("Undo the last change")
  expect saved_answers(tab).all(answer => answer == "Unasked")
}

test "a file of replies can be chosen, and the rows that it sets aside downloaded" {
  set_time_limit(120s)
  tab = open_with(round_table)
  tab.click("Paste replies")
  expect tab.is_disabled("Record these replies")
  tab.add_file("replies.csv", "text/csv", mixed_replies.bytes)
  tab.type(css("dialog input[type=file]"), "replies.csv")
  tab.click("Download these rows")
  expect csv.rows(tab.downloads()[0].text(), ',').map(cells => cells.join("|")) == [
    "Line|Who|Answer|Date|Reason",
    "7|eve@z.example|no|2027-01-07|It fits no card.",
    "4|di@x.example||2027-01-07|The answer is missing.",
    "5|Di <di@z.example>|yes|2027-01-07|It fits no card.",
    "6|Cy|yes|2027-01-07|It fits several cards.",
  ]
}

test "text that can't be split into rows is refused whole, and closing the dialog keeps it" {
  set_time_limit(120s)
  tab = open_with(round_table)
  broken = "Ann,yes,2027-01-05\nBo,\"no,2027-01-05"
  preview_replies(tab, broken)
  expect tab.has_text(css("dialog .alert.danger"), "Line 2: This can't be read")
  expect tab.is_disabled("Record these replies") and tab.count(css(".outcome")) == 0
  tab.click("Cancel")
  tab.click("Paste replies")
  expect tab.value("Replies") == broken
}

test "replies that are refused because of another tab are previewed again, on its board" {
  set_time_limit(120s)
  tab = open_with(round_table)
  preview_replies(tab, "Ann,yes,2027-01-05")
  save_elsewhere(tab, board_from("a.c,Ed,900\nb.c,Ann,1"))
  tab.click("Record these replies")
  expect saved_answers(tab) == ["Unasked", "Unasked"]
  expect moves(tab) == ["Ann|Unasked|Agreed|2027-01-05"]
  tab.click("Record these replies")
  expect saved_answers(tab) == ["Unasked", "Agreed 2027-01-05"]
}

test "a yes doesn't overrule a no, and a no overrules only a yes that isn't later" {
  set_time_limit(120s)
  var board = board_from(round_table)
  board.record(0, :refused, time.Date.of(2027, 1, 2))
  tab = open_board(board)
  rows = [
    "ann@x.example,yes,2027-01-07", "di@x.example,no,2027-01-03", "di@x.example,yes,2027-01-06",
  ]
  preview_replies(tab, rows.reversed().join("\n"))
  expect set_aside(tab)
    == ["1 Another row for this card doesn't say yes.", "3 The card is Refused."]
  expect moves(tab) == ["Di <di@x.example>|Unasked|Refused|2027-01-03"]
  tab.type("Replies", rows.join("\n"))
  expect set_aside(tab)
    == ["1 The card is Refused.", "3 Another row for this card doesn't say yes."]
  tab.click("Record these replies")
  expect saved_answers(tab)[0] == "Refused 2027-01-02"
  expect saved_answers(tab)[4] == "Refused 2027-01-03"

  record(tab, "Di", "Agreed")
  preview_replies(tab, rows.join("\n"))
  expect set_aside(tab)
    == ["2 The card was recorded as Agreed on a later day.", "1 The card is Refused."]
  tab.click("Record these replies")
  expect saved_answers(tab)[4] == "Agreed 2027-01-08"

  preview_replies(tab, "di@x.example,no,2027-01-08")
  expect outcome(tab).starts_with("1 card would move. That reopens 1 file and the cli component. 0")
  expect moves(tab) == ["Di <di@x.example>|Agreed|Refused|2027-01-08"]
  tab.click("Record these replies")
  expect saved_answers(tab)[4] == "Refused 2027-01-08"
}

test "a yes that isn't plain, dated and for one card is set aside" {
  set_time_limit(120s)
  tab = open_with(round_table)
  tab.click("Paste replies")
  for (row, reason) in [
    (`ann@x.example,"Yes, if you credit me",2027-01-05`, "The answer isn't a plain yes or no."),
    ("ann@x.example,yes,2027-01-09", "The date is after today."),
    ("ann@x.example,yes,1/5/2027", "The date isn't written like 2027-01-05."),
    ("ann@x.example,yes", "The date is missing."),
    ("An,yes,2027-01-05", "It fits no card."),
  ] {
    tab.type("Replies", row)
    expect set_aside(tab) == ["1 {reason}"] and moves(tab) == []
  }

  tab.type("Replies", "cy@x.example,yes,2027-01-05\nCy,no,2027-01-05")
  expect set_aside(tab)
    == ["2 It fits several cards.", "1 Another row for this card doesn't say yes."]
  tab.click("Record these replies")
  expect saved_answers(tab).all(answer => answer == "Unasked")
}

test "a reply for a joined card is a shared answer, and never settles a conflict" {
  set_time_limit(120s)
  tab = open_with(round_table)
  join_the_cys(tab)
  paste_replies(tab, "cy@y.example,yes,2027-01-05")
  expect file_statuses(tab)[3] == "net/c.c Cleared ()"
  tab.reload()
  open_card(tab, "Cy")
  tab.click("Separate Cy <cy@y.example>")
  tab.click("Close")
  expect saved_answers(tab)[2..4] == ["Unasked", "Unasked"]

  paste_replies(tab, "cy@y.example,yes,2027-01-05")
  expect saved_answers(tab)[2..4] == ["Unasked", "Agreed 2027-01-05"]
  join_the_cys(tab)
  preview_replies(tab, "cy@x.example,yes,2027-01-06")
  expect set_aside(tab) == ["1 The card's answers conflict."]
  tab.click("Record these replies")
  tab.click("Close this list")
  expect file_statuses(tab)[3] == "net/c.c Waiting (Cy)"
}

test "rows for an address that's on two cards count once those are joined, from the earliest" {
  set_time_limit(120s)
  tab = open_with("{round_table}\ndoc/e.md,alee <ann@x.example>,60")
  headed =
    "date,comment,answer,who\n2027-01-06,thanks,yes,ann@x.example\n2027-01-04,,yes,ann@x.example"
  preview_replies(tab, headed)
  expect tab.has_text(css("dialog .alert.warning"), "Not used: comment.")
  expect set_aside(tab) == ["2 It fits several cards.", "3 It fits several cards."]
  tab.click("Cancel")

  join(tab, "Ann", "alee")
  tab.click("Close")
  paste_replies(tab, headed)
  expect saved_answers(tab)[0] == "Agreed 2027-01-04"
  expect file_statuses(tab).filter(file => file.contains("Cleared"))
    == ["core/a.c Cleared ()", "doc/e.md Cleared ()"]
}

test "a yes from each of 600 people clears 18,000 rows, and one undo reopens them" {
  set_time_limit(180s)
  work =
    List.filled_by(18_000, n => "part{n / 600}/f{n / 5}.c,P{n % 600} <p{n % 600}@x.example>,10")
  tab = open_with(work.join("\n"))
  preview_replies(tab, List.filled_by(600, n => "p{n}@x.example,yes,2027-01-05").join("\n"))
  expect outcome(tab)
    .starts_with("600 cards would move. That clears 3,600 files and 30 components.")
  tab.click("Record these replies")
  expect tab.texts(css(".headline")) == ["30 of 30 components cleared 3,600 of 3,600 files"]
  tab.click("Undo the last change")
  expect tab.texts(css(".headline")) == ["0 of 30 components cleared 0 of 3,600 files"]
}

test "a reply from today counts just after midnight" {
  set_time_limit(120s)
  wait(30m)
  tab = open_with(round_table)
  wait(14h + 40m)
  paste_replies(tab, "Ann,yes,2027-01-09")
  expect saved_answers(tab)[0] == "Agreed 2027-01-09"
}
