import clock { FakeClock }
import csv
import test_tabs { BrowserTab, css, role, wait }
import ../helpers {
  file_statuses, january_8_ms, join_alee_to_ann, open_board, open_card, open_with, paste_replies,
  preview_replies, record, round_table, save_elsewhere, saved_answers,
}
import ../rules/fixtures { board_from }

with Clock = FakeClock { ms: january_8_ms }
with test_tabs

const mixed_replies = """
  ANN@x.example,Yes,2027-01-05
  Bo,agreed,2027-01-06 09:30
  acme,no,2027-01-07
  di@x.example,,2027-01-07
  Di <di@z.example>,yes,2027-01-07
  Cy,yes,2027-01-07
  eve@z.example,no,2027-01-07
  """

fn outcome(tab: BrowserTab) -> Text { tab.texts(css(".outcome"))[0] }

fn moves(tab: BrowserTab) -> List<Text> {
  var rows = List<Text>()
  for cells in tab.texts(css(".moves tbody tr > *")).chunks(4) { rows.push(cells.join("|")) }
  rows
}

// The line and the reason of each row that the preview sets aside.
fn set_aside(tab: BrowserTab) -> List<Text> {
  var rows = List<Text>()
  for cells in tab.texts(css("dialog .set-aside tbody tr > *")).chunks(5) {
    rows.push("{cells[0]} {cells[4]}")
  }

  rows
}

test "replies are previewed, recorded once however often they're pasted, and undone" {
  set_time_limit(120s)
  tab = open_with(round_table)
  preview_replies(tab, mixed_replies)
  expect outcome(tab)
    == "3 cards would move. That clears 1 file. 0 rows already recorded, and 4 set aside."
  expect moves(tab) == [
    "Ann <ann@x.example>|Unasked|Agreed|2027-01-05",
    "Bo <bo@x.example>|Unasked|Agreed|2027-01-06",
    "Acme|Unasked|Refused|2027-01-07",
  ]

  listed: List<Text> = [
    "7 It fits no card.",
    "4 The answer is missing.",
    "5 It fits no card.",
    "6 It fits several cards.",
  ]
  expect set_aside(tab) == listed and saved_answers(tab).all(answer => answer == "Unasked")
  tab.click("Record these replies")
  expect tab.has_text(css(".toast"), "Recorded replies for 3 cards. That clears 1 file.")
  expect saved_answers(tab) == [
    "Agreed 2027-01-05", "Agreed 2027-01-06", "Unasked", "Unasked", "Unasked", "Refused 2027-01-07",
  ]

  expect file_statuses(tab) == [
    "cli/d.c Waiting (Di)",
    "core/a.c Cleared ()",
    "core/b.c Blocked (Acme)",
    "net/c.c Waiting (Cy, Cy)",
  ]

  saved = tab.stored(:local, "project")
  preview_replies(tab, mixed_replies)
  expect outcome(tab)
    == "0 cards would move. Nothing is cleared or reopened. 3 rows already recorded, and 4 set aside."
  expect set_aside(tab) == listed
  tab.click("Record these replies")
  expect tab.stored(:local, "project") == saved
  tab.click("Undo the last change")
  expect saved_answers(tab).all(answer => answer == "Unasked")
}

test "a file of replies can be chosen, and the rows that it sets aside downloaded" {
  set_time_limit(120s)
  tab = open_with(round_table)
  tab.click("Paste replies")
  expect tab.is_disabled("Record these replies")
  tab.add_file("replies.csv", "text/csv", mixed_replies.bytes)
  tab.type(css("dialog input[type=file]"), "replies.csv")
  tab.click("Download these rows")
  expect csv.rows(tab.downloads()[0].text(), ',').map(cells => cells.join("|")) == [
    "Line|Who|Answer|Date|Reason",
    "7|eve@z.example|no|2027-01-07|It fits no card.",
    "4|di@x.example||2027-01-07|The answer is missing.",
    "5|Di <di@z.example>|yes|2027-01-07|It fits no card.",
    "6|Cy|yes|2027-01-07|It fits several cards.",
  ]
}

test "text that can't be split into rows is refused whole, and closing the dialog keeps it" {
  set_time_limit(120s)
  tab = open_with(round_table)
  broken = "Ann,yes,2027-01-05\nBo,\"no,2027-01-05"
  preview_replies(tab, broken)
  expect tab.has_text(css("dialog .alert.danger"), "Line 2: This can't be read")
  expect tab.is_disabled("Record these replies") and tab.count(css(".outcome")) == 0
  tab.click("Cancel")
  tab.click("Paste replies")
  expect tab.value("Replies") == broken
}

test "replies that are refused because of another tab are previewed again, on its board" {
  set_time_limit(120s)
  tab = open_with(round_table)
  preview_replies(tab, "Ann,yes,2027-01-05")
  save_elsewhere(tab, board_from("a.c,Ed,900\nb.c,Ann,1"))
  tab.click("Record these replies")
  expect saved_answers(tab) == ["Unasked", "Unasked"]
  expect moves(tab) == ["Ann|Unasked|Agreed|2027-01-05"]
  tab.click("Record these replies")
  expect saved_answers(tab) == ["Unasked", "Agreed 2027-01-05"]
}
