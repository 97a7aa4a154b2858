import clock { FakeClock }
import test_tabs { BrowserTab, css, open_blank_tab, open_tab, role, wait }
import time
import ../helpers {
  add_rows, add_to_all, column, correct, downloaded, file_statuses, january_8_ms, join, open_board,
  open_card, open_section, open_with, pass_to_colleague, paste, paste_replies, replace_table,
  round_table, save_elsewhere, saved_answers,
}
import ../rules/fixtures { board_from }

with Clock = FakeClock { ms: january_8_ms }
with test_tabs

const ann = "Ann <ann@x.example>"
const ann_lee = "Ann Lee <ann@new.example>"
const bo = "Bo <bo@x.example>"
const bob = "Bob <bo@x.example>"

fn earlier_texts(tab: BrowserTab) -> List<Text> {
  tab.texts(css(".earlier")).map(line => line.replace("Earlier: ", ""))
}

// Each card in a column, such as "unasked", with its lines and files.
fn shares(tab: BrowserTab, answer: Str) -> List<Text> {
  (titles, sizes) = (column(tab, answer), tab.texts(css(".lane.is-{answer} .share")))
  List.filled_by(titles.size, at => "{titles[at]}: {sizes[at]}")
}

// Another browser, in which a backup of the board has been opened.
fn open_backup_of_ann_lee() -> BrowserTab {
  tab = open_with(round_table)
  open_card(tab, "Ann")
  correct(tab, ann, ann_lee)
  tab.click("Close")
  pass_to_colleague(tab)
}

test "a correction starts from the whole text, and the sheet stays open on the new one" {
  tab = open_with(round_table)
  open_card(tab, "Ann")
  tab.click("Correct {ann}")
  expect tab.value("Name and address") == ann and tab.is_focused("Name and address")
  tab.type("Name and address", "  {ann_lee} ")
  tab.press("enter")
  expect tab.has_text(css(".toast"), "Corrected {ann} to {ann_lee}.")
  expect tab.texts(css("dialog h2")) == ["Ann Lee"] and tab.texts(css(".spelling")) == [ann_lee]
  expect earlier_texts(tab) == [ann] and not tab.is_visible("Name and address")
}

test "the sheet lists each earlier text once, and not the one that the name has again" {
  tab = open_with("a.c,Ann,5")
  open_card(tab, "Ann")
  for (from, to) in [("Ann", "Anne"), ("Anne", "Ann")] { correct(tab, from, to) }
  expect earlier_texts(tab) == ["Anne"]
  correct(tab, "Ann", "Annie")
  expect earlier_texts(tab) == ["Ann", "Anne"]
}

test "Cancel, Escape and saving the same text change nothing, and leave the sheet open" {
  set_time_limit(120s)
  tab = open_with("a.c,Ann,5")
  open_card(tab, "Ann")
  tab.click("Correct Ann")
  tab.type("Name and address", "Anne")
  match each("cancel", "escape", "same") {
    "cancel" => tab.click("Cancel")
    "escape" => tab.press("escape")
    else => {
      tab.type("Name and address", "Ann ")
      tab.click("Save")
    }
  }

  expect tab.texts(css(".spelling")) == ["Ann"] and not tab.is_visible("Name and address")
  tab.click("Close")
  expect tab.is_disabled("Undo the last change")
}

test "another name's text is refused, with whose it is and what to do" {
  set_time_limit(120s)
  var board = board_from("a.c,Ann,5\na.c,alee,4\na.c,Bo,3\na.c,Cy,2")
  expect board.join(0, 1) and board.correct(2, "Bob")
  tab = open_board(board)
  paste(tab, "a.c,Ann,5\na.c,alee,4\na.c,Bo,3", choice: replace_table)
  saved = tab.stored(:local, "project")
  open_card(tab, "Ann")
  tab.click("Correct Ann")
  for (typed, reason) in [
    ("ALEE", "alee. That name is on this card already."),
    ("Bo", "Bob. If they're the same, join their cards."),
    ("Cy", "Cy. That name is no longer in the table."),
  ] {
    tab.type("Name and address", typed)
    expect tab.count(css(".correction .alert")) == 0
    tab.click("Save")
    expect tab.has_text(css(".correction .alert"), "already belong to {reason}")
    expect tab.value("Name and address") == typed and tab.stored(:local, "project") == saved
  }
}

test "an employer who's added by an earlier text is named by the new one" {
  var board = board_from("a.c,Ann,5\nb.c,Bo,3,Acme")
  expect board.correct(2, "Zed <legal@zed.example>")
  tab = open_board(board)
  open_card(tab, "Ann")
  add_to_all(tab, "Acme")
  expect tab.has_text(css(".toast"), "now needs Zed too")
  expect tab.texts(css(".need .name")) == ["Ann", "Zed"]
}

test "a sheet and its unsaved note follow their name, when another tab undoes its correction" {
  var board = board_from("a.c,Ann,5")
  expect board.correct(0, "Anne")
  tab = open_board(board)
  open_card(tab, "Anne")
  tab.type("Note", "Away")
  save_elsewhere(tab, board_from("a.c,Ann,5"), is_heard: true)
  wait(2s)
  expect tab.texts(css("dialog h2")) == ["Ann"]
  tab.reload()
  open_card(tab, "Ann")
  expect tab.value("Note") == "Away"
}

test "a tab that missed another's change corrects nobody, and keeps the draft for its own name" {
  set_time_limit(120s)
  (alias, is_kept) = each(("alee", true), ("Bo", false))
  var board = board_from("a.c,Ann,5\na.c,alee,4"), newer = board_from("a.c,Ann,9\na.c,{alias},4")
  expect board.join(0, 1) and newer.join(0, 1)
  tab = open_board(board)
  open_card(tab, "Ann")
  save_elsewhere(tab, newer)
  saved = tab.stored(:local, "project")
  correct(tab, "alee", "A. Lee")
  expect tab.stored(:local, "project") == saved and tab.has_text(css(".toast"), "Another tab")
  expect tab.is_visible("Name and address") == is_kept
  if is_kept { expect tab.value("Name and address") == "A. Lee" }
}

test "an employer who's given an address joins the batch, and their reply outlasts a paste" {
  set_time_limit(120s)
  tab = open_with(round_table)
  open_card(tab, "Acme")
  correct(tab, "Acme", "Acme <legal@acme.example>")
  tab.click("Close")
  open_section(tab, "Ask next")
  batch = downloaded(tab, "Next batch")
  expect batch.size == 6 and batch.has("Acme|legal@acme.example|300")
  expect tab.count(css(".left-out")) == 0

  paste_replies(tab, "legal@acme.example,yes,2027-01-07\nBo,yes,2027-01-07")
  expect file_statuses(tab)[2] == "core/b.c Cleared ()"
  paste(tab, round_table)
  expect file_statuses(tab)[2] == "core/b.c Cleared ()"
}

test "a corrected name keeps its work, its wait and its note, and one undo brings its text back" {
  set_time_limit(120s)
  var board = board_from(round_table)
  board.record(0, :asked, time.Date.of(2026, 12, 20))
  board.set_note(0, "Wrote twice")
  tab = open_board(board)
  open_card(tab, "Ann")
  correct(tab, ann, ann_lee)
  expect earlier_texts(tab) == [ann] and tab.value("Note") == "Wrote twice"
  tab.click("Close")
  expect shares(tab, "asked") == ["Ann Lee: 500 lines · 1 file"]
  expect saved_answers(tab)[0] == "Asked 2026-12-20"
  open_section(tab, "Ask next")
  expect downloaded(tab, "Overdue") == ["Ann Lee|ann@new.example|500"]

  tab.click("Undo the last change")
  expect downloaded(tab, "Overdue") == ["Ann|ann@x.example|500"]
  expect tab.is_disabled("Undo the last change")
}

test "a correction lasts through a reload and pastes, and rows under either text are that name's" {
  set_time_limit(180s)
  tab = open_with(round_table)
  open_card(tab, "Ann")
  correct(tab, ann, ann_lee)
  add_to_all(tab, "Acme")
  tab.reload()
  for choice in [add_rows, replace_table] {
    paste(tab, round_table, choice: choice)
    expect column(tab, "unasked") == ["Acme", "Ann Lee", "Bo", "Cy", "Cy", "Di"]
    expect tab.is_visible("1,180 lines:")
  }

  paste(tab, "doc/e.md,ANN LEE <ann@new.example>,60\ndoc/f.md,{ann},70")
  expect shares(tab, "unasked")[1] == "Ann Lee: 630 lines · 3 files"
  expect file_statuses(tab)[3..5]
    == ["doc/e.md Waiting (Ann Lee, Acme)", "doc/f.md Waiting (Ann Lee, Acme)"]
}

test "after a backup, a yes fits a corrected name by either address and either spelling" {
  set_time_limit(180s)
  tab = open_backup_of_ann_lee()
  for who in ["ann@x.example", "ann@new.example", "Ann", "Ann Lee"] {
    expect file_statuses(tab)[1] == "core/a.c Waiting (Ann Lee)"
    paste_replies(tab, "{who},yes,2027-01-07")
    expect file_statuses(tab)[1] == "core/a.c Cleared ()"
    tab.click("Undo the last change")
  }
}

test "a doubt from the old address holds back a yes from the new one" {
  set_time_limit(120s)
  tab = open_backup_of_ann_lee()
  paste_replies(tab, "ann@new.example,yes,2027-01-07\nann@x.example,maybe,2027-01-07")
  expect tab.texts(css(".kept tbody tr > :last-child"))
    == ["Another row for this card doesn't say yes.", "The answer isn't a plain yes or no."]
  expect saved_answers(tab).all(answer => answer == "Unasked")
}

test "a corrected alias has its new address in the batch, and takes its work when it's separated" {
  set_time_limit(120s)
  var board = board_from(round_table)
  expect board.join(2, 3)
  tab = open_board(board)
  open_card(tab, "Cy")
  correct(tab, "Cy <cy@y.example>", "Cy <cy@z.example>")
  tab.click("Close")
  open_section(tab, "Ask next")
  expect downloaded(tab, "Next batch")[0] == "Cy|cy@x.example; cy@z.example|300"

  tab.click(css("tbody .name", text: "Cy"))
  tab.click("Separate Cy <cy@z.example>")
  tab.click("Close")
  expect downloaded(tab, "Next batch").filter(row => row.starts_with("Cy"))
    == ["Cy|cy@x.example|200", "Cy|cy@z.example|100"]
}

test "a blank is refused, a name's case can change, and a removed address still fits a reply" {
  set_time_limit(120s)
  tab = open_with(round_table)
  saved = tab.stored(:local, "project")
  open_card(tab, "Di")
  correct(tab, "Di <di@x.example>", "   ")
  expect tab.texts(css(".correction .alert")) == ["A name can't be blank."]
  expect tab.stored(:local, "project") == saved
  tab.click("Cancel")

  correct(tab, "Di <di@x.example>", "DI <di@x.example>")
  expect column(tab, "unasked").last() == "DI"
  correct(tab, "DI <di@x.example>", "Di")
  tab.click("Close")
  open_section(tab, "Ask next")
  expect tab.texts(css(".left-out"))
    == ["2 cards are left out, for a conflict or no address: Di, Acme"]
  paste_replies(tab, "di@x.example,no,2027-01-07")
  expect saved_answers(tab)[4] == "Refused 2027-01-07"
}

test "a name that's corrected twice gets the rows under the text in between" {
  set_time_limit(120s)
  tab = open_with(round_table)
  open_card(tab, "Bo")
  correct(tab, "Bo <bo@x.example>", "Bob <bob@x.example>")
  correct(tab, "Bob <bob@x.example>", "Robert <rob@x.example>")
  expect earlier_texts(tab) == ["Bo <bo@x.example>", "Bob <bob@x.example>"]
  tab.click("Close")
  paste(tab, "doc/g.md,Bob <bob@x.example>,90")
  cards = shares(tab, "unasked")
  expect cards.size == 6 and cards[1] == "Robert: 390 lines · 2 files"
}

test "the cards, a sheet and a paste's warning all give a corrected name's title" {
  set_time_limit(120s)
  tab = open_with(round_table)
  for (title, from, to) in [("Acme", "Acme", "<legal@acme.example>"), ("Bo", bo, bob)] {
    open_card(tab, title)
    correct(tab, from, to)
    tab.click("Close")
  }

  expect tab.texts(css(".face:has(.badge.warning) :is(.title, .badge)"))
    == ["Bob", "Needs legal@acme.example"]
  expect tab.texts(css(".face:has(.badge.primary) :is(.title, .badge)"))
    == ["Di", "Unlocks the most"]

  open_card(tab, "Bob")
  expect tab.texts(css(".outlook")) == ["Their yes is needed, but wouldn't clear a file by itself."]
  expect tab.attribute(css(".work input"), "aria-label") == "Rewritten: Bob in core/b.c"
  tab.click("Close")

  tab.click("Paste a table")
  tab.type("Table", "core/b.c,{bo},200,Acme")
  expect tab.texts(css(".losses li")) == ["100 lines by Bob in core/b.c"]
}

test "an alias with a long address can be corrected on a phone" {
  set_time_limit(120s)
  long = "someone.with.a.long.name@a.department.of.a.university.example"
  tab = open_with("a.c,Ann,100\nb.c,alee <{long}>,50\nc.c,Bo <2{long}>,5")
  tab.resize(360, 740)
  join(tab, "Ann", "alee")
  correct(tab, "alee <{long}>", "Bo <2{long}>")
  expect tab.count(css(".correction .alert")) == 1 and not tab.overflows_horizontally(css("dialog"))
  expect tab.bounding_box("Name and address").width > 280
  tab.type("Name and address", "Ann Lee <3{long}>")
  tab.click("Save")
  expect earlier_texts(tab) == ["alee <{long}>"]
  for box in tab.bounding_boxes(css(".spelling, .earlier, .names button, .toast")) {
    expect box.x >= 0 and box.x + box.width <= 360
  }
}

test "a correction on the wrong card can be forgotten after a reload, on a phone" {
  set_time_limit(180s)
  tab = open_with(round_table)
  open_card(tab, "Bo")
  correct(tab, bo, ann_lee)
  tab.reload()
  open_card(tab, "Ann Lee")
  correct(tab, ann_lee, bo)
  tab.resize(390, 800)
  tab.tap("Forget {ann_lee}")
  expect earlier_texts(tab) == []
  expect tab.has_text(
    css(".toast"),
    "Forgot {ann_lee} for Bo. Answers and work that came in under it stay, so check them.",
  )

  tab.reload()
  tab.resize(1280, 800)
  paste_replies(tab, "ann@new.example,yes,2027-01-07\nAcme,yes,2027-01-07")
  expect tab.texts(css(".kept tbody tr > :first-child")) == ["ann@new.example"]
  tab.click("Close this list")
  expect column(tab, "agreed") == ["Acme"] and saved_answers(tab)[1] == "Unasked"
  expect file_statuses(tab)[2] == "core/b.c Waiting (Bo)"

  open_card(tab, "Ann")
  correct(tab, ann, ann_lee)
  tab.click("Close")
  paste(tab, round_table)
  expect column(tab, "unasked") == ["Ann Lee", "Bo", "Cy", "Cy", "Di"]
  expect tab.count(css(".lane .title")) == 6 and tab.is_visible("1,180 lines:")
}

test "a name's first text can't be forgotten, and forgetting another is one change to undo" {
  set_time_limit(120s)
  tab = open_with(round_table)
  open_card(tab, "Ann")
  correct(tab, ann, ann_lee)
  correct(tab, ann_lee, "Ann Li <li@new.example>")
  expect not tab.is_visible("Forget {ann}")
  tab.click("Forget {ann_lee}")
  expect earlier_texts(tab) == [ann]
  tab.click("Close")
  tab.click("Undo the last change")
  paste_replies(tab, "ann@new.example,yes,2027-01-07")
  expect column(tab, "agreed") == ["Ann Li"] and file_statuses(tab)[1] == "core/a.c Cleared ()"
}

test "a correction that's refused says so if the text could be forgotten" {
  var board = board_from("a.c,Ann,5\na.c,Bo,3")
  expect board.correct(1, "Anne") and board.correct(1, "Bob")
  tab = open_board(board)
  open_card(tab, "Ann")
  (typed, is_said) = each((" anne ", true), ("Bo", false), ("Bob", false))
  correct(tab, "Ann", typed)
  expect tab.has_text(css(".correction .alert"), "forget it on their sheet") == is_said
}

test "adding a table again counts a forgotten text's lines twice, and replacing it doesn't" {
  set_time_limit(180s)
  six_rows = "{round_table}\ndoc/e.md,{ann_lee},60"
  tab = open_with(round_table)
  open_card(tab, "Bo")
  for (from, to) in [(bo, ann_lee), (ann_lee, bo)] { correct(tab, from, to) }
  tab.click("Close")
  paste(tab, six_rows)
  open_card(tab, "Bo")
  tab.click("Forget {ann_lee}")
  tab.click("Close")
  expect tab.is_visible("1,240 lines:") and shares(tab, "unasked").has("Bo: 360 lines · 2 files")
  expect not column(tab, "unasked").has("Ann Lee")

  paste(tab, six_rows)
  expect tab.is_visible("1,300 lines:") and shares(tab, "unasked").has("Bo: 360 lines · 2 files")
  expect shares(tab, "unasked").has("Ann Lee: 60 lines · 1 file")

  tab.click("Undo the last change")
  paste(tab, six_rows, choice: replace_table)
  expect tab.is_visible("1,240 lines:") and shares(tab, "unasked").has("Bo: 300 lines · 1 file")
  expect shares(tab, "unasked").has("Ann Lee: 60 lines · 1 file")
}
