import clock { FakeClock }
import test_tabs { BrowserTab, css, wait }
import ../helpers {
  add_to_all, column, correct, january_8_ms, open_board, open_card, open_with, paste, round_table,
  save_elsewhere,
}
import ../rules/fixtures { board_from }

with Clock = FakeClock { ms: january_8_ms }
with test_tabs

const ann = "Ann <ann@x.example>"
const ann_lee = "Ann Lee <ann@new.example>"

fn earlier_texts(tab: BrowserTab) -> List<Text> {
  tab.texts(css(".earlier")).map(line => line.replace("Earlier: ", ""))
}

test "a correction starts from the whole text, and the sheet stays open on the new one" {
  tab = open_with(round_table)
  open_card(tab, "Ann")
  tab.click("Correct {ann}")
  expect tab.value("Name and address") == ann and tab.is_focused("Name and address")
  tab.type("Name and address", "  {ann_lee} ")
  tab.press("enter")
  expect tab.has_text(css(".toast"), "Corrected {ann} to {ann_lee}.")
  expect tab.texts(css("dialog h2")) == ["Ann Lee"] and tab.texts(css(".spelling")) == [ann_lee]
  expect earlier_texts(tab) == [ann] and not tab.is_visible("Name and address")
}

test "the sheet lists each earlier text once, and not the one that the name has again" {
  tab = open_with("a.c,Ann,5")
  open_card(tab, "Ann")
  for (from, to) in [("Ann", "Anne"), ("Anne", "Ann")] { correct(tab, from, to) }
  expect earlier_texts(tab) == ["Anne"]
  correct(tab, "Ann", "Annie")
  expect earlier_texts(tab) == ["Ann", "Anne"]
}

test "Cancel, Escape and saving the same text change nothing, and leave the sheet open" {
  set_time_limit(120s)
  tab = open_with("a.c,Ann,5")
  open_card(tab, "Ann")
  tab.click("Correct Ann")
  tab.type("Name and address", "Anne")
  match each("cancel", "escape", "same") {
    "cancel" => tab.click("Cancel")
    "escape" => tab.press("escape")
    else => {
      tab.type("Name and address", "Ann ")
      tab.click("Save")
    }
  }

  expect tab.texts(css(".spelling")) == ["Ann"] and not tab.is_visible("Name and address")
  tab.click("Close")
  expect tab.is_disabled("Undo the last change")
}

test "another name's text is refused, with whose it is and what to do" {
  set_time_limit(120s)
  var board = board_from("a.c,Ann,5\na.c,alee,4\na.c,Bo,3\na.c,Cy,2")
  expect board.join(0, 1) and board.correct(2, "Bob")
  tab = open_board(board)
  paste(tab, "a.c,Ann,5\na.c,alee,4\na.c,Bo,3", choice: "Replace the table, but keep the answers")
  saved = tab.stored(:local, "project")
  open_card(tab, "Ann")
  tab.click("Correct Ann")
  for (typed, reason) in [
    ("ALEE", "alee. That name is on this card already."),
    ("Bo", "Bob. If they're the same, join their cards."),
    ("Cy", "Cy. That name is no longer in the table."),
  ] {
    tab.type("Name and address", typed)
    expect tab.count(css(".correction .alert")) == 0
    tab.click("Save")
    expect tab.has_text(css(".correction .alert"), "already belong to {reason}")
    expect tab.value("Name and address") == typed and tab.stored(:local, "project") == saved
  }
}

test "an employer who's added by an earlier text is named by the new one" {
  var board = board_from("a.c,Ann,5\nb.c,Bo,3,Acme")
  expect board.correct(2, "Zed <legal@zed.example>")
  tab = open_board(board)
  open_card(tab, "Ann")
  add_to_all(tab, "Acme")
  expect tab.has_text(css(".toast"), "now needs Zed too")
  expect tab.texts(css(".need .name")) == ["Ann", "Zed"]
}

test "a sheet and its unsaved note follow their name, when another tab undoes its correction" {
  var board = board_from("a.c,Ann,5")
  expect board.correct(0, "Anne")
  tab = open_board(board)
  open_card(tab, "Anne")
  tab.type("Note", "Away")
  save_elsewhere(tab, board_from("a.c,Ann,5"), is_heard: true)
  wait(2s)
  expect tab.texts(css("dialog h2")) == ["Ann"]
  tab.reload()
  open_card(tab, "Ann")
  expect tab.value("Note") == "Away"
}

test "a tab that missed another's change corrects nobody, and keeps the draft for its own name" {
  set_time_limit(120s)
  (alias, is_kept) = each(("alee", true), ("Bo", false))
  var board = board_from("a.c,Ann,5\na.c,alee,4"), newer = board_from("a.c,Ann,9\na.c,{alias},4")
  expect board.join(0, 1) and newer.join(0, 1)
  tab = open_board(board)
  open_card(tab, "Ann")
  save_elsewhere(tab, newer)
  saved = tab.stored(:local, "project")
  correct(tab, "alee", "A. Lee")
  expect tab.stored(:local, "project") == saved and tab.has_text(css(".toast"), "Another tab")
  expect tab.is_visible("Name and address") == is_kept
  if is_kept { expect tab.value("Name and address") == "A. Lee" }
}
