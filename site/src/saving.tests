import json
import test_tabs { BrowserTab, css, open_tab, wait }
import ./helpers {
  column, drag_card, open_card, open_with, paste, record, round_table, save_backup, save_elsewhere,
  saved_answers,
}
import ./rules/fixtures { board_from }

with test_tabs

const left_behind = "Another tab has changed the saved board, so that wasn't done."

type Attempt = answer | drag | undo | redo | note | table

fn backup_from(tab: BrowserTab) -> Project {
  read_project(save_backup(tab)) else panic("a backup can be read")
}

test "a tab that missed another's change doesn't give its yes or its tick to someone else" {
  set_time_limit(120s)
  is_a_yes = each(true, false)
  tab = open_with("a.c,Ann,100")
  open_card(tab, "Ann")
  newer = json.encode(Project { board: board_from("a.c,Bo,900") })
  tab.store(:local, "project", newer, is_heard: false)
  if is_a_yes {
    tab.click(css(".answers button", text: "Agreed"))
  } else {
    tab.click("Rewritten: Ann in a.c")
  }

  expect tab.stored(:local, "project") == newer
  expect tab.has_text(css(".toast"), "Another tab") and column(tab, "unasked") == ["Bo"]
}

test "undo and redo can't erase a change that this tab missed" {
  set_time_limit(120s)
  button = each("Undo the last change", "Redo")
  tab = open_with("a.c,Ann,100")
  record(tab, "Ann", "Agreed")
  if button == "Redo" { tab.click("Undo the last change") }
  newer = json.encode(Project { board: board_from("a.c,Ann,100\na.c,Bo,900") })
  tab.store(:local, "project", newer, is_heard: false)
  tab.click(button)
  expect tab.stored(:local, "project") == newer
  expect column(tab, "unasked") == ["Bo", "Ann"] and tab.is_disabled(button)
}

test "the example can be changed on a later day, though it has never been saved" {
  set_time_limit(120s)
  tab = open_tab("/")
  wait(25h)
  record(tab, "Viktor Hale", "Asked")
  expect column(tab, "refused") == ["Orbital Freight"]
}

test "a tab whose table was too large to save doesn't go on past another tab's refusal" {
  set_time_limit(600s)
  first = open_with(round_table)
  record(first, "Ann", "Agreed")
  rows = List.filled_by(60_000, at => "big/f{at / 3}.c,P{at % 3000} <p{at % 3000}@x.example>,100")
  first.click("Paste a table")
  first.add_file("big.csv", "text/csv", rows.join("\n").bytes)
  first.type(css("dialog input[type=file]"), "big.csv")
  first.click("Use this table")
  expect first.has_text(css(".alert"), "couldn't save")

  record(open_tab("/"), "Ann", "Refused")
  record(first, "P0", "Asked")
  expect column(first, "asked") == [] and first.has_text(css(".toast"), left_behind)
  first.click("Undo the last change")
  expect first.count(css(".toast"), showing: left_behind) == 2
  expect first.has_text(css(".alert"), "lacks that change")
  expect backup_from(first).board.lines_by_author().sum() == 6_001_180

  first.reload()
  expect first.is_visible("1,180 lines:") and column(first, "refused") == ["Ann"]
}

test "whatever a tab that couldn't save tries after another's change, both boards stay as they are" {
  set_time_limit(600s)
  (is_heard, attempt) = (each(true, false), Attempt.all[each(0..6)])
  tab = open_with("a.c,Ann,100\na.c,Bo,5")
  tab.set_storage_full(true)
  for title in ["Bo", "Ann"] { record(tab, title, "Asked") }
  tab.click("Undo the last change")
  unsaved = backup_from(tab)

  // There's room again, so nothing but the page's own care keeps it from saving over this.
  tab.set_storage_full(false)
  save_elsewhere(tab, board_from("a.c,Ann,100\na.c,Cy,7"), is_heard: is_heard)
  saved = tab.stored(:local, "project")
  expect tab.has_text(css(".alert"), "lacks that change") == is_heard
  match attempt {
    :answer => record(tab, "Ann", "Agreed")
    :drag => drag_card(tab, "Ann", "agreed")
    :undo => tab.click("Undo the last change")
    :redo => tab.click("Redo")
    :note => {
      open_card(tab, "Bo")
      tab.type("Note", "Away")
      tab.click("Close")
      expect tab.has_text(css(".toast"), "Away")
    }
    :table => {
      paste(tab, "b.c,Di,1")
      expect tab.value("Table") == "b.c,Di,1"
      tab.press("escape")
    }
  }

  expect tab.has_text(css(".toast"), "Another tab") and tab.has_text(css(".alert"), "lacks that")
  tab.hide()
  tab.show()
  expect tab.stored(:local, "project") == saved and backup_from(tab) == unsaved
}

test "an undo that's refused in a tab that couldn't save keeps its step" {
  tab = open_with("a.c,Ann,100")
  tab.set_storage_full(true)
  record(tab, "Ann", "Agreed")
  tab.set_storage_full(false)
  save_elsewhere(tab, board_from("a.c,Cy,7"))
  tab.click("Undo the last change")
  expect tab.count(css(".toast"), showing: left_behind) == 1 and column(tab, "agreed") == ["Ann"]
  expect tab.is_enabled("Undo the last change") and tab.is_disabled("Redo")
}

test "a backup warns of another tab's change that this one hadn't heard of" {
  tab = open_with("a.c,Ann,100")
  tab.set_storage_full(true)
  record(tab, "Ann", "Agreed")
  tab.set_storage_full(false)
  save_elsewhere(tab, board_from("a.c,Cy,7"))
  expect backup_from(tab).board.name(0).answer == :agreed
  expect tab.has_text(css(".alert"), "lacks that change")
}

test "a tab that couldn't save goes on if no other has changed the board, and saves when it can" {
  set_time_limit(120s)
  tab = open_with("a.c,Ann,100\na.c,Bo,5")
  for (title, is_full) in [("Ann", true), ("Bo", false)] {
    tab.set_storage_full(is_full)
    record(tab, title, "Asked")
  }

  expect saved_answers(tab).all(answer => answer.starts_with("Asked"))
  save_elsewhere(tab, board_from("a.c,Cy,7"), is_heard: true)
  tab.set_storage_full(true)
  for answer in ["Asked", "Refused"] { record(tab, "Cy", answer) }
  expect column(tab, "refused") == ["Cy"] and not tab.has_text(css(".alert"), "lacks that")
}
