import test_tabs { BrowserTab, css, open_blank_tab, role, wait }
import ../helpers {
  add_to_all, column, file_statuses, forced_lines, join, open_card, open_section, open_with, paste,
  record, replace_table, save_elsewhere,
}
import ../rules/fixtures { board_from }
import ../rules/project { read_project }

with test_tabs

type Ending = pause | escape | reload | hide | close
type OtherTab = idle | heard | missed

fn open_with_a_yes_and_a_no() -> BrowserTab {
  tab = open_with("a.c,Ann,100\nb.c,Bo,300")
  record(tab, "Ann", "Agreed")
  record(tab, "Bo", "Refused")
  tab
}

test "a sheet says what a yes would clear, and records it" {
  tab = open_with()
  open_card(tab, "Di")
  expect tab.texts(css(".outlook")) == ["Their yes would clear 1 file and the cli component."]
  tab.click(css(".answers button", text: "Agreed"))
  expect tab.has_text(css(".toast"), "That clears 1 file and the cli component.")
  expect tab.texts(css("[aria-pressed=true]")) == ["Agreed"]
}

test "a join keeps the totals and flags a conflict, until an answer is chosen" {
  set_time_limit(120s)
  tab = open_with()
  record(tab, "Ann", "Agreed")
  record(tab, "alee", "Refused")
  join(tab, "Ann", "alee")
  expect tab.has_text(css(".toast"), "Their answers conflict. That reopens 1 file.")
  expect tab.texts(css(".subtitle")) == ["Wrote 670 lines in 3 files"]
  expect tab.texts(css(".names .dot")) == ["Agreed today", "Refused today"]
  tab.click("Close")
  expect column(tab, "refused") == ["Ann"] and tab.is_visible("Answers conflict")
  expect tab.is_visible("1,500 lines:")

  record(tab, "Ann", "Refused")
  expect not tab.is_visible("Answers conflict")
}

test "reordering a column doesn't settle a conflict" {
  tab = open_with()
  record(tab, "alee", "Agreed")
  join(tab, "Ann", "alee")
  tab.click("Close")
  tab.drag(css(".lane .title", text: "Ann"), css(".lane .title", text: "Cy"))
  expect column(tab, "unasked")[0] == "Bo" and tab.is_visible("Answers conflict")
}

test "separating takes back a yes that the names shared" {
  tab = open_with()
  join(tab, "Ann", "alee")
  tab.click(css(".answers button", text: "Agreed"))
  tab.click("Separate alee <ann@x.example>")
  expect tab.has_text(css(".toast"), "has to be recorded again")
  tab.click("Close")
  expect column(tab, "agreed") == [] and column(tab, "unasked").size == 6
}

test "an employer isn't offered as a person's alias" {
  tab = open_with()
  open_card(tab, "Bo")
  tab.type("Join an alias", "c")
  expect tab.texts(role(:option)) == ["Cy · Unasked"]
}

test "a note is kept when Escape interrupts it" {
  tab = open_with()
  open_card(tab, "Bo")
  tab.type("Note", "On leave until May")
  tab.press("escape")
  open_card(tab, "Cy")
  expect tab.value("Note") == ""
  tab.reload()
  open_card(tab, "Bo")
  expect tab.value("Note") == "On leave until May"
}

test "a note is kept when a reload interrupts it" {
  tab = open_with()
  open_card(tab, "Bo")
  tab.type("Note", "On leave until May")
  tab.reload()
  open_card(tab, "Bo")
  expect tab.value("Note") == "On leave until May"
}

test "a note isn't given to someone else, when another tab has started a new board" {
  tab = open_with("a.c,Ann,100")
  open_card(tab, "Ann")
  tab.type("Note", "Said yes by phone")
  save_elsewhere(tab, board_from("a.c,Bo,900"), is_heard: true)
  saved = tab.stored(:local, "project")
  expect not tab.is_visible("Note")
  wait(2s)
  expect tab.stored(:local, "project") == saved
  expect tab.has_text(css(".toast"), "Said yes by phone")
}

test "however typing ends, and whatever another tab has saved, a note reaches just its person" {
  set_time_limit(300s)
  (ending, other_tab) = (Ending.all[each(0..5)], OtherTab.all[each(0..3)])
  tab = open_with("a.c,Ann,100\na.c,Bo,5")
  open_card(tab, "Ann")
  tab.type("Note", "Away")
  if other_tab != :idle {
    save_elsewhere(tab, board_from("a.c,Bo,9\na.c,Ann,7"), is_heard: other_tab == :heard)
  }

  match ending {
    :pause => wait(2s)
    :escape => tab.press("escape")
    :reload => tab.reload()
    :hide => tab.hide()
    :close => tab.close()
  }

  saved =
    read_project(open_blank_tab().stored(:local, "project") else "") else panic("it was saved")
  expect saved.board.roster.names.map(name => "{name.text}: {name.note}").sorted()
    == ["Ann: Away", "Bo: "]
  expect saved.board.lines_by_author().sum() == if other_tab == :idle { 105 } else { 16 }
}

test "notes that two tabs write about one person are both kept" {
  tab = open_with("a.c,Ann,100")
  record(tab, "Ann", "Asked")
  open_card(tab, "Ann")
  var newer = board_from("a.c,Ann,100")
  newer.set_note(0, "Wrote on Monday")
  save_elsewhere(tab, newer)
  tab.type("Note", "Away")
  wait(2s)
  expect tab.value("Note") == "Wrote on Monday\nAway"
  tab.click("Close")
  tab.click("Undo the last change")
  expect tab.is_disabled("Undo the last change")
}

test "a note doesn't undo the changes that a full storage couldn't take" {
  tab = open_with("a.c,Ann,100")
  tab.set_storage_full(true)
  record(tab, "Ann", "Refused")
  open_card(tab, "Ann")
  tab.type("Note", "Away")
  wait(2s)
  expect tab.value("Note") == "Away" and column(tab, "refused") == ["Ann"]
}

test "each name's standing employers are shown, and stopping one can be undone" {
  tab = open_with("a.c,Ann,100\nb.c,alee,50")
  join(tab, "Ann", "alee")
  for employer in ["Acme", "Zed"] { add_to_all(tab, employer) }
  both: List<Text> = ["Later work needs Acme", "Later work needs Zed"]
  (ann, alee) = (css(".names li:first-child .standing span"), css(".names li + li .standing span"))
  tab.click("Stop Acme for alee")
  expect tab.texts(ann) == both and tab.texts(alee) == ["Later work needs Zed"]
  expect tab.texts(css(".need .name")) == ["Ann", "Acme", "Zed", "Ann", "Acme", "Zed"]
  tab.click("Undo")
  expect tab.texts(ann) == both and tab.texts(alee) == both
}

test "a standing employer can be stopped though the table has no work by either of them" {
  tab = open_with("a.c,Ann,100")
  open_card(tab, "Ann")
  add_to_all(tab, "Acme")
  tab.click("Close")
  paste(tab, "a.c,Bo,5", choice: replace_table)
  expect column(tab, "unasked") == ["Bo", "Ann"]
  open_card(tab, "Ann")
  tab.click("Stop Acme for Ann")
  expect column(tab, "unasked") == ["Bo"]
}

test "a refusal that a shared yes overwrote comes back, whether its name leaves or stays" {
  set_time_limit(180s)
  (kept, other) = each(("Ann", "Bo"), ("Bo", "Ann"))
  tab = open_with_a_yes_and_a_no()
  wait(48h)
  join(tab, kept, other)
  tab.click(css(".answers button", text: "Agreed"))
  tab.reload()
  open_card(tab, kept)
  tab.click("Separate {other}")
  message = tab.texts(css(".toast")).join("")
  tab.click("Close")
  expect column(tab, "refused") == ["Bo"] and column(tab, "agreed") == ["Ann"]
  expect message.contains("Bo is Refused again") and not message.contains("recorded again")
  expect file_statuses(tab) == ["a.c Cleared ()", "b.c Blocked (Bo)"]
  expect forced_lines(tab) == "300 lines"
  open_card(tab, "Bo")
  expect tab.texts(css(".names .dot")) == ["Refused 2 days ago"]
  tab.click("Close")
  open_section(tab, "Ask next")
  expect tab.count(css("tbody .name")) == 0
}

test "a refusal is the only overwritten answer that comes back" {
  set_time_limit(120s)
  (answer, refused) = each(("Asked", "Bo"), ("Refused", "Bo Ann"))
  tab = open_with_a_yes_and_a_no()
  join(tab, "Ann", "Bo")
  tab.click(css(".answers button", text: answer))
  tab.click("Separate Bo")
  tab.click("Close")
  expect column(tab, "refused").join(" ") == refused
  expect column(tab, "asked") == if answer == "Asked" { ["Ann"] } else { [] }
}

test "a refusal doesn't come back if its name alone changed their mind" {
  tab = open_with_a_yes_and_a_no()
  record(tab, "Bo", "Agreed")
  join(tab, "Ann", "Bo")
  tab.click("Separate Bo")
  expect tab.is_visible("Separated Bo from Ann.")
  tab.click("Close")
  expect column(tab, "agreed") == ["Bo", "Ann"]
}
