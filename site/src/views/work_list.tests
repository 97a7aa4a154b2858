import test_tabs { BrowserTab, css }
import ../helpers {
  add_to_all, column, correct, file_statuses, forced_lines, join, open_card, open_with, paste,
  record, replace_table, round_table, save_elsewhere, verdicts,
}
import ../rules/fixtures { board_from }

with test_tabs

// Ann has agreed, but Acme was added to all of her work, and has refused.
fn open_with_acme() -> BrowserTab {
  tab = open_with("core/a.c,Ann,100")
  open_card(tab, "Ann")
  add_to_all(tab, "Acme")
  tab.click("Close")
  record(tab, "Ann", "Agreed")
  record(tab, "Acme", "Refused")
  tab
}

test "a file's tile opens its contributions, and a rewrite clears it" {
  tab = open_with()
  record(tab, "Ann", "Agreed")
  record(tab, "Acme", "Refused")
  tab.click(css(".tile.is-blocked"))
  expect tab.texts(css(".work .lines")) == ["300 lines", "100 lines"]
  expect tab.texts(css(".need")) == ["Bo Unasked", "Acme Refused", "Ann Agreed"]
  expect tab.texts(css(".subtitle")) == ["Blocked · 100 of 400 lines agreed or rewritten · core"]
  tab.click("Rewritten: Bo in core/b.c")
  tab.click("Close")
  expect verdicts(tab)[0] == "Cleared"
}

test "a long list of work is shown a part at a time, with the largest first" {
  set_time_limit(120s)
  tab = open_with(List.filled_by(30, at => "core/f{at + 1}.c,Ann,{at + 1}").join("\n"))
  open_card(tab, "Ann")
  expect tab.texts(css(".work .lines")) == List.filled_by(25, at => "{30 - at} lines")
  tab.click("Show more (5 left)")
  expect tab.texts(css(".work .lines")) == List.filled_by(29, at => "{30 - at} lines") + ["1 line"]
}

test "naming an employer reopens a file, and removing them clears it again" {
  tab = open_with()
  record(tab, "Di", "Agreed")
  open_card(tab, "Di")
  tab.click("Employers")
  tab.type("Employers who must consent", "Initech")
  tab.press("enter")
  expect tab.texts(css(".need")) == ["Di Agreed", "Initech Unasked"]
  expect tab.has_text(css(".toast"), "That reopens 1 file")
  tab.click(css(".chip-remove"))
  tab.click("Close")
  expect verdicts(tab)[2] == "Cleared" and not column(tab, "unasked").has("Initech")
}

test "an employer can be added to all of someone's work at once" {
  tab = open_with()
  open_card(tab, "Bo")
  tab.type("Employer for all of this work", " acme ")
  tab.click("Add to all")
  expect tab.texts(css(".need .name")) == ["Bo", "Acme", "Bo", "Acme"]
}

test "Add to all reaches the work of an alias, and nobody else's" {
  tab = open_with("core/a.c,Ann,300\nnet/b.c,alee,200\ncli/c.c,Bo,100")
  record(tab, "Bo", "Agreed")
  join(tab, "Ann", "alee")
  tab.click(css(".answers button", text: "Agreed"))
  tab.type("Employer for all of this work", "Acme")
  tab.click("Add to all")
  expect tab.has_text(css(".toast"), "That reopens 2 files and 2 components.")
  tab.click("Close")
  expect verdicts(tab) == ["Waiting", "Waiting", "Cleared"]
}

test "naming more employers keeps those that were needed already" {
  tab = open_with("a.c,Ann,100,Acme")
  open_card(tab, "Ann")
  tab.click("Employers")
  for employer in ["Initech", "Zed"] {
    tab.type("Employers who must consent", employer)
    tab.press("enter")
  }

  expect tab.texts(css(".need .name")) == ["Ann", "Acme", "Initech", "Zed"]
}

test "unticking a rewrite reopens its file" {
  tab = open_with("a.c,Ann,100")
  open_card(tab, "Ann")
  tab.click("Rewritten: Ann in a.c")
  expect tab.has_text(css(".toast"), "That clears 1 file")
  tab.click("Rewritten: Ann in a.c")
  tab.click("Close")
  expect verdicts(tab) == ["Waiting"]
}

test "a typed employer isn't taken for a known one whose name contains it" {
  set_time_limit(120s)
  typed = each("Acme", "Labs")
  tab = open_with("a.c,Ann,100\nb.c,Bo,5,Acme Labs")
  open_card(tab, "Ann")
  tab.click("Employers")
  tab.type("Employers who must consent", typed)
  tab.press("enter")
  expect tab.texts(css(".need .name")) == ["Ann", typed]

  tab.type("Employers who must consent", "me la")
  for key in ["down", "enter"] { tab.press(key) }
  expect tab.texts(css(".need .name")) == ["Ann", typed, "Acme Labs"]
}

test "an employer with a comma can be typed in quotes" {
  tab = open_with("a.c,Ann,100")
  open_card(tab, "Ann")
  tab.click("Employers")
  tab.type("Employers who must consent", `"Zed, Inc."`)
  tab.press("enter")
  expect tab.texts(css(".need .name")) == ["Ann", "Zed, Inc."]
}

test "an employer that's refused because of another tab can be tried again" {
  tab = open_with("a.c,Ann,100")
  open_card(tab, "Ann")
  tab.type("Employer for all of this work", "Acme")
  save_elsewhere(tab, board_from("a.c,Ann,900"))
  tab.click("Add to all")
  expect tab.value("Employer for all of this work") == "Acme"
  tab.click("Add to all")
  expect tab.texts(css(".need .name")) == ["Ann", "Acme"]
  expect tab.value("Employer for all of this work") == ""
}

test "an employer that was added to all is needed for a new file, and for a renamed one" {
  set_time_limit(120s)
  tab = open_with_acme()
  tab.reload()
  paste(tab, "net/b.c,Ann,400")
  expect file_statuses(tab) == ["core/a.c Blocked (Acme)", "net/b.c Blocked (Acme)"]
  expect forced_lines(tab) == "500 lines"
  paste(tab, "core/c.c,Ann,100,Zed", choice: replace_table)
  expect file_statuses(tab) == ["core/c.c Blocked (Zed, Acme)"]
}

test "a table can't move an employer that was added to all onto just one row" {
  set_time_limit(120s)
  tab = open_with_acme()
  paste(tab, "core/a.c,Ann,100\ncore/a.c,Ann,150,Acme", choice: replace_table)
  expect forced_lines(tab) == "250 lines" and tab.is_visible("Refused 250")
}

test "a standing employer stays off a file that they were taken off, and can be stopped" {
  set_time_limit(120s)
  tab = open_with_acme()
  open_card(tab, "Ann")
  tab.click("Employers")
  tab.click(css(".chip-remove"))
  tab.click("Close")
  expect file_statuses(tab) == ["core/a.c Cleared ()"]
  paste(tab, "core/a.c,Ann,120\nnet/b.c,Ann,400")
  expect file_statuses(tab) == ["core/a.c Cleared ()", "net/b.c Blocked (Acme)"]
  open_card(tab, "Ann")
  tab.click("Stop Acme for Ann")
  tab.click("Close")
  paste(tab, "cli/d.c,Ann,70")
  expect file_statuses(tab)
    == ["cli/d.c Cleared ()", "core/a.c Cleared ()", "net/b.c Blocked (Acme)"]
}

test "a join names a standing employer without passing them on, and separating keeps them" {
  set_time_limit(120s)
  tab = open_with_acme()
  paste(tab, "net/b.c,alee,400")
  join(tab, "Ann", "alee")
  expect tab.has_text(
    css(".toast"),
    "Only some of these names need Acme. “Add to all” would cover the rest.",
  )
  expect tab.texts(css(".lane.is-refused .share")) == ["100 lines · 1 file"]
  tab.click(css(".answers button", text: "Agreed"))
  tab.click("Close")
  expect file_statuses(tab) == ["core/a.c Blocked (Acme)", "net/b.c Cleared ()"]

  open_card(tab, "Ann")
  add_to_all(tab, "Acme")
  tab.click("Close")
  expect file_statuses(tab) == ["core/a.c Blocked (Acme)", "net/b.c Blocked (Acme)"]

  open_card(tab, "Ann")
  tab.click("Separate alee")
  tab.click("Close")
  paste(tab, "cli/d.c,alee,70")
  expect file_statuses(tab)[0] == "cli/d.c Blocked (alee, Acme)"
}

test "a join names a standing employer of either card, unless both have them" {
  set_time_limit(120s)
  is_on_both = each(true, false)
  tab = open_with("a.c,Ann,100\nb.c,alee,50")
  for title in ["alee", "Ann"] {
    open_card(tab, title)
    add_to_all(tab, if is_on_both or title == "alee" { "Acme" } else { "Zed" })
    tab.click("Close")
  }

  join(tab, "Ann", "alee")
  warning = " Only some of these names need Zed and Acme. “Add to all” would cover the rest."
  expect tab.is_visible("Joined alee to Ann.{if is_on_both { "" } else { warning }}")
}

test "an employer's title means that employer, until a second card has it too" {
  set_time_limit(180s)
  tab = open_with(round_table)
  open_card(tab, "Acme")
  correct(tab, "Acme", "Acme Labs <legal@acme.example>")
  tab.click(css(".answers button", text: "Refused"))
  tab.click("Close")
  open_card(tab, "Ann")
  add_to_all(tab, "acme labs")
  expect tab.has_text(css(".toast"), "now needs Acme Labs too")
  tab.click("Close")
  expect tab.count(css(".lane .title")) == 6 and forced_lines(tab) == "800 lines"
  expect file_statuses(tab)[1] == "core/a.c Blocked (Ann, Acme Labs)"

  paste(tab, "doc/e.md,Di <di@x.example>,60,Acme Labs <hr@acme.example>")
  expect tab.count(css(".lane .title")) == 7
  saved = tab.stored(:local, "project")
  open_card(tab, "Di")
  add_to_all(tab, "Acme Labs")
  expect tab.has_text(css(".toast"), "Several employers are called Acme Labs")
  expect tab.stored(:local, "project") == saved
  expect tab.value("Employer for all of this work") == "Acme Labs"
}

test "a contribution's Employers field takes a title too, and refuses one that's shared" {
  set_time_limit(180s)
  ending = each("enter", "tab")
  tab = open_with("a.c,Ann,100,Old\nb.c,Bo,5,Zed <z@x>\nb.c,Bo,4,Acme <a@x>\nb.c,Bo,3,Acme <b@x>")
  open_card(tab, "Ann")
  tab.click("Employers")
  for typed in ["ZED", "acme", "Acme <b@x>"] {
    tab.type("Employers who must consent", typed)
    tab.press(ending)
    expect tab.has_text(css(".toasts"), "Several employers are called acme") == (typed != "ZED")
  }

  expect tab.texts(css(".chip")).map(chip => Text(chip.replace("×", "").trim()))
    == ["Old", "Zed <z@x>", "Acme <b@x>"]
  tab.click("Close")
  expect tab.count(css(".lane .title")) == 6
}
