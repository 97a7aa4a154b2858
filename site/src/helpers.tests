// What the page tests share.
import csv
import json
import test_tabs { BrowserTab, css, open_blank_tab, open_tab, role }
import ./rules/board { Board }
import ./rules/fixtures { board_from }
import ./rules/project { Project, read_project }

// 1,500 lines: 900 in core, 560 in net and 40 in cli.
pub const small_table = """
  core/a.c,Ann <ann@x.example>,500
  core/b.c,Ann <ann@x.example>,100
  core/b.c,Bo,300,Acme
  net/c.c,Bo,200
  net/d.c,Cy,290
  net/d.c,alee <ann@x.example>,70
  cli/e.c,Di,40
  """

// The table for a round of asking. Its names' ids are Ann 0, Bo 1, the Cys 2 and 3, Di 4 and
// Acme 5.
pub const round_table = """
  core/a.c,Ann <ann@x.example>,500
  core/b.c,Bo <bo@x.example>,300,Acme
  net/c.c,Cy <cy@x.example>,200
  net/c.c,Cy <cy@y.example>,100
  cli/d.c,Di <di@x.example>,80
  """

// The choices for what to do with a pasted table.
pub const add_rows = "Add these rows, or update them"
pub const replace_table = "Replace the table, but keep the answers"
pub const new_board = "Start a new board, with no answers"

// This is 09:00 on 2027-01-08, for a FakeClock.
pub const january_8_ms = 1_799_398_800_000

pub fn open_with(text: Str = small_table) -> BrowserTab { open_board(board_from(text)) }

pub fn open_board(board: Board) -> BrowserTab {
  tab = open_blank_tab()
  tab.store(:local, "project", json.encode(Project { board }))
  tab.visit("/")
  tab
}

// Each name's saved answer and its date, by the name's id.
pub fn saved_answers(tab: BrowserTab) -> List<Text> {
  project = read_project(tab.stored(:local, "project") else "") else panic("a board is saved")
  project.board.roster.names.map(name => match name.since {
    some(day) => "{name.answer.label} {day}"
    none => Text(name.answer.label)
  })
}

// Saves a board as another tab would. A frozen tab doesn't hear of that.
pub fn save_elsewhere(tab: BrowserTab, board: Board, is_heard: Bool = false) {
  tab.store(:local, "project", json.encode(Project { board }), is_heard: is_heard)
}

// The titles of the cards in a column, such as "asked".
pub fn column(tab: BrowserTab, answer: Str) -> List<Text> {
  tab.texts(css(".lane.is-{answer} .title"))
}

pub fn drag_card(tab: BrowserTab, title: Str, answer: Str) {
  tab.drag(css(".lane .title", text: title), css(".lane.is-{answer} ul"))
}

// The status of each component, from the largest to the smallest.
pub fn verdicts(tab: BrowserTab) -> List<Text> { tab.texts(css(".component .verdict")) }

// The cells of a table's column, counting from 1.
pub fn cells(tab: BrowserTab, number: Int) -> List<Text> {
  tab.texts(css("tbody tr > :nth-child({number})"))
}

pub fn open_card(tab: BrowserTab, title: Str) { tab.click(css(".lane .title", text: title)) }

// Records an answer such as "Agreed" without dragging, and so without needing a real browser.
pub fn record(tab: BrowserTab, title: Str, answer: Str) {
  open_card(tab, title)
  tab.click(css(".answers button", text: answer))
  tab.click("Close")
}

pub fn open_section(tab: BrowserTab, label: Str) { tab.click(css("[role=tab] span", text: label)) }

pub fn set_number(tab: BrowserTab, label: Str, number: Int) {
  tab.type(label, "{number}")
  tab.press("enter")
}

// This leaves the joined card's sheet open.
pub fn join(tab: BrowserTab, kept: Str, other: Str) {
  open_card(tab, kept)
  tab.type("Join an alias", other)
  tab.click(role(:option))
}

pub fn paste(tab: BrowserTab, text: Str, choice: Str = add_rows) {
  tab.click("Paste a table")
  tab.type("Table", text)
  tab.type("What to do with it", choice)
  tab.click("Use this table")
}

// This leaves the preview open.
pub fn preview_replies(tab: BrowserTab, text: Str) {
  tab.click("Paste replies")
  tab.press_in("Replies", "ctrl+a")
  tab.paste("Replies", text)
}

pub fn paste_replies(tab: BrowserTab, text: Str) {
  preview_replies(tab, text)
  tab.click("Record these replies")
}

// The card's sheet has to be open.
pub fn correct(tab: BrowserTab, from: Str, to: Str) {
  tab.click("Correct {from}")
  tab.type("Name and address", to)
  tab.click("Save")
}

// The card's sheet has to be open.
pub fn add_to_all(tab: BrowserTab, employer: Str) {
  tab.type("Employer for all of this work", employer)
  tab.click("Add to all")
}

// Each file's path, its status and whom it still needs. This goes back to the board afterward.
pub fn file_statuses(tab: BrowserTab) -> List<Text> {
  open_section(tab, "Files")
  (paths, statuses, needs) = (cells(tab, 1), cells(tab, 3), cells(tab, 6))
  open_section(tab, "Board")
  List.filled_by(paths.size, at => "{paths[at]} {statuses[at]} ({needs[at]})")
}

// The figure that Rewrites calls "Forced by refusals". This goes back to the board afterward.
pub fn forced_lines(tab: BrowserTab) -> Text {
  open_section(tab, "Rewrites")
  figures = tab.texts(css(".stats dd"))
  open_section(tab, "Board")
  figures[0]
}

// The rows of the download of Next batch or Overdue, after its header.
pub fn downloaded(tab: BrowserTab, title: Str) -> List<Text> {
  tab.click("Download CSV: {title}")
  rows = csv.rows((tab.downloads().last() else panic("it was downloaded")).text(), ',')
  expect rows[0] == ["Name", "Addresses", "Lines waiting"]
  rows[1..].map(cells => cells.join("|"))
}

// Returns the text of the backup.
pub fn save_backup(tab: BrowserTab) -> Text {
  tab.click("Project")
  tab.click("Save a backup")
  tab.press("escape")
  (tab.downloads().last() else panic("it was downloaded")).text()
}

pub fn choose_backup(tab: BrowserTab, contents: [u8]) {
  tab.click("Project")
  tab.add_file("backup.json", "application/json", contents)
  tab.type(css("input[type=file]"), "backup.json")
}

// Saves a backup, and returns another browser in which it has been opened.
pub fn pass_to_colleague(tab: BrowserTab) -> BrowserTab {
  backup = save_backup(tab)
  other = open_tab("/", browser: "colleague")
  choose_backup(other, backup.bytes)
  other.press("escape")
  other
}
