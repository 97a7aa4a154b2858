import test_tabs { BrowserTab, css, open_blank_tab, open_tab, role, wait }
import ./helpers {
  add_to_all, choose_backup, column, join, open_card, open_with, pass_to_colleague, record,
  save_backup,
}

with test_tabs

type Arrival = before_opening | heard | missed

// What each button for a damaged board under Project downloads.
fn rescued_texts(tab: BrowserTab) -> List<Text> {
  // Downloads are held back after ten in a row, until some time has passed.
  wait(2s)
  earlier = tab.downloads().size
  tab.click("Project")
  expect tab.is_visible("Save a backup")
  for label in tab.texts(css(".project-panel .damaged button")) {
    tab.click(css(".project-panel button", text: label))
  }

  tab.press("escape")
  tab.downloads()[earlier..].map(file => file.text())
}

test "a backup carries the title and the answers to another browser" {
  set_time_limit(120s)
  tab = open_with()
  record(tab, "Bo", "Refused")
  tab.click("Project")
  tab.type("Title", "Heron 3")
  tab.click("Rename")
  tab.press("escape")

  other = pass_to_colleague(tab)
  expect other.texts(css("h1")) == ["Heron 3"] and column(other, "refused") == ["Bo"]
}

test "a backup carries standing employers and overwritten refusals" {
  set_time_limit(120s)
  tab = open_with("a.c,Ann,100\nb.c,alee,50")
  record(tab, "alee", "Refused")
  join(tab, "Ann", "alee")
  tab.click(css(".answers button", text: "Agreed"))
  add_to_all(tab, "Acme")
  tab.click("Close")

  other = pass_to_colleague(tab)
  open_card(other, "Ann")
  expect other.texts(css(".standing span")) == ["Later work needs Acme", "Later work needs Acme"]
  other.click("Separate alee")
  expect column(other, "refused") == ["alee"] and column(other, "unasked") == ["Acme", "Ann"]
}

test "a file that isn't a backup changes nothing" {
  tab = open_with()
  choose_backup(tab, "[1, 2]".bytes)
  expect tab.has_text(css(".toast"), "isn't a backup") and tab.is_visible("1,500 lines:")
}

test "the example replaces a real board only after a yes" {
  tab = open_with()
  tab.click("Project")
  tab.click("Open the example")
  tab.click("Cancel")
  expect tab.is_visible("1,500 lines:")
  tab.click("Open the example")
  tab.click("Replace")
  expect tab.is_visible("28,835 lines:")
}

test "the page says so when what's saved can't be read" {
  tab = open_blank_tab()
  tab.store(:local, "project", "half a boar")
  tab.visit("/")
  expect tab.has_text(css(".alert"), "couldn't be read")
}

test "when the storage is full, changes stay on the page and go into a backup" {
  tab = open_with()
  tab.set_storage_full(true)
  record(tab, "Bo", "Refused")
  record(tab, "Cy", "Refused")
  expect tab.has_text(css(".alert"), "couldn't save") and column(tab, "refused") == ["Bo", "Cy"]
  expect save_backup(tab).contains("refused")
}

test "a board that can't be read can be downloaded as it was, even after a new one is saved" {
  set_time_limit(120s)
  tab = open_with("a.c,Zoë,100")
  expect rescued_texts(tab) == []
  saved = tab.stored(:local, "project") else panic("it was saved")
  cut = saved.first_bytes(saved.size - 5)
  tab.store(:local, "project", cut)
  tab.reload()
  tab.click(css(".alert button"))
  expect tab.downloads().map(file => file.body) == [cut.bytes.list()]

  tab.click("Paste a table")
  tab.type("Table", "b.c,Bo,5")
  tab.click("Use this table")
  tab.reload()
  expect column(tab, "unasked") == ["Bo"] and tab.count(css(".alert")) == 0
  expect rescued_texts(tab) == [cut]
}

test "every damaged text is offered for as long as it's kept, however it came and whatever follows" {
  set_time_limit(300s)
  tab = open_with("a.c,Ann,100")
  var damaged = List<Text>()
  for arrival in Arrival.all {
    text = "\u{feff} {arrival.name}\r\n“{damaged.size}” \n"
    damaged.push(text)
    tab.store(:local, "project", text, is_heard: arrival == :heard)
    if arrival == :before_opening { tab.reload() }

    // The text stays where it is until a change has been saved.
    if arrival != :missed {
      expect rescued_texts(tab) == damaged
      tab.set_storage_full(true)
      record(tab, "Viktor Hale", "Asked")
      tab.click(css(".alert button"))
      expect tab.downloads().last()?.text() == text and rescued_texts(tab) == damaged
      tab.set_storage_full(false)
    }

    record(tab, "Viktor Hale", if arrival == :missed { "Agreed" } else { "Unreachable" })
    expect tab.count(css(".alert")) == 0 and rescued_texts(tab) == damaged
  }

  tab.reload()
  expect rescued_texts(tab) == damaged
  for key in tab.stored_keys(:local) { tab.store(:local, key, none) }
  expect rescued_texts(tab) == []
}
