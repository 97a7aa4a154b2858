import clock { FakeClock }
import test_tabs { BrowserTab, css }
import ../helpers { january_8_ms, open_section, open_with, paste_replies, record, round_table }

with Clock = FakeClock { ms: january_8_ms }
with test_tabs

fn kept_whos(tab: BrowserTab) -> List<Text> { tab.texts(css(".kept tbody tr > :first-child")) }

test "the rows that were set aside stay while staff work, until they close the list" {
  set_time_limit(120s)
  tab = open_with(round_table)
  paste_replies(tab, "Ann,yes,2027-01-05\nCy,yes,2027-01-05\nEve,no,2027-01-05")
  record(tab, "Di", "Agreed")
  open_section(tab, "Files")
  for _ in 0..2 { tab.click("Undo the last change") }
  expect tab.texts(css(".kept h3")) == ["2 rows set aside, to handle by hand"]
  expect kept_whos(tab) == ["Eve", "Cy"]
  tab.click("Download these rows")
  expect tab.downloads()[0].text().lines().size == 3
  tab.click("Close this list")
  expect tab.count(css(".kept")) == 0
}

test "a later paste closes no list, and doesn't repeat one" {
  set_time_limit(120s)
  tab = open_with(round_table)
  for who in ["Eve", "Eve", "Ann", "Flo"] { paste_replies(tab, "{who},no,2027-01-05") }
  expect kept_whos(tab) == ["Flo", "Eve"] and tab.texts(css(".kept .badge")).size == 1
  tab.click(css(".kept:has(.badge) button", text: "Close this list"))
  expect kept_whos(tab) == ["Flo"]
}

test "every row of a long list can be reached" {
  set_time_limit(120s)
  tab = open_with(round_table)
  paste_replies(tab, List.filled_by(26, at => "Guest {at + 1},yes,2027-01-05").join("\n"))
  expect kept_whos(tab).size == 25
  tab.click("Next page")
  expect kept_whos(tab) == ["Guest 26"]
}
