import test_tabs { css }
import ../helpers { add_to_all, correct, open_card, open_with, round_table }

with test_tabs

test "a standing employer's whole text shows, and Stop can be tapped or clicked" {
  set_time_limit(120s)
  width = each(390, 1440)
  long = "Acme Laboratories <legal-department@acme.example>"
  tab = open_with(round_table)
  open_card(tab, "Ann")
  add_to_all(tab, "Acme")
  tab.click("Close")
  open_card(tab, "Acme")
  correct(tab, "Acme", long)
  tab.click("Close")
  open_card(tab, "Ann")
  tab.resize(width, 800)
  expect tab.texts(css(".standing span")) == ["Later work needs {long}"]
  expect not tab.overflows_horizontally(css(".standing"))
  stop = "Stop {long} for Ann <ann@x.example>"
  if width == 390 { tab.tap(stop) } else { tab.click(stop) }
  expect tab.count(css(".standing")) == 0
}
