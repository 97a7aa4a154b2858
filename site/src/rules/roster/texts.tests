test "a correction drops the spaces at its ends, and keeps each text that it replaces" {
  var roster = people([:agreed])
  for typed in [" Ann\u{a0}", "Ann", "ANN", "Person 0"] { expect roster.correct(0, typed) }
  expect roster.names[0].text == "Person 0"
  expect roster.names[0].earlier_texts == ["Person 0", "Ann", "ANN"]
  expect roster.find("ann", :person) == 0 and roster.find("Ann", :employer) is none
}

test "a correction to a blank, or to any text of another name's, is refused" {
  var roster = people([:agreed, :refused, :unasked])
  expect roster.correct(1, "Bo") and roster.join(0, 2)
  (typed, objection) = each(
    ("", Objection.blank),
    (" \t\u{a0}\u{feff}", Objection.blank),
    (" BO ", Objection.taken(1)),
    ("person 1", Objection.taken(1)),
    ("Person 2", Objection.taken(2)),
  )

  before = copy roster
  expect roster.objection_to(0, typed) == objection
  expect not roster.correct(0, typed) and roster == before
}

test "a person can be corrected to an employer's text, and stays apart from them" {
  var roster = people([:agreed])
  acme = roster.add("Acme", :employer)
  expect roster.correct(0, "Acme")
  expect roster.find("Acme", :person) == 0 and roster.find("Acme", :employer) == acme
}

test "a forgotten text goes in every case that it had, and another name may then take it" {
  var roster = people([:agreed, :refused])
  for typed in ["Ann", "Bo", "ANN", "Cy"] { expect roster.correct(0, typed) }
  expect not roster.correct(1, "Ann") and roster.forget(0, "Ann")
  expect roster.names[0].texts() == ["Person 0", "Bo", "Cy"] and roster.find("ann", :person) is none
  expect roster.correct(1, "Ann") and roster.find("ann", :person) == 1
}

test "a name's first and current texts can't be forgotten in any case, and nor can another's" {
  var roster = people([:agreed, :refused])
  for typed in ["PERSON 0", "Ann", "ANN"] { expect roster.correct(0, typed) }
  for typed in ["Bo", "Cy"] { expect roster.correct(1, typed) }
  before = copy roster
  expect not roster.forget(0, each("Person 0", "PERSON 0", "Ann", "ANN", "Bo", ""))
  expect roster == before
}
