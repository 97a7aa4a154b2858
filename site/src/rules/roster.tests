// People who have given these answers, each on a card of their own.
fn people(answers: [Answer]) -> Roster {
  var roster = Roster()
  for number, answer in answers {
    id = roster.add("Person {number}", :person)
    roster.record(id, answer, none)
  }

  roster
}

test "a new name is unasked" {
  var roster = people([:agreed])
  expect roster.add("Acme", :employer) == 1
  expect roster.standings() == [:agreed, :unasked]
}

test "recording the same answer again keeps its date" {
  var roster = people([:unasked])
  roster.record(0, :asked, time.Date.of(2027, 1, 4))
  roster.record(0, :asked, time.Date.of(2027, 1, 8))
  expect roster.names[0].since == time.Date.of(2027, 1, 4)
}
