// People who have given these answers, each on a card of their own.
fn people(answers: [Answer]) -> Roster {
  var roster = Roster()
  for number, answer in answers {
    id = roster.add("Person {number}", :person)
    roster.record(id, answer, none)
  }

  roster
}

test "a new name is unasked" {
  var roster = people([:agreed])
  expect roster.add("Acme", :employer) == 1
  expect roster.standings() == [:agreed, :unasked]
}
