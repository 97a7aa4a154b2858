test "recording the same answer again keeps its date" {
  var roster = people([:unasked])
  roster.record(0, :asked, time.Date.of(2027, 1, 4))
  roster.record(0, :asked, time.Date.of(2027, 1, 8))
  expect roster.names[0].since == time.Date.of(2027, 1, 4)
}

test "marking a list restarts a wait, and moves only the listed cards that are Unasked or Asked" {
  var roster = people([:unasked, :asked, :agreed, :refused, :unreachable, :unasked, :asked])
  roster.mark_asked(Set.of(List.filled_by(5, id => NameId(id))), time.Date.of(2027, 1, 8))
  expect roster.standings() == [:asked, :asked, :agreed, :refused, :unreachable, :unasked, :asked]
  expect roster.names.map(name => name.since?.day) == [8, 8, none, none, none, none, none]
}

test "marking a list doesn't settle a conflict" {
  var roster = people([:unasked, each(Answer.asked, :agreed, :refused, :unreachable)])
  expect roster.join(0, 1)
  before = copy roster
  roster.mark_asked(Set.of([NameId(0)]), time.Date.of(2027, 1, 8))
  expect roster == before
}

test "marking a joined card is like dragging it, and keeps a refusal for its separation" {
  var roster = people([:unasked, :refused])
  expect roster.join(0, 1)
  roster.record(0, :unasked, none)
  var dragged = copy roster
  dragged.record(0, :asked, time.Date.of(2027, 1, 8))
  roster.mark_asked(Set.of([NameId(0)]), time.Date.of(2027, 1, 8))
  expect roster == dragged
  expect roster.separate(1) and roster.standings() == [:asked, :refused]
}

test "a card with a conflict sits under its most cautious answer" {
  var roster = people([:agreed, :unreachable, :unasked, :asked, :refused])
  for other in 1..5 {
    expect roster.join(0, other)
    expect roster.standings()[0] == roster.names[other].answer
  }
}

test "recording an answer settles a conflict" {
  var roster = people([:agreed, :refused, :asked])
  expect roster.join(0, 1)
  roster.record(0, :agreed, none)
  expect roster.conflicts().size == 0
  expect roster.standings() == [:agreed, :agreed, :asked]
}
