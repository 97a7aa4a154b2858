type Person = Int where 0 <= it <= 3
type Event = record(Person, Answer) | join(Person, Person) | separate(Person)

// People who have given these answers, each on a card of their own.
fn people(answers: [Answer]) -> Roster {
  var roster = Roster()
  for number, answer in answers {
    id = roster.add("Person {number}", :person)
    roster.record(id, answer, none)
  }

  roster
}

test "a new name is unasked" {
  var roster = people([:agreed])
  expect roster.add("Acme", :employer) == 1
  expect roster.standings() == [:agreed, :unasked]
}

test "recording the same answer again keeps its date" {
  var roster = people([:unasked])
  roster.record(0, :asked, time.Date.of(2027, 1, 4))
  roster.record(0, :asked, time.Date.of(2027, 1, 8))
  expect roster.names[0].since == time.Date.of(2027, 1, 4)
}

test "marking a list restarts a wait, and moves only the listed cards that are Unasked or Asked" {
  var roster = people([:unasked, :asked, :agreed, :refused, :unreachable, :unasked, :asked])
  roster.mark_asked(Set.of(List.filled_by(5, id => NameId(id))), time.Date.of(2027, 1, 8))
  expect roster.standings() == [:asked, :asked, :agreed, :refused, :unreachable, :unasked, :asked]
  expect roster.names.map(name => name.since?.day) == [8, 8, none, none, none, none, none]
}

test "marking a list doesn't settle a conflict" {
  var roster = people([:unasked, each(Answer.asked, :agreed, :refused, :unreachable)])
  expect roster.join(0, 1)
  before = copy roster
  roster.mark_asked(Set.of([NameId(0)]), time.Date.of(2027, 1, 8))
  expect roster == before
}

test "marking a joined card is like dragging it, and keeps a refusal for its separation" {
  var roster = people([:unasked, :refused])
  expect roster.join(0, 1)
  roster.record(0, :unasked, none)
  var dragged = copy roster
  dragged.record(0, :asked, time.Date.of(2027, 1, 8))
  roster.mark_asked(Set.of([NameId(0)]), time.Date.of(2027, 1, 8))
  expect roster == dragged
  expect roster.separate(1) and roster.standings() == [:asked, :refused]
}

test "joining flags every pair of answers that differ, and no others" {
  (first, second) = (Answer.all[each(0..5)], Answer.all[each(0..5)])
  var roster = people([first, second])
  expect roster.join(0, 1)
  expect roster.conflicts().has(0) == (first != second)
}

test "a card with a conflict sits under its most cautious answer" {
  var roster = people([:agreed, :unreachable, :unasked, :asked, :refused])
  for other in 1..5 {
    expect roster.join(0, other)
    expect roster.standings()[0] == roster.names[other].answer
  }
}

test "recording an answer settles a conflict" {
  var roster = people([:agreed, :refused, :asked])
  expect roster.join(0, 1)
  roster.record(0, :agreed, none)
  expect roster.conflicts().size == 0
  expect roster.standings() == [:agreed, :agreed, :asked]
}

test "joining by an alias brings its whole card" {
  var roster = people([:asked, :asked, :asked, :asked])
  expect roster.join(0, 1) and roster.join(2, 3) and roster.join(1, 3)
  expect roster.names.map(name => name.card) == [0, 0, 0, 0]
  expect not roster.join(3, 0)
}

test "a person can't be joined to an employer" {
  var roster = people([:agreed])
  acme = roster.add("Acme", :employer)
  expect not roster.join(0, acme)
}

test "separated names keep the answers that were their own" {
  var roster = people([:agreed, :refused])
  expect roster.join(0, 1) and roster.separate(1)
  expect roster.standings() == [:agreed, :refused]
}

test "a wrong join doesn't leave a stranger with someone else's yes" {
  var roster = people([:unasked, :agreed])
  expect roster.join(0, 1)
  roster.record(0, :agreed, none)
  expect roster.separate(1)
  expect roster.standings() == [:unasked, :agreed]
}

test "standing employers differ only if some name lacks them, under any of their spellings" {
  var roster = people([:unasked, :unasked, :unasked])
  for employer in ["Acme", "Acme Inc", "Zed"] { _ = roster.add(employer, :employer) }
  for (id, employer) in [(0, 3), (1, 4), (1, 5), (2, 3)] {
    roster.add_standing_employer(id, employer)
  }

  expect roster.uneven_employers([0, 2]).keys() == []
  expect roster.uneven_employers([0, 1]).keys() == [3, 4, 5]
  expect roster.join(3, 4)
  expect roster.uneven_employers([0, 1, 2]).keys() == [5]
}

test "after a separation, each refusal stands that its name hasn't withdrawn alone" (
  events: List<Event>,
) {
  var roster = people([:agreed, :refused, :unasked, :refused])

  // The date of each such refusal, which is kept here so as not to rely on the roster's own record.
  var refusals = Map.of([1, 3], id => (NameId(id), roster.names[id].since))
  for days, event in events {
    before = copy roster.names
    match event {
      :record(chosen, answer) => {
        (card, today) = (before[chosen].card, time.Date.of(2027, 1, 1)?.plus_days(days))
        roster.record(card, answer, today)
        for id, was in before {
          if was.card != card { continue }
          if answer == :refused {
            _ = refusals.get_or_insert(id, today)
          } else if before.count(name => name.card == card) == 1 {
            _ = refusals.swap_remove(id)
          }
        }
      }
      :join(kept, other) => _ = roster.join(kept, other)
      :separate(alias) => if roster.separate(alias) {
        for id, was in before {
          now = roster.names[id]
          if was.card != before[alias].card {
            expect now == was
          } else if refusals.get(id) is some(since) {
            expect now.answer == :refused and now.since == since
          } else {
            expect now.answer == if was.has_shared_agreement() { :unasked } else { was.answer }
          }
        }
      }
    }
  }
}

test "a refusal comes back with its first date, however many shared answers came after it" {
  var roster = people([:unasked, :unasked, :unasked])
  roster.record(1, :refused, time.Date.of(2027, 1, 1))
  expect roster.join(0, 1) and roster.join(0, 2)
  for at, answer in [Answer.asked, :refused, :unreachable, :agreed] {
    roster.record(0, answer, time.Date.of(2027, 1, 2 + at))
  }

  expect roster.separate(2)
  expect roster.names.map(name => (name.answer, name.since?.day))
    == [(:refused, 3), (:refused, 1), (:refused, 3)]
}

test "a correction drops the spaces at its ends, and keeps each text that it replaces" {
  var roster = people([:agreed])
  for typed in [" Ann\u{a0}", "Ann", "ANN", "Person 0"] { expect roster.correct(0, typed) }
  expect roster.names[0].text == "Person 0"
  expect roster.names[0].earlier_texts == ["Person 0", "Ann", "ANN"]
  expect roster.find("ann", :person) == 0 and roster.find("Ann", :employer) is none
}

test "a correction to a blank, or to any text of another name's, is refused" {
  var roster = people([:agreed, :refused, :unasked])
  expect roster.correct(1, "Bo") and roster.join(0, 2)
  (typed, objection) = each(
    ("", Objection.blank),
    (" \t\u{a0}\u{feff}", Objection.blank),
    (" BO ", Objection.taken(1)),
    ("person 1", Objection.taken(1)),
    ("Person 2", Objection.taken(2)),
  )

  before = copy roster
  expect roster.objection_to(0, typed) == objection
  expect not roster.correct(0, typed) and roster == before
}

test "a person can be corrected to an employer's text, and stays apart from them" {
  var roster = people([:agreed])
  acme = roster.add("Acme", :employer)
  expect roster.correct(0, "Acme")
  expect roster.find("Acme", :person) == 0 and roster.find("Acme", :employer) == acme
}

test "a forgotten text goes in every case that it had, and another name may then take it" {
  var roster = people([:agreed, :refused])
  for typed in ["Ann", "Bo", "ANN", "Cy"] { expect roster.correct(0, typed) }
  expect not roster.correct(1, "Ann") and roster.forget(0, "Ann")
  expect roster.names[0].texts() == ["Person 0", "Bo", "Cy"] and roster.find("ann", :person) is none
  expect roster.correct(1, "Ann") and roster.find("ann", :person) == 1
}

test "a name's first and current texts can't be forgotten in any case, and nor can another's" {
  var roster = people([:agreed, :refused])
  for typed in ["PERSON 0", "Ann", "ANN"] { expect roster.correct(0, typed) }
  for typed in ["Bo", "Cy"] { expect roster.correct(1, typed) }
  before = copy roster
  expect not roster.forget(0, each("Person 0", "PERSON 0", "Ann", "ANN", "Bo", ""))
  expect roster == before
}
