type Person = Int where 0 <= it <= 3
type Event = record(Person, Answer) | join(Person, Person) | separate(Person)

test "joining flags every pair of answers that differ, and no others" {
  (first, second) = (Answer.all[each(0..5)], Answer.all[each(0..5)])
  var roster = people([first, second])
  expect roster.join(0, 1)
  expect roster.conflicts().has(0) == (first != second)
}

test "joining by an alias brings its whole card" {
  var roster = people([:asked, :asked, :asked, :asked])
  expect roster.join(0, 1) and roster.join(2, 3) and roster.join(1, 3)
  expect roster.names.map(name => name.card) == [0, 0, 0, 0]
  expect not roster.join(3, 0)
}

test "a person can't be joined to an employer" {
  var roster = people([:agreed])
  acme = roster.add("Acme", :employer)
  expect not roster.join(0, acme)
}

test "separated names keep the answers that were their own" {
  var roster = people([:agreed, :refused])
  expect roster.join(0, 1) and roster.separate(1)
  expect roster.standings() == [:agreed, :refused]
}

test "a wrong join doesn't leave a stranger with someone else's yes" {
  var roster = people([:unasked, :agreed])
  expect roster.join(0, 1)
  roster.record(0, :agreed, none)
  expect roster.separate(1)
  expect roster.standings() == [:unasked, :agreed]
}

test "after a separation, each refusal stands that its name hasn't withdrawn alone" (
  events: List<Event>,
) {
  var roster = people([:agreed, :refused, :unasked, :refused])

  // The date of each such refusal, which is kept here so as not to rely on the roster's own record.
  var refusals = Map.of([1, 3], id => (NameId(id), roster.names[id].since))
  for days, event in events {
    before = copy roster.names
    match event {
      :record(chosen, answer) => {
        (card, today) = (before[chosen].card, time.Date.of(2027, 1, 1)?.plus_days(days))
        roster.record(card, answer, today)
        for id, was in before {
          if was.card != card { continue }
          if answer == :refused {
            _ = refusals.get_or_insert(id, today)
          } else if before.count(name => name.card == card) == 1 {
            _ = refusals.swap_remove(id)
          }
        }
      }
      :join(kept, other) => _ = roster.join(kept, other)
      :separate(alias) => if roster.separate(alias) {
        for id, was in before {
          now = roster.names[id]
          if was.card != before[alias].card {
            expect now == was
          } else if refusals.get(id) is some(since) {
            expect now.answer == :refused and now.since == since
          } else {
            expect now.answer == if was.has_shared_agreement() { :unasked } else { was.answer }
          }
        }
      }
    }
  }
}

test "a refusal comes back with its first date, however many shared answers came after it" {
  var roster = people([:unasked, :unasked, :unasked])
  roster.record(1, :refused, time.Date.of(2027, 1, 1))
  expect roster.join(0, 1) and roster.join(0, 2)
  for at, answer in [Answer.asked, :refused, :unreachable, :agreed] {
    roster.record(0, answer, time.Date.of(2027, 1, 2 + at))
  }

  expect roster.separate(2)
  expect roster.names.map(name => (name.answer, name.since?.day))
    == [(:refused, 3), (:refused, 1), (:refused, 3)]
}
