// Ann wrote under two names, and Bo for a company that's spelled two ways.
fn small_board() -> Board {
  var names = Roster()
  for person in ["Ann", "ann@old", "Bo"] { _ = names.add(person, :person) }
  for employer in ["Acme", "Acme Inc"] { _ = names.add(employer, :employer) }
  contributions: List<Contribution> = [
    Contribution { author: 0, lines: 100 },
    Contribution { author: 1, lines: 20 },
    Contribution { author: 2, lines: 3, employers: [3, 4] },
  ]

  Board(names, [SourceFile { path: "a.c", component: "core", contributions }])
}

test "a joined card has the lines of both, and separating gives them back" {
  var board = small_board()
  expect board.join(0, 1)
  expect board.lines_by_author() == [120, 0, 3, 0, 0]
  expect board.separate(1)
  expect board == small_board()
}

test "an employer that's named twice is needed once after a join" {
  var board = small_board()
  place = Place { file: 0, row: 2 }
  expect board.cards_needed(board.at(place)) == [2, 3, 4]
  expect board.join(3, 4)
  expect board.cards_needed(board.at(place)) == [2, 3]
}

test "an employer is added once to the work of each name on a card" {
  var board = small_board()
  expect board.join(0, 1)
  for spelling in ["acme", "ACME"] { board.add_employer(0, spelling) }
  expect board.contributions().map(work => work.employers) == [[3], [3], [3, 4]]
}

test "an employer who's called the same as a person doesn't get that person's yes" {
  var board = small_board()
  board.record(0, :agreed, none)
  place = Place { file: 0, row: 2 }
  board.set_employers(place, ["Ann", "Acme Inc", "ann"])
  expect board.at(place).employers == [5, 4]
  expect board.name(5) == Name { text: "Ann", kind: :employer, card: 5, answer: :unasked }
}
