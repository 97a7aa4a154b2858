import ./board { Place }
import ./fixtures { Few, SmallRow, Step, board_from, generated_board, rows_from, table_of }
import ./clearance { file_reports }

type Event =
  | paste(List<SmallRow>, Mode)
  | add_to_all(u8, Few)
  | stop(u8, Few)
  | set_by_hand(u8, Few?)
  | join(u8, u8)
  | separate(u8)

fn describe(board: Board) -> List<Text> {
  board.files.flat_map(file => file.contributions.map(work => {
    employers = work.employers.map(id => " @{board.name(id).text}").join("")
    mark = if work.is_rewritten { " rewritten" } else { "" }
    "{file.path} {board.name(work.author).text} {work.lines}{employers}{mark}"
  }))
}

expect component_of("src/storage/wal/log.c") == "storage"
expect component_of(`cli\main.c`) == "cli"
expect component_of(each(`.\cli\main.c`, "../cli/main.c")) == "cli"
expect component_of("src/main.c") == "top level"

test "rows add up by file, author and employer, whatever the name's case" {
  board = board_from("a.c,Ann,10\nb.c,Ann,1\na.c,ANN,5\na.c,Ann,7,Acme")
  expect describe(board) == ["a.c Ann 15", "a.c Ann 7 @Acme", "b.c Ann 1"]
}

test "the largest counts can be added up" {
  expect board_from("a.c,Ann,4294967295\na.c,Ann,1").lines_by_author() == [4_294_967_296]
}

test "adding keeps other people's work, and replacing drops it" {
  board = board_from("a.c,Ann,10\na.c,Bo,20\nb.c,Cy,30")
  rows = rows_from("a.c,Ann,11\nc.c,Di,40")
  expect describe(with_rows(board, rows, :add))
    == ["a.c Bo 20", "a.c Ann 11", "b.c Cy 30", "c.c Di 40"]
  expect describe(with_rows(board, rows, :replace)) == ["a.c Ann 11", "c.c Di 40"]
}

test "pasting the same table again changes nothing" {
  text = "a.c,Ann,10\na.c,Ann,7,Acme\nb.c,Bo,20,,core"
  var board = board_from(text)
  board.record(0, :agreed, none)
  board.set_rewritten(Place { file: 0, row: 1 }, true)
  expect with_rows(board, rows_from(text), each(Mode.add, Mode.replace)) == board
}

test "a rewrite stops counting once the work has changed" {
  var board = board_from("a.c,Ann,10")
  board.set_rewritten(Place { file: 0, row: 0 }, true)
  expect describe(with_rows(board, rows_from("a.c,Ann,12"), :add)) == ["a.c Ann 12"]
}

test "a paste that leaves out an employer or a component doesn't take it away" {
  board = board_from("a.c,Ann,10,Acme,core")
  later = with_rows(board, rows_from("a.c,Ann,12"), each(Mode.add, Mode.replace))
  expect describe(later) == ["a.c Ann 12 @Acme"]
  expect later.files[0].component == "core"
}

test "a paste that names another employer still needs the first" {
  board = board_from("a.c,Ann,100,Acme")
  later = with_rows(board, rows_from("a.c,Ann,100,Zed"), each(Mode.add, Mode.replace))
  expect describe(later) == ["a.c Ann 100 @Zed @Acme"]
}

test "a Rewritten mark doesn't pass to other work of the same size" {
  var board = board_from("a.c,Ann,100")
  board.set_rewritten(Place { file: 0, row: 0 }, true)
  (row, arrives_as) = each(
    ("a.c,Bo,100", "a.c Bo 100"),
    ("a.c,Ann,100,Acme", "a.c Ann 100 @Acme"),
    ("b.c,Ann,100", "b.c Ann 100"),
  )

  later = with_rows(board, rows_from(row), each(Mode.add, Mode.replace))
  expect describe(later).last() == arrives_as
}

test "an employer that staff added outlasts a paste that names it for other work" {
  text = "a.c,Ann,100\na.c,Ann,5,Acme"
  var board = board_from(text)
  board.set_employers(Place { file: 0, row: 0 }, ["Acme"])
  later = with_rows(board, rows_from(text), each(Mode.add, Mode.replace))
  expect describe(later) == ["a.c Ann 100 @Acme", "a.c Ann 5 @Acme"]
}

test "open work doesn't arrive marked by taking on the employer of rewritten work" {
  var board = board_from("a.c,Ann,{each(100, 50)}\na.c,Ann,100,Acme")
  board.set_rewritten(Place { file: 0, row: 1 }, true)
  later = with_rows(board, rows_from("a.c,Ann,100"), each(Mode.add, Mode.replace))
  expect describe(later) == ["a.c Ann 100 @Acme"]
}

test "one mark isn't given to two contributions that have come to look alike" {
  text = "a.c,Ann,100\na.c,Ann,100,Acme"
  var board = board_from(text)
  board.set_employers(Place { file: 0, row: 0 }, ["Acme"])
  board.set_rewritten(Place { file: 0, row: each(0, 1) }, true)
  expect describe(with_rows(board, rows_from(text), :add))
    == ["a.c Ann 100 @Acme", "a.c Ann 100 @Acme"]
}

test "one mark isn't given to both halves of a sum that's too large to add up" {
  row = "a.c,Ann,3000000000\n"
  var board = board_from(row)
  board.set_rewritten(Place { file: 0, row: 0 }, true)
  expect describe(with_rows(board, rows_from(row + row), :add))
    == ["a.c Ann 3000000000", "a.c Ann 3000000000"]
}

test "contributions of the same size keep their own marks, if their employers tell them apart" {
  text = "a.c,Ann,100\na.c,Ann,100,Acme"
  var board = board_from(text)
  board.set_rewritten(Place { file: 0, row: each(0, 1) }, true)
  expect with_rows(board, rows_from(text), :add) == board
}

test "a later table can move a file to another component, and a row with none doesn't move it back" {
  board = board_from("net/a.c,Ann,10\nnet/b.c,Ann,10")
  later = with_rows(board, rows_from("net/a.c,Ann,10,,core\nnet/a.c,Bo,5"), :add)
  expect later.files.map(file => file.component) == ["core", "net"]
}

test "a pasted employer doesn't get the yes of a person who's called the same" {
  var board = board_from("a.c,Acme,10")
  board.record(0, :agreed, none)
  later = with_rows(board, rows_from("b.c,acme,100,Acme"), :add)
  expect file_reports(later, 50).map(file => file.status) == [:cleared, :waiting]
}

test "pasting the same table again takes away no employer that staff added, and clears nothing" (
  drawn: List<SmallRow>,
  steps: List<Step>,
  added: List<(u8, Few)>,
  mode: Mode,
) {
  // With one file and two authors, an author usually has several contributions to it.
  rows = drawn.map(row => SmallRow { ..row, file: 0, author: row.author % 2, lines: row.lines % 3 })
  var board = generated_board(rows, steps)
  places = board.places()
  if places.is_empty() { return }
  for (at, firm) in added {
    place = places[at % places.size]
    named = board.at(place).employers.map(id => board.name(id).text)
    board.set_employers(place, named + ["Firm {firm}"])
  }

  later = with_rows(board, rows_from(table_of(rows)), mode)
  expect later.roster == board.roster and later.places() == places
  for place in places {
    (was, now) = (board.at(place), later.at(place))
    expect now.author == was.author and now.lines == was.lines
    expect was.employers.all(id => now.employers.has(id))
    expect was.is_rewritten or not now.is_rewritten
  }
}

// The claims on `with_rows` are about calls that return, so this checks that it does.
test "any table can be pasted over any other" (
  first: List<SmallRow>,
  steps: List<Step>,
  second: List<SmallRow>,
  mode: Mode,
) {
  later = with_rows(generated_board(first, steps), rows_from(table_of(second)), mode)
  kept = first.filter(was => {
    mode == :add and second.all(row => row.file != was.file or row.author != was.author)
  })

  expect later.lines_by_author().sum() == (kept + second).sum(row => Int(row.lines))
}

test "adding the row of rewritten work doesn't clear its author's other work" {
  var board = board_from("a.c,Ann,900\na.c,Ann,60,Acme")
  board.record(0, :refused, none)
  board.set_rewritten(Place { file: 0, row: 1 }, true)
  later = with_rows(board, rows_from("a.c,Ann,60,Acme"), :add)
  expect file_reports(later, 50)[0].status == :blocked
}

test "a new row for an employer doesn't take them off the work that staff gave them" {
  var board = board_from("a.c,Ann,1000")
  board.add_employer(0, "Acme")
  later = with_rows(board, rows_from("a.c,Ann,1000\na.c,Ann,5,Acme"), each(Mode.add, Mode.replace))
  expect describe(later) == ["a.c Ann 1000 @Acme", "a.c Ann 5 @Acme"]
}

test "work for an employer can shrink, or other work can grow, without all of it needing them" {
  (own, for_acme) = each((100, 40), (120, 50))
  board = board_from("a.c,Ann,100\na.c,Ann,50,Acme")
  later = with_rows(board, rows_from("a.c,Ann,{own}\na.c,Ann,{for_acme},Acme"), :replace)
  expect describe(later) == ["a.c Ann {own}", "a.c Ann {for_acme} @Acme"]
}

test "work that's pasted again under a joined alias still needs its employer" {
  var board = board_from("a.c,ann@old,1000,Acme\nb.c,Ann,5")
  expect board.join(1, 0)
  later = with_rows(board, rows_from("a.c,Ann,1000\na.c,Bo,7\nb.c,Ann,5"), :replace)
  expect describe(later) == ["a.c Ann 1000 @Acme", "a.c Bo 7", "b.c Ann 5"]
}

test "an alias whose work stays doesn't pass its employer on" {
  var board = board_from("a.c,ann@old,1000,Acme\na.c,Ann,5")
  expect board.join(1, 0)
  (text, mode) = each(("a.c,Ann,9", Mode.add), ("a.c,ann@old,1000,Acme\na.c,Ann,9", Mode.replace))
  expect describe(with_rows(board, rows_from(text), mode))
    == ["a.c ann@old 1000 @Acme", "a.c Ann 9"]
}

test "whatever happens later, a name's work needs each employer that was added to all of it" (
  events: List<Event>,
) {
  var board = board_from("part0/0.c,Person 0,9\npart1/1.c,Person 1,9")

  // What staff have said, which is kept here so as not to rely on the board's own record.
  var added = Set<(NameId, Text)>(), edited = Set<(Text, NameId)>()
  for event in events {
    (names, places) = (copy board.roster.names, board.places())
    match event {
      :paste(rows, mode) => board = with_rows(board, rows_from(table_of(rows)), mode)
      :add_to_all(id, firm) => {
        chosen = names[id % names.size]
        if chosen.kind == :employer { continue }
        board.add_employer(chosen.card, "Firm {firm}")
        for each_id, name in names {
          if name.card == chosen.card { added.add((each_id, "Firm {firm}")) }
        }
      }
      :stop(id, firm) => {
        board.stop_employer(
          id % names.size,
          board.roster.find("Firm {firm}", :employer) else continue,
        )
        _ = added.swap_remove((id % names.size, "Firm {firm}"))
      }
      :set_by_hand(at, firm) => {
        if places.is_empty() { continue }
        place = places[at % places.size]
        board.set_employers(place, if firm is some(number) { ["Firm {number}"] } else { [] })
        edited.add((board.files[place.file].path, board.at(place).author))
      }
      :join(kept, other) => _ = board.join(kept % names.size, other % names.size)
      :separate(id) => _ = board.separate(id % names.size)
    }

    for file in board.files {
      for work in file.contributions {
        if edited.has((file.path, work.author)) { continue }
        needed = work.employers.map(id => board.name(id).text)
        for (author, employer) in added { expect author != work.author or needed.has(employer) }
      }
    }
  }
}

test "an employer from a table, or set on one contribution, isn't needed for later work" {
  var board = board_from("a.c,Ann,10,Acme\nb.c,Ann,20")
  board.set_employers(Place { file: 1, row: 0 }, ["Zed"])
  expect describe(with_rows(board, rows_from("c.c,Ann,30"), each(Mode.add, Mode.replace))).last()
    == "c.c Ann 30"
}

test "a standing employer who was taken off a file stays off, for that name and that file alone" {
  var board = board_from("a.c,Ann,10\nb.c,ann@old,20")
  expect board.join(0, 1)
  for employer in ["Acme", "Zed"] { board.add_employer(0, employer) }
  board.set_employers(Place { file: 0, row: 0 }, ["Zed"])
  rows = rows_from("a.c,Ann,12\na.c,ann@old,5\nb.c,Ann,7\nb.c,Bo,1")
  expect describe(with_rows(board, rows, :add)) == [
    "a.c Ann 12 @Zed",
    "a.c ann@old 5 @Zed @Acme",
    "b.c ann@old 20 @Acme @Zed",
    "b.c Ann 7 @Acme @Zed",
    "b.c Bo 1",
  ]
}

test "a standing employer comes back to a file where some of the name's work still needs them" {
  // The second row names the employer, or a name that's joined to them.
  text = "a.c,Ann,10\na.c,Ann,20,{each("Acme", "Acme Inc")}\nb.c,Bo,1,Acme\nb.c,Bo,1,Acme Inc"
  var board = board_from(text)
  expect board.join(2, 3)
  board.add_employer(0, "Acme")
  board.set_employers(Place { file: 0, row: 0 }, [])
  board.set_employers(Place { file: 0, row: 1 }, [board.name(2).text])
  expect describe(with_rows(board, rows_from(text), :add))[0] == "a.c Ann 10 @Acme"
}

test "work that needs standing employers keeps its mark when it's pasted again" {
  var board = board_from("a.c,Ann,10")
  for employer in ["Acme", "Zed"] { board.add_employer(0, employer) }
  rows = rows_from("a.c,Ann,10\nb.c,Ann,20,{each("", "Zed", "Initech")}")
  board = with_rows(board, rows, :add)
  for place in board.places() { board.set_rewritten(place, true) }
  expect with_rows(board, rows, each(Mode.add, Mode.replace)) == board
}

test "rows under any of a name's texts are that name's, and add up" {
  var board = board_from("a.c,Bo,10,Acme")
  expect board.correct(0, "Bob") and board.correct(0, "Robert") and board.correct(1, "Zed")
  rows = rows_from("a.c,ROBERT,1,acme\na.c,bob,2,Zed\na.c,Bo,4,Acme")
  later = with_rows(board, rows, each(Mode.add, Mode.replace))
  expect later.roster == board.roster and describe(later) == ["a.c Robert 7 @Zed"]
}

test "a correction outlasts a table that has no work by that name" {
  var board = board_from("a.c,Ann,10")
  expect board.correct(0, "Ann Lee")
  board = with_rows(board, rows_from("a.c,Bo,5"), :replace)
  expect describe(with_rows(board, rows_from("b.c,Ann,7"), :add)) == ["a.c Bo 5", "b.c Ann Lee 7"]
}

test "an employer who's typed in by an earlier text is the corrected one" {
  var board = board_from("a.c,Ann,10,Acme\nb.c,Bo,5\nc.c,Cy,1")
  expect board.correct(3, "Zed")
  board.add_employer(1, "acme")
  board.set_employers(Place { file: 2, row: 0 }, ["Acme", "Zed"])
  expect describe(board) == ["a.c Ann 10 @Zed", "b.c Bo 5 @Zed", "c.c Cy 1 @Zed"]
}

test "whatever is corrected and forgotten, pasting the first table again changes nothing" (
  rows: List<SmallRow>,
  steps: List<Step>,
  edits: List<(u8, Few, Few, Bool)>,
  mode: Mode,
) {
  var board = generated_board(rows, steps)
  if rows.is_empty() { return }
  files = copy board.files
  for (drawn, word, number, is_forgetting) in edits {
    id = drawn % board.roster.names.size
    if is_forgetting {
      texts = board.name(id).texts()
      _ = board.forget(id, texts[number % texts.size])
    } else {
      // Many of these are texts that another name has, or had.
      _ = board.correct(id, "{["Person", "PERSON", "Firm", "Other"][word]} {number}")
    }
  }

  later = with_rows(board, rows_from(table_of(rows)), mode)
  expect later.roster == board.roster and later.files == files
}

test "work that came in under a forgotten text stays, and a later row under it is a new name's" {
  var board = board_from("a.c,Bo,10")
  expect board.correct(0, "Ann") and board.correct(0, "Bo")
  rows = rows_from("b.c,Ann,7")
  board = with_rows(board, rows, :add)
  expect board.forget(0, "Ann") and describe(board) == ["a.c Bo 10", "b.c Bo 7"]
  expect describe(with_rows(board, rows, :add)) == ["a.c Bo 10", "b.c Bo 7", "b.c Ann 7"]
}
