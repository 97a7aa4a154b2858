import ./fixtures { SmallRow, Step, board_from, generated_board, rows_from }

test "a project reads back as it was saved" (rows: List<SmallRow>, steps: List<Step>) {
  project = Project { board: generated_board(rows, steps) }
  expect read_project(json.encode(project)) == project
}

test "a table keeps the project's title and limits, unless it starts a new board" {
  project = Project { title: "Heron", board: board_from("a.c,Ann,5"), rewrite_limit: 7 }
  rows = rows_from("b.c,Bo,3")
  expect project.with_table(rows, :add)
    == Project { ..project, board: board_from("a.c,Ann,5\nb.c,Bo,3") }
  replaced = project.with_table(rows, :replace)
  expect replaced == Project { ..project, board: replaced.board }
  expect replaced.board.lines_by_author() == [0, 3]
  expect project.with_table(rows, :fresh) == Project { board: board_from("b.c,Bo,3") }
}

test "standing employers read back, unless one is missing or is a person" {
  var board = board_from("a.c,Ann,5")
  board.add_employer(0, "Acme")
  text = json.encode(Project { board })
  expect read_project(text)?.board == board
  damaged = text.replace(`"standing_employers":[1]`, `"standing_employers":[` + each("0]", "2]"))
  expect read_project(damaged) is none
}

test "a project that's been damaged isn't read" {
  text = json.encode(Project { board: board_from("a.c,Ann,5,Acme\nb.c,Ann,1") })
  (whole, damaged) = each(
    (`"author":0`, `"author":7`),
    (`"card":1`, `"card":0`),
    (`"card":1`, `"card":7`),
    (`"unasked"`, `"maybe"`),
    (`"b.c"`, `"a.c"`),
    (`"different_people":[]`, `"different_people":[[0,7]]`),
  )

  expect read_project(text.replace(whole, damaged)) is none
}

test "a board from before batches opens with a batch of 50, and a wait of 14 days" {
  text = [
    `{"title":"Old","board":{"roster":{"names":[]},"files":[]},`,
    `"is_example":false,"card_order":[],"different_people":[],"rewrite_limit":7}`,
  ].join("")

  project = read_project(text) else panic("it should open")
  expect (project.rewrite_limit, project.batch_size, project.overdue_days) == (7, 50, 14)
}

test "a corrected name reads back with its earlier texts" {
  var board = board_from("a.c,Ann,5,Acme")
  expect board.correct(0, "Ann Lee") and board.correct(0, "Ann Lée") and board.correct(1, "Zed")
  expect read_project(json.encode(Project { board }))?.board == board
}

test "a board from before corrections opens with no earlier texts" {
  text = [
    `{"title":"Our license change","board":{"roster":{"names":[`,
    `{"text":"Ann","kind":"person","card":0,"answer":"unasked","is_shared":false,"note":"",`,
    `"standing_employers":[]}]},"files":[{"path":"a.c","component":"top level","contributions":[`,
    `{"author":0,"lines":5,"employers":[],"is_rewritten":false}]}]},"is_example":false,`,
    `"card_order":[],"different_people":[],"rewrite_limit":50,"batch_size":50,"overdue_days":14}`,
  ].join("")

  expect read_project(text) == Project { board: board_from("a.c,Ann,5") }
}

test "a board from before standing employers and overwritten refusals opens with none of either" {
  // Acme was added to all of Ann's work, and Bo's refusal was overwritten by a shared yes.
  text = [
    `{"title":"Our license change","board":{"roster":{"names":[`,
    `{"text":"Ann","kind":"person","card":0,"answer":"agreed","is_shared":false,"note":""},`,
    `{"text":"Bo","kind":"person","card":0,"answer":"agreed","is_shared":true,"note":""},`,
    `{"text":"Acme","kind":"employer","card":2,"answer":"unasked","is_shared":false,"note":""}]},`,
    `"files":[{"path":"a.c","component":"top level","contributions":[`,
    `{"author":0,"lines":5,"employers":[2],"is_rewritten":false}]}]},`,
    `"is_example":false,"card_order":[],"different_people":[],"rewrite_limit":50}`,
  ].join("")

  board = read_project(text)?.board else panic("it should open")
  expect board.roster.standings() == [:agreed, :agreed, :unasked]
  expect board.files[0].contributions[0].employers == [2]
  for name in board.roster.names {
    expect name.standing_employers == [] and name.overwritten_refusal is none
  }
}
