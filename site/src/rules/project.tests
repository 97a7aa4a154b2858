import ./fixtures { SmallRow, Step, board_from, generated_board }

test "a project reads back as it was saved" (rows: List<SmallRow>, steps: List<Step>) {
  project = Project { board: generated_board(rows, steps) }
  expect read_project(json.encode(project)) == project
}

test "standing employers read back, unless one is missing or is a person" {
  var board = board_from("a.c,Ann,5")
  board.add_employer(0, "Acme")
  text = json.encode(Project { board })
  expect read_project(text)?.board == board
  damaged = text.replace(`"standing_employers":[1]`, `"standing_employers":[` + each("0]", "2]"))
  expect read_project(damaged) is none
}

test "a project that's been damaged isn't read" {
  text = json.encode(Project { board: board_from("a.c,Ann,5,Acme\nb.c,Ann,1") })
  (whole, damaged) = each(
    (`"author":0`, `"author":7`),
    (`"card":1`, `"card":0`),
    (`"card":1`, `"card":7`),
    (`"unasked"`, `"maybe"`),
    (`"b.c"`, `"a.c"`),
    (`"different_people":[]`, `"different_people":[[0,7]]`),
  )

  expect read_project(text.replace(whole, damaged)) is none
}
