import ./cards { cards_on }
import ./fixtures { board_from, rows_from }
import ./loading { with_rows }

const work = """
  a.c,Ann Lée <ann@x.example>,1
  a.c,alee <ann@y.example>,1
  a.c,Cy <cy@x.example>,1
  a.c,Cy <cy@y.example>,1
  a.c,Cyrus <CY@y.example>,1
  a.c,Acme,1
  a.c,root <root@host.(none)>,1
  a.c,@zed,1
  a.c,Bo <bo at x>,1,Acme
  """

// The cards that a row fits, once alee has been joined to Ann. The employer Acme is 9.
fn cards_for(who: Str) -> List<NameId> {
  var board = board_from(work)
  expect board.join(0, 1)
  Set.of(fitting_cards([who], board.roster, Set.of(cards_on(board).keys()))[0]).keys().sorted()
}

test cards_for {
  "ANN@x.example"                    => [0]
  "ann@y.example"                    => [0]
  "ANN LÉE"                          => [0]
  "alee"                             => [0]
  "Ann"                              => []
  "nn@x.example"                     => []
  ""                                 => []
  "Cy"                               => [2, 3]
  "cy@x.example"                     => [2]
  "cy@y.example"                     => [3, 4]
  "Cy <ann@x.example>"               => [0]
  "Cy (ann@x.example)"               => [0]
  "Cyrus <cyrus@z.example>"          => []
  "ann@x.example; ann@y.example"     => [0]
  "Ann <ann@x.example>,cy@x.example" => [0, 2]
  "acme"                             => [5, 9]
  "root@host.(none)"                 => [6]
  "@zed"                             => [7]
  "Bo"                               => [8]
  "Bo <bo at x>"                     => [8]
  "Bo <another>"                     => []
}

test "a name that's no longer on the board isn't fitted" {
  board = with_rows(board_from("a.c,Cy <cy@x>,1"), rows_from("a.c,Cy <cy@y>,1"), :replace)
  found = fitting_cards(["Cy", "cy@x"], board.roster, Set.of(cards_on(board).keys()))
  expect found.map(cards => Set.of(cards).keys()) == [[1], []]
}

test "a corrected name is fitted by each text that it has had, even if another card is too" {
  var board = board_from("a.c,Bo <bo@x>,1\na.c,Bob <bob@y>,1")
  expect board.correct(0, "Bob <bob@x>") and board.correct(0, "Robert <rob@x>")
  whos: List<Text> = ["bo@x", "BOB@x", "rob@x", "Bo", "Robert", "Bob", "bob@y", "Rob"]
  found = fitting_cards(whos, board.roster, Set.of(cards_on(board).keys()))
  expect found.map(cards => Set.of(cards).keys()) == [[0], [0], [0], [0], [0], [0, 1], [1], []]
}
