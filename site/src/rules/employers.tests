import ./cards { cards_on }
import ./fixtures { board_from, rows_from }
import ./loading { with_rows }

const work = """
  a.c,Ann <ann@x>,1,Acme Labs <legal@acme>
  a.c,Ann <ann@x>,1,Zed <a@zed>
  a.c,Ann <ann@x>,1,Zed <b@zed>
  a.c,Ann <ann@x>,1,Orbit <a@orbit>
  a.c,Ann <ann@x>,1,Orbit <b@orbit>
  a.c,Ann <ann@x>,1,Heron <a@heron>
  a.c,Ann <ann@x>,1,Heron
  a.c,Ann <ann@x>,1,Émile <a@emile>
  """

// The Orbits are joined. Two more employers have left the table, and have no cards.
fn meant_by(typed: Str) -> Text? {
  var board = board_from("{work}\nb.c,Bo,1,Émile <b@emile>\nb.c,Bo,1,Gone <a@gone>")
  board = with_rows(board, rows_from(work), :replace)
  orbits = ["a", "b"].map(
    it => board.roster.find("Orbit <{it}@orbit>", :employer) else panic("it's there")
  )
  expect board.join(orbits[0], orbits[1])
  employer_meant(typed, board.roster, Set.of(cards_on(board).keys()))
}

test meant_by {
  "acme labs"   => "Acme Labs <legal@acme>"
  "Acme"        => "Acme"
  "Zed"         => none
  "zed <B@zed>" => "zed <B@zed>"
  "Orbit"       => "Orbit <a@orbit>"
  "Heron"       => "Heron"
  "ÉMILE"       => "Émile <a@emile>"
  "Gone"        => "Gone"
  "Ann"         => "Ann"
}

test "a pasted row still needs an employer's whole text" {
  board = board_from("a.c,Ann,1,Acme Labs <legal@acme>\nb.c,Ann,1,Acme Labs")
  expect cards_on(board).size == 3
}
