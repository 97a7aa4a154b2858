import ./cards { cards_on }
import ./fixtures { board_from }

fn pairs_in(text: Str, different: [(NameId, NameId)] = []) -> List<Text> {
  board = board_from(text)
  find_lookalikes(board, cards_on(board).values(), different)
    .map(it => "{it.kept}+{it.other} {it.clue.name}")
}

test "the card with more lines is the one to keep" {
  expect pairs_in("a.c,al <A@x.example>,1\na.c,Ann <a@x.example>,9") == ["1+0 address"]
}

test "accents, punctuation and a company's ending are ignored" {
  expect pairs_in("a.c,Ann Lée,9,Acme\na.c,ann.lee@x.example,1,Acme Inc.")
    == ["0+1 spelling", "2+3 spelling"]
}

test "a person doesn't look like an employer" { expect pairs_in("a.c,Acme,9,Acme") == [] }

test "ruling out one pair offers the next" {
  text = "a.c,Al <a@x.example>,3\na.c,Al <b@x.example>,2\na.c,Al <c@x.example>,1"
  expect pairs_in(text, different: [(1, 0), (0, 2)]) == ["1+2 spelling"]
}
