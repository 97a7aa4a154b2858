import ./answer { Answer }
import ./cards { cards_on }
import ./fixtures { Day, Step, after_steps, board_from, january }
import ./reply_table { read_replies }

// Each who, with the names in `new_board` that it means.
const whos: List<(Text, List<NameId>)> = [
  ("ANN@x", [0]), ("ann", [0]), ("Bo", [1]), ("Cy", [2, 3]), ("Cy <cy@x>", [2]), ("cy@y", [3]),
  ("acme", [4]), ("An", []),
]

type Who = Int where 0 <= it < 8
type Said = yes | agreed | no | refused | maybe
data Drawn { who: Who, said: Said, day: Day, flaw: u8 }

fn shown_on(board: Board) -> Set<NameId> { Set.of(cards_on(board).keys()) }

fn review_of(board: Board, text: Str) -> Review {
  review(board.roster, read_replies(text).replies, shown_on(board), january(8))
}

fn pasted(board: Board, text: Str) -> Board {
  with_replies(board, read_replies(text).replies, shown_on(board), january(8))
}

fn reasons(board: Board, text: Str) -> List<Text> {
  review_of(board, text).set_aside.map(row => "{row.reply.line} {row.reason.name}")
}

// The ids are Ann 0, Bo 1, the Cys 2 and 3, and Acme 4.
fn new_board() -> Board {
  board_from("a.c,Ann <ann@x>,5\nb.c,Bo <bo@x>,3,Acme\nc.c,Cy <cy@x>,2\nc.c,Cy <cy@y>,1")
}

fn Drawn.has_date(self) -> Bool { @flaw % 16 != 14 }
fn Drawn.is_too_long(self) -> Bool { @flaw % 16 == 15 }
fn Drawn.is_yes(self) -> Bool { @said is :yes | :agreed and not @is_too_long() }

fn text_of(rows: [Drawn]) -> Text {
  rows
    .map(row => {
      date: Text = if row.has_date() { "{january(row.day)}" } else { "" }
      "{whos[row.who].0},{row.said.name},{date}{if row.is_too_long() { ",x" } else { "" }}"
    })
    .join("\n")
}

// A slow model of `with_replies`, which follows README.md's rules on replies a card at a time. It
// also gives the number of rows that count, and of those that are recorded already.
fn by_hand(board: Board, rows: [Drawn]) -> (Board, Int, Int) {
  var next = copy board, counted = 0, already = 0
  for id, card in cards_on(board) {
    fitting = rows.filter(row => whos[row.who].1.any(name => card.names.has(name)))
    var days = List<Int>(), given = card.answer
    for row in fitting {
      if card.has_conflict or whos[row.who].1.any(name => not card.names.has(name)) { continue }
      if row.said == :maybe or not row.has_date() or row.day > 8 or row.is_too_long() { continue }
      answer = if row.is_yes() { Answer.agreed } else { :refused }
      if answer == card.answer {
        already += 1
        continue
      }

      if row.is_yes() and (card.answer == :refused or fitting.any(it => not it.is_yes())) {
        continue
      }

      if card.answer == :agreed and card.since is some(day) and day.day > row.day { continue }
      given = answer
      days.push(row.day)
    }

    if days.min() is some(day) { next.record(id, given, january(day)) }
    counted += days.size
  }

  (next, counted, already)
}

test "each bad row has its own reason, with the refusals first, and the others still count" {
  text = """
    Bo,yes,2027-01-05,thanks
    Eve,yes,2027-01-05
    Cy,no,2027-01-05
    Bo,,2027-01-05
    Bo,maybe,2027-01-05
    Bo,no
    Bo,yes,1/5/2027
    Bo,yes,2027-01-09
    Bo,yes,2027-01-05
    Ann,yes,2027-01-08
    """
  expect reasons(new_board(), text) == [
    "3 several_cards", "6 no_date", "1 extra_cells", "2 no_card", "4 no_answer", "5 odd_answer",
    "7 odd_date", "8 future_date", "9 contradicted",
  ]

  expect pasted(new_board(), text).roster.standings()
    == [:agreed, :unasked, :unasked, :unasked, :unasked]
}

test "a yes is held back by any row for its card that isn't a yes, but not by a yes with a bad date" {
  (other, counts) = each(
    ("Ann,no,2027-01-09", false),
    ("Ann,,2027-01-05", false),
    ("Ann,Yes, if you credit me,2027-01-05", false),
    ("Ann,yes,soon", true),
    ("Bo,no,2027-01-05", true),
  )

  expect review_of(new_board(), "ann@x,yes,2027-01-06\n{other}").answers.has(0) == counts
}

test "a no reverses a yes of the same day or before, with the earliest date that counts" {
  var board = new_board()
  board.record(0, :agreed, january(5))
  text = "Ann,no,2027-01-07\nAnn,no,2027-01-04\nAnn,yes,2027-01-08\nAnn,no,2027-01-05"
  expect reasons(board, text) == ["2 agreed_later"] and review_of(board, text).already_recorded == 1
  expect pasted(board, text).name(0).answer == :refused
  expect pasted(board, text).name(0).since == january(5)
}

test "a joined card was Agreed on the latest of its names' days" {
  var board = new_board()
  (first, second) = each((2, 6), (6, 2))
  board.record(2, :agreed, january(first))
  board.record(3, :agreed, january(second))
  expect board.join(2, 3)
  expect reasons(board, "cy@x,no,2027-01-05") == ["1 agreed_later"]
}

test "a reply for a joined card is shared, and separating brings back a refusal under it" {
  var board = new_board()
  board.record(3, :refused, january(2))
  expect board.join(2, 3)
  expect reasons(board, "cy@x,yes,2027-01-05") == ["1 conflict"]
  board.record(2, :asked, january(3))
  board = pasted(board, "cy@x,yes,2027-01-05")
  expect board.roster.standings()[2..4] == [:agreed, :agreed] and board.separate(3)
  expect board.roster.standings()[2..4] == [:unasked, :refused]
}

test "a paste does what dragging each card would, in any order, and a second does nothing" (
  steps: List<Step>,
  rows: List<Drawn>,
  turn: u8,
) {
  (board, text) = (after_steps(new_board(), steps), text_of(rows))
  (expected, counted, already) = by_hand(board, rows)
  expect pasted(board, text) == expected
  expect review_of(board, text).already_recorded == already
  expect review_of(board, text).set_aside.size == rows.size - counted - already
  expect pasted(expected, text) == expected and review_of(expected, text).answers.size == 0

  cut = turn % (rows.size + 1)
  expect pasted(board, text_of(rows[cut..].reversed() + rows[..cut])) == expected
}
