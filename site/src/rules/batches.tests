import ./cards { cards_on }
import ./fixtures { board_from }
import ./ranking { ranking }

const today = time.Date.of(2027, 1, 8)

fn ranked_on(board: Board) -> List<Recipient> {
  cards = cards_on(board)
  ranking(board).map(it => Recipient(cards[it.card], it.lines, board))
}

fn titles(recipients: [Recipient]) -> List<Text> { recipients.map(it => it.card.title) }

test "a card that's left out takes no place in the batch, and is counted wherever it ranks" {
  var board = board_from("a.c,Al,9\na.c,Bo <b@x>,8\na.c,Cy <c@x>,7\na.c,Di <d@x>,6\na.c,Ed,5")
  board.record(1, :asked, today)
  (size, listed) = each((0, ""), (1, "Cy"), (2, "Cy Di"), (50, "Cy Di"))
  batch = next_batch(ranked_on(board), u32(size))
  expect titles(batch.listed).join(" ") == listed and titles(batch.left_out) == ["Al", "Ed"]
}

test "a card has the addresses of all its names, each once" {
  var board = board_from("a.c,Cy,1\na.c,Cy <cy@x>,2\na.c,C <CY@X>,3\na.c,cy@y,4")
  for alias in 1..4 { expect board.join(0, alias) }
  batch = next_batch(ranked_on(board), 50)
  expect batch.listed.map(it => (it.addresses.join(" "), it.lines)) == [("cy@x cy@y", 10)]
}

test "a card with a conflict is left out of either list" {
  var board = board_from("a.c,Al <a@x>,9\na.c,Al <a@y>,8\na.c,Bo <b@x>,7\na.c,Bo <b@y>,6")
  board.record(1, :agreed, today)
  board.record(3, :asked, time.Date.of(2026, 1, 1))
  expect board.join(0, 1) and board.join(2, 3)
  (batch, late) = (next_batch(ranked_on(board), 50), overdue(ranked_on(board), 14, today))
  expect batch.listed == [] and titles(batch.left_out) == ["Al"]
  expect late.listed == [] and titles(late.left_out) == ["Bo"]
}

test "a card is overdue from the day that its wait reaches the limit" {
  var board = board_from("a.c,Al <a@x>,9\na.c,Bo <b@x>,8\na.c,Cy <c@x>,7\na.c,Di <d@x>,6\na.c,Ed,5")
  for id, waited in [13, 14, 400, -1, 13] { board.record(id, :asked, today?.plus_days(-waited)) }
  (days, listed, left_out) = each((14, "Bo Cy", 0), (15, "Cy", 0), (0, "Al Bo Cy", 1))
  late = overdue(ranked_on(board), u32(days), today)
  expect titles(late.listed).join(" ") == listed and late.left_out.size == left_out
}

test "nobody is written to about work that's refused by another" {
  var board = board_from("a.c,Al <a@x>,9,Acme\nb.c,Al <a@x>,4\na.c,Bo <b@x>,8,Acme")
  board.record(2, :refused, today)
  expect next_batch(ranked_on(board), 50).listed.map(it => (it.card.title, it.lines)) == [("Al", 4)]
}
