// Each reply as its line, who, word and day, with a dash for what isn't one.
fn summary(text: Str) -> List<Text> {
  found = read_replies(text)
  expect found.problem is none
  found.replies.map(reply => {
    (word, day) = (reply.word?.name else "-", reply.day.map(day => "{day}") else "-")
    "{reply.line} {reply.who} {word} {day}{if reply.has_extra_cells { " +" } else { "" }}"
  })
}

fn problem(text: Str) -> Text {
  found = read_replies(text)
  expect found.replies == []
  found.problem.map(it => "{it.line}: {it.message}") else "none"
}

test "a table with no header is who, answer and date, and its bad rows are kept" {
  text = """
    Ann, YES ,2027-01-05

    "Li, Bo",Refused,2027-01-06 09:30,,
    Cy,"Yes, if you credit me",1/5/2027
    Di,agreed
    Ed,No,2027-01-05,thanks
    """
  expect summary(text) == [
    "1 Ann yes 2027-01-05",
    "3 Li, Bo no 2027-01-06",
    "4 Cy - -",
    "5 Di yes -",
    "6 Ed no 2027-01-05 +",
  ]
}

test "only the four words are answers" {
  expect word_in(each("y", "yes.", "yes please", "agree", "not refused", "true", "")) is none
}

test "a time after the date is ignored" {
  clock = each(
    "",
    " 09:30",
    " 9:30:59",
    "T23:30:00.000Z",
    "T00:30:00+14:00",
    " 9:30\u{202f}PM GMT+1",
    ", 9.30",
    " 9am",
  )

  expect day_in("2027-01-05{clock}") == time.Date.of(2027, 1, 5)
}

test "anything else isn't a date" {
  cell = each(
    "",
    "1/5/2027",
    "2027-1-5",
    "2027-02-30",
    "2027-01-051",
    "2027-01-0509:30",
    "2027-01-05 9",
    "2027-01-05 or so",
    "2027-01-05 09:30 if you credit me",
    "2027-01-05 2027-01-09",
    "2027-01-0é",
  )

  expect day_in(cell) is none
}

test "a header puts the columns in any order, and names those that aren't used" {
  separator = each(",", "\t", ";")
  text =
    "\u{feff}Date|comment|ANSWER|who|\r\n2027-01-06|thanks|yes|Ann|\r\n".replace("|", separator)
  expect summary(text) == ["2 Ann yes 2027-01-06"]
  expect read_replies(text).unused_headings == ["comment", "column 5"]
}

test "a header has to have each column once" {
  expect problem("who,answer\nAnn,yes") == "1: The header has no date column."
  expect problem("who,answer,date,who") == "1: The header has more than one who column."
}

test "the separator is found, whichever rows come first" {
  separator = each(",", "\t", ";", "|")
  other = if separator == "," { "a;b;c;d" } else { "Li, Bo, Jr, Esq" }
  (good, bad) = ("Ann{separator}\"no\"{separator}2027-01-05\n", "{other}\n".repeat(25))
  expect summary(good + bad)[0] == "1 Ann no 2027-01-05"
  expect summary(bad + good)[25] == "26 Ann no 2027-01-05"
}

test "a quote that's never closed refuses the rows before it too" {
  expect problem("Ann,yes,2027-01-05\nBo,\"no,2027-01-05\nAnn,no,2027-01-06").starts_with("2: This")
}

test "a comment or an answer may have several lines and commas" {
  text = """
    who,answer,date,comment
    Ann,no,2027-01-05,"No, thanks.
    Regards, Ann, once of Acme"
    Bo,"Yes, if
    you credit me, please",2027-01-05
    """
  expect summary(text) == ["2 Ann no 2027-01-05", "4 Bo - 2027-01-05"]
}

test "wherever two stray quotes are, a table is refused or has a row for each line" {
  (separator, turn, date) = (each(",", "\t"), each(0..4), each("2027-01-05", "1/5/2027"))
  var cells: List<Text> = ["who", "answer", "date", "comment"]
  for _ in 0..3 { cells += ["Ann", "no", date, "ok"] }
  cells = List.filled_by(16, at => cells[at / 4 * 4 + (at + turn) % 4])
  for opening in 4..16 {
    for closing in 4..16 {
      var quoted = copy cells
      quoted[opening] = "\"{quoted[opening]}"
      quoted[closing] += "\""
      found = read_replies(quoted.chunks(4).map(row => row.join(separator)).join("\n"))
      expect found.replies.size == 3 or found.problem is not none
    }
  }
}

test "any text is read without a panic" (text: Text, clock: Text) {
  expect read_replies(text).replies.all(reply => reply.line >= 1)
  expect day_in("2027-01-05 {clock}") is none or day_in("2027-01-05 {clock}")?.day == 5
}
