import ./identity { address_in }

// Cells that a reader could mistake for a separator, a quote or the end of a row.
const awkward_cells: List<Text> = [
  "a.c", "Li, Bo", "Ann \"A\" Lee", "x;y", "Zoë", "two\nlines", "#1",
]

type Cell = Int where 0 <= it < 7
data DrawnRow { path: Cell, author: Cell, lines: u32, employer: Cell? }

fn problems(text: Str) -> List<Text> {
  read_table(text).problems.map(problem => "{problem.line}: {problem.message}")
}

fn author_from(name: Str, email: Str) -> Text {
  found = read_table("file\tauthor\temail\tlines\na.c\t{name}\t{email}\t1")
  (found.rows.first() else panic("the row is good")).author
}

test "a table with no header is file, author, lines, employer and component" {
  expect read_table("./a.c, Ann, 10\n\nb.c, \"Li, Bo\", 0, Acme, core\n") == WorkTable {
    rows: [
      Row { path: "a.c", author: "Ann", lines: 10 },
      Row { path: "b.c", author: "Li, Bo", lines: 0, employer: "Acme", component: "core" },
    ],
  }
}

test "a spreadsheet's columns are found by their headings" {
  text = "LOC\tCompany\tCommits\tName\tE-mail\tFile_path\r\n1,200\tN/A\t7\tAnn \"A\" Lee\tann@x.example\ta.c\r\n\t\t\t\t\t\r\n"
  expect read_table(text) == WorkTable {
    rows: [Row { path: "a.c", author: "Ann \"A\" Lee <ann@x.example>", lines: 1200 }],
    unused_headings: ["Commits"],
  }
}

test "every bad row is reported with its line" {
  text = """
    file,author,lines,employer
    a.c,Ann,ten

    a.c,,5
    ,Ann,5
    a.c,Ann
    a.c,Ann,-5
    a.c,Ann,1,200
    a.c,Ann,5,Acme, Inc
    a.c,Ann,"1,5"
    """
  expect problems(text) == [
    "2: “ten” isn't a number of lines.",
    "4: The author is missing.",
    "5: The file is missing.",
    "6: The number of lines is missing.",
    "7: “-5” isn't a number of lines.",
    "8: The employer is “200”. Is that the end of the line count?",
    "9: There are too many cells. Put quotes around one that has a comma.",
    "10: “1,5” isn't a number of lines.",
  ]
}

test "a header has to have each needed column once" {
  expect problems("file,author\na.c,Ann") == ["1: The header has no lines column."]
  expect problems("file,name,author,lines") == ["1: The header has more than one author column."]
}

test "a file can't be in two components" {
  expect problems("a.c,Ann,1,,core\na.c,Bo,1,,cli")
    == ["2: An earlier row puts this file in “core”."]
}

test "a quote that's never closed is a problem, and doesn't swallow rows" {
  expect problems("a.c,Ann,1\na.c,\"Bo,2\na.c,Cy,3").size == 1
}

test "any text is read without a panic" (text: Text) {
  expect read_table(text).rows.all(row => not row.author.is_empty())
}

test "each row reads back as it was written, whatever the separator and the order of the columns" (
  drawn: List<DrawnRow>,
  turn: u8,
) {
  rows = drawn.map(row => Row {
    path: awkward_cells[row.path],
    author: awkward_cells[row.author],
    lines: row.lines,
    employer: row.employer.map(cell => awkward_cells[cell]),
  })

  var table: List<List<Text>> = [["file", "author", "lines", "employer"]]
  for row in rows {
    table.push([row.path, row.author, "{row.lines}", row.employer else ""])
  }

  for separator in ",;\t".bytes {
    var writer = csv.Writer.for_people(separator)
    for cells in table { writer.write_row(cells[turn % 4..] + cells[..turn % 4]) }
    expect read_table(writer.take_text()) == WorkTable { rows }
  }
}

test "a first row isn't taken for a header because of one word" {
  expect read_table("module,Ann,5").rows == [Row { path: "module", author: "Ann", lines: 5 }]
}

test "two people with one name are told apart by their addresses" {
  text = "file,name,email,lines\na.c,Al,a@x.example,1\na.c,Al,b@x.example,1\na.c,,c@x.example,1"
  expect read_table(text).rows.map(row => row.author)
    == ["Al <a@x.example>", "Al <b@x.example>", "c@x.example"]
}

test "two ditto marks don't swallow the row between them" {
  expect problems("a.c,Ann,5,Acme\nb.c,Ann,7,\"\nb.c,Bo,200,\"")
    == ["2: A quote here runs on into the next row."]
}

test "wherever two stray quotes are, a table is refused or has a row for each line" {
  separator = each(",", "\t")
  (opening, closing) = (each(0..16), each(0..16))
  var cells: List<Text> = ["file", "author", "lines", each("employer", "notes")]
  for _ in 0..3 { cells += ["a.c", "Ann", "5", "Acme"] }
  cells[opening] = "\"{cells[opening]}"
  cells[closing] += "\""
  found = read_table(cells.chunks(4).map(row => row.join(separator)).join("\n"))
  expect found.rows.size == 3 or not found.problems.is_empty()
}

test "a cell that's split at its comma doesn't move a file to another component" {
  expect problems("core/a.c,Bo,300,Acme, Inc.")
    == ["1: The component is “Inc.”. Is that the end of the employer's name?"]
  expect problems("file,author,lines,component\ncore/a.c,Bo,1,200")
    == ["2: The component is “200”. Is that the end of the line count?"]
}

test "a count or a company with a comma is read whole or refused, whichever column is next" {
  (headings, cells) = each(("employer,lines", "Acme,1,200"), ("lines,employer", "1200,Acme, Ltd"))
  next = each("component", "email")
  expect problems("file,author,{headings},{next}\na.c,Bo,{cells}{each("", ",")}").size == 1

  quoted = read_table("file,author,lines,employer,{next}\na.c,Bo,\"1,200\",\"Acme, Ltd\"")
  expect quoted.rows == [Row { path: "a.c", author: "Bo", lines: 1200, employer: "Acme, Ltd" }]
}

test "a cell that only looks like the end of another is accepted" {
  text = each(
    "a.c\tBo\t1\tAcme\tInc",
    "a.c,Bo,1,,Inc",
    "a.c,Bo,1,Acme,inc",
    "file,author,lines,component\na.c,Bo,1000,200",
    "file,author,lines,commits\na.c,Bo,1,200",
  )

  expect problems(text) == []
}

test "a table with tabs is read, though its names have commas or begin with a quote" {
  name = each("Li, Bo", "\"Bo\" Li <bo@x.example>")
  expect read_table("a.c\t{name}\t200\nb.c\tLee, Ann\t300\tAcme") == WorkTable {
    rows: [
      Row { path: "a.c", author: name, lines: 200 },
      Row { path: "b.c", author: "Lee, Ann", lines: 300, employer: "Acme" },
    ],
  }
}

test "rows with tabs read back, with no header, no added quotes and no empty last cell" (
  drawn: List<DrawnRow>,
) {
  cells = awkward_cells.map(cell => cell.replace("two\nlines", "\"Al\" Li, Jr"))
  rows = drawn.map(row => Row {
    path: cells[row.path],
    author: cells[row.author],
    lines: row.lines,
    employer: row.employer.map(cell => cells[cell]),
  })

  lines =
    rows.map(row => Text("{row.path}\t{row.author}\t{row.lines}\t{row.employer else ""}".trim()))
  expect read_table(lines.join("\n")) == WorkTable { rows }
}

test "a header settles the separator, whatever the rows have in them" {
  separator = each(";", "\t", ",")
  cell = if separator == "," { "x;y" } else { "Li, Bo" }
  text = "lines|employer|file|author\n" + "0|{cell}|\"two\nlines\"|{cell}\n".repeat(each(1..6))
  expect problems(text.replace("|", separator)) == []
}

test "however its cells write a name and an address, an author is the same, and has that address" {
  address = each("ann@x.example", "root@host.(none)")
  name = each("Ann Lee", "", address, "Ann Lee <{address}>")
  bare = author_from(name, address)
  expect address_in(bare) == address
  for email in ["<{address}>", " < {address} > ", "<{address}", "Ann Lee <{address}>"] {
    author = author_from(name, email)
    expect address_in(author) == address
    expect author == if name.is_empty() and email.starts_with("Ann") { email } else { bare }
  }
}

test "brackets around what isn't an address make no difference either" {
  inside = each("", "root", "ann at x")
  expect author_from("Ann", "<{inside}>") == author_from("Ann", inside)
}
