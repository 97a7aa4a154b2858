// Reads the table of who wrote what, which staff paste from a spreadsheet or a CSV file.
import csv
import ./headings as columns { Layout, work_form }
import ./identity { inside_brackets }
import ./splitting { Problem, cell_in, has_extra_cells, header_separator, split_rows }

pub data Row {
  path: Text,
  author: Text,
  lines: u32,
  employer: Text? = none,
  component: Text? = none,
}

// A table with any problem mustn't be used, since leaving out a row could clear its file.
pub data WorkTable {
  rows: List<Row> = [],
  problems: List<Problem> = [],
  unused_headings: List<Text> = [],
}

data BadRow { message: Text }

// What people put in a spreadsheet's cell to say that there's nothing.
const placeholders: List<Text> = ["", "-", "–", "—", "none", "n/a"]

// These are matched with their capitals, since a component may well be called "inc".
const company_endings: List<Text> = [
  "Inc", "INC", "Ltd", "LTD", "LLC", "LLP", "GmbH", "Corp", "Co", "S.A",
]

pub fn read_table(text: Str) -> WorkTable {
  guessed = read_with(text, header_separator(text, work_form) else csv.guess_separator(text))
  if guessed.problems.is_empty() { return guessed }

  // Commas in names can mislead the guess, if the first row has fewer cells than later ones.
  with_tabs = read_with(text, '\t')
  if with_tabs.problems.is_empty() { with_tabs } else { guessed }
}

fn read_with(text: Str, separator: csv.Separator) -> WorkTable {
  // If a cell that has run on has few separators, its row has too many cells.
  split = split_rows(text, separator, work_form, (cell, _, _) => {
    cell.bytes.count(byte => byte == separator) >= 2
  })

  var found = WorkTable { unused_headings: split.unused_headings }, components = Map<Text, Text>()
  for cells in split.rows {
    {
      row = read_row(cells.texts, split.layout)
      if separator == ',' { check_commas(cells.texts, split.layout) }
      note_component(row, edit components)
      found.rows.push(row)
    } catch bad {
      found.problems.push(Problem { line: cells.line, message: bad.message })
    }
  }

  if split.problem is some(problem) { found.problems.push(problem) }
  found
}

fn note_component(row: Row, edit components: Map<Text, Text>) {
  component = row.component else return
  first = components.get_or_insert(row.path, component)
  if first != component {
    fail BadRow { message: "An earlier row puts this file in “{first}”." }
  }
}

fn read_row(cells: [Text], layout: Layout) -> Row {
  if has_extra_cells(cells, layout) {
    fail BadRow { message: "There are too many cells. Put quotes around one that has a comma." }
  }

  path = cell_in(cells, layout, :file)
  if path.is_empty() { fail BadRow { message: "The file is missing." } }
  author = with_address(cell_in(cells, layout, :author), cell_in(cells, layout, :email))
  if author.is_empty() { fail BadRow { message: "The author is missing." } }
  Row {
    path: path.strip_prefix("./") else path,
    author,
    lines: read_lines(cell_in(cells, layout, :lines)),
    employer: read_employer(cell_in(cells, layout, :employer)),
    component: unless_placeholder(cell_in(cells, layout, :component)),
  }
}

// A row may leave off its last cells, so counting them doesn't find every comma that lacks quotes.
fn check_commas(cells: [Text], layout: Layout) {
  for at in 1..min(cells.size, layout.columns.size) {
    column = layout.columns[at] else continue
    (start, end) = (cells[at - 1].trim(), cells[at].trim())
    whole = match layout.columns[at - 1] else continue {
      :lines if start.size <= 3 and end.size == 3 and end.parse_digits(10) is not none =>
        "line count"
      :employer if not start.is_empty() and company_endings.has(end.strip_suffix(".") else end) =>
        "employer's name"
      else => continue
    }

    fail BadRow { message: "The {column.name} is “{end}”. Is that the end of the {whole}?" }
  }
}

fn unless_placeholder(cell: Str) -> Text? {
  if placeholders.has(cell.lower_ascii()) { none } else { cell }
}

// Two people can share a name, so an address is part of it, as it is in git. The email
// cell may have brackets of its own, and even a name before them.
fn with_address(name: Str, email: Str) -> Text {
  address = inside_brackets(email)
  if name.is_empty() {
    return if email.starts_with("<") { address } else { email }
  }

  if address.is_empty() or name.contains(address) { name } else { "{name} <{address}>" }
}

// Spreadsheets copy a count as they show it, so commas may set off its thousands.
fn read_lines(cell: Str) -> u32 {
  if cell.is_empty() { fail BadRow { message: "The number of lines is missing." } }
  groups = cell.split(',').list()
  if groups[1..].all(group => group.size == 3) and cell.replace(",", "").to_int() is some(number) {
    if u32.of(number) is some(lines) { return lines }
  }

  fail BadRow { message: "“{cell}” isn't a number of lines." }
}

// An employer that's a number is the end of a count such as 1,200 that was split at its comma.
fn read_employer(cell: Str) -> Text? {
  if cell.to_int() is not none {
    fail BadRow { message: "The employer is “{cell}”. Is that the end of the line count?" }
  }

  unless_placeholder(cell)
}
