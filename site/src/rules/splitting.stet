// Splits pasted text into rows of cells, and finds its header. Every kind of table is read this
// way.
import csv
import unicode
import ./headings { Column, Form, Layout }

pub data Problem { line: Size, message: Text }
pub data Cells { line: Size, texts: List<Text> }

// If there's a problem, the rows are those before it. Blank rows and the header are left out.
pub data Split {
  layout: Layout,
  rows: List<Cells> = [],
  unused_headings: List<Text> = [],
  problem: Problem? = none,
}

// Returns none if the first row isn't a header.
pub fn header_separator(text: Str, form: Form) -> csv.Separator? {
  (first_line, _) = text.trim().cut('\n')
  separator = csv.guess_separator(first_line)
  cells = first_line.split(separator).list().map(cell => cell.replace("\"", ""))
  if Layout.from_header(cells, form) is none { none } else { separator }
}

// Two stray quotes, such as ditto marks, make one cell of all that's between them. `runs_on` says
// whether that has happened to a row, given one of its cells that has a line break.
pub fn split_rows(
  text: Str,
  separator: csv.Separator,
  form: Form,
  runs_on: fn(Str, [Text], Layout) -> Bool,
) -> Split {
  leniency = csv.Leniency { quotes: :allow_stray, trim_around_quotes: separator != '\t' }
  repaired = csv.repair(text, separator, leniency)
  var reader = csv.reader(repaired, separator)
  var found = Split { layout: form.plain_layout }, is_first = true
  while found.problem is none {
    has_row = reader.next() catch error {
      message = "This can't be read: {error.kind.message()}."
      found.problem = Problem { line: error.line, message }
      break
    }

    if not has_row { break }
    (line, cells) = (reader.line, reader.row)
    if cells.all(cell => cell.is_blank()) { continue }
    headed = if replace(edit is_first, false) { Layout.from_header(cells, form) } else { none }
    broken = cells.filter(cell => cell.has('\n') or cell.has('\r'))
    if broken.any(cell => headed is not none or runs_on(cell, cells, found.layout)) {
      found.problem = Problem { line, message: "A quote here runs on into the next row." }
    } else if headed is some(header) {
      found.problem = header.fault(form).map(message => Problem { line, message })
      if found.problem is none { found.unused_headings = unused_headings(cells, header) }
      found.layout = header
    } else {
      found.rows.push(Cells { line, texts: cells })
    }
  }

  found
}

fn unused_headings(cells: [Text], header: Layout) -> List<Text> {
  var unused = List<Text>()
  for at, cell in cells {
    if header.columns[at] is none {
      unused.push(if cell.is_blank() { "column {at + 1}" } else { cell.trim() })
    }
  }

  unused
}

// A cell that the row or the table doesn't have is empty.
pub fn cell_in(cells: [Text], layout: Layout, column: Column) -> Text {
  at = layout.columns.find(column) else return ""
  unicode.trim(cells.get(at) else return "")
}

pub fn has_extra_cells(cells: [Text], layout: Layout) -> Bool {
  cells[min(layout.columns.size, cells.size)..].any(extra => not extra.is_blank())
}
