// Which cell of a pasted row means what.

pub table Column | headings: [Str] {
  file           | ["file", "path", "filename", "file name", "file path"]
  author         | ["author", "contributor", "name", "person", "author name"]
  lines          | ["lines", "loc", "line count", "lines written"]
  employer       | ["employer", "company", "organization", "organisation", "employer name"]
  component      | ["component", "module"]
  email          | ["email", "e mail", "author email"]
  who            | ["who"]
  answer         | ["answer"]
  date           | ["date"]
}

// What each cell holds, from left to right. A column that isn't used is none.
pub data Layout { columns: List<Column?> }

// A kind of table: the columns that it may have, those that it needs, and their order if it has no
// header.
pub data Form { known: List<Column>, required: List<Column>, plain_layout: Layout }

pub const work_form = Form {
  known: [:file, :author, :lines, :employer, :component, :email],
  required: [:file, :author, :lines],
  plain_layout: Layout { columns: [:file, :author, :lines, :employer, :component] },
}

pub const reply_form = Form {
  known: [:who, :answer, :date],
  required: [:who, :answer, :date],
  plain_layout: Layout { columns: [:who, :answer, :date] },
}

fn column_headed(cell: Str, form: Form) -> Column? {
  heading = cell.trim().lower_ascii().replace("_", " ").replace("-", " ")
  form.known.first_where(column => column.headings.any(known => known == heading))
}

// Returns none if the row isn't a header. One known word is too few, since a file may be called
// that.
pub fn Layout.from_header(cells: [Text], form: Form) -> Layout? {
  columns = cells.map(cell => column_headed(cell, form))
  if columns.count(column => column is not none) >= 2 { Layout { columns } } else { none }
}

// Says what's wrong with a header, if anything.
pub fn Layout.fault(self, form: Form) -> Text? {
  for column in form.known {
    count = @columns.count(other => other == column)
    if count > 1 { return "The header has more than one {column.name} column." }
    if count == 0 and form.required.has(column) { return "The header has no {column.name} column." }
  }

  none
}
