// Reads the table of replies that staff paste. A bad row is kept, since it's set aside by itself.
import csv
import time
import unicode
import ./answer { Answer }
import ./headings { Layout, reply_form }
import ./splitting { Cells, Problem, cell_in, has_extra_cells, header_separator, split_rows }

pub table Word | answer: Answer {
  yes          | :agreed
  no           | :refused
}

// `word` and `day` are none if their cells are missing or say anything else.
pub data Reply {
  line: Size,
  who: Text,
  answer_cell: Text,
  date_cell: Text,
  word: Word?,
  day: time.Date?,
  has_extra_cells: Bool,
}

// If there's a problem, the text can't be split into rows, and there are no replies.
pub data ReplyTable {
  replies: List<Reply> = [],
  unused_headings: List<Text> = [],
  problem: Problem? = none,
}

const separators: List<csv.Separator> = [',', '\t', ';', '|']

pub fn read_replies(text: Str) -> ReplyTable {
  separator = header_separator(text, reply_form) else separator_around_answers(text)
  split = split_rows(text, separator, reply_form, (cell, cells, layout) => {
    cells.size > layout.columns.size or holds_a_row(cell, separator)
  })

  if split.problem is not none { return ReplyTable { problem: split.problem } }
  replies = split.rows.map(cells => read_reply(cells, split.layout))
  ReplyTable { replies, unused_headings: split.unused_headings }
}

// A guess from the first rows would depend on their order, and some of them may be bad.
fn separator_around_answers(text: Str) -> csv.Separator {
  counts = separators.map(separator => {
    text.split(separator).list().count(cell => word_in(cell.replace("\"", "")) is not none)
  })

  most = counts.max() else 0
  if most > 0 and counts.find(most) is some(at) {
    separators[at]
  } else {
    csv.guess_separator(text)
  }
}

// A comment on a form may well have several lines, and commas. A row that's been swallowed brings
// its answer or its date too.
fn holds_a_row(cell: Str, separator: u8) -> Bool {
  if cell.bytes.count(byte => byte == separator) < 2 { return false }
  text = cell.replace("\r", "\n").replace("{Char(separator)}", "\n")
  text.lines()[1..].any(piece => word_in(piece) is not none or day_in(piece) is not none)
}

fn read_reply(cells: Cells, layout: Layout) -> Reply {
  answer_cell = cell_in(cells.texts, layout, :answer)
  date_cell = cell_in(cells.texts, layout, :date)
  Reply {
    line: cells.line,
    who: cell_in(cells.texts, layout, :who),
    word: word_in(answer_cell),
    day: day_in(date_cell),
    answer_cell,
    date_cell,
    has_extra_cells: has_extra_cells(cells.texts, layout),
  }
}

fn word_in(cell: Str) -> Word? {
  match unicode.trim(cell).lower_ascii() {
    "yes" | "agreed" => :yes
    "no" | "refused" => :no
    else => none
  }
}

fn day_in(cell: Str) -> time.Date? {
  text = unicode.trim(cell)
  date = text.first_bytes(10)
  rest = try text.strip_prefix(date)
  clock = rest.strip_prefix("T") else unicode.trim(rest.strip_prefix(",") else rest)
  if rest.is_empty() or (clock != rest and is_time(clock)) { time.Date.parse(date) } else { none }
}

const digits = ascii_set("0123456789")

// An hour, then its minutes or am or pm, and no other words but a zone in capitals.
fn is_time(text: Str) -> Bool {
  hour_size = text.bytes.skip(0, digits)
  after_hour = text.bytes[hour_size..]
  has_minutes = after_hour.first() is some(':' | '.') and after_hour.skip(1, digits) == 3
  letters = after_hour.map(byte => if byte is 'a'..='z' | 'A'..='Z' { byte } else { ' ' })
  words = letters.words().list()
  is_half_day = words.first() is some(word) and is_am_or_pm(word)
  1 <= hour_size <= 2
    and (has_minutes or is_half_day)
    and words.all(word => is_am_or_pm(word) or (word.size <= 5 and word.upper_ascii() == word))
}

fn is_am_or_pm(word: [u8]) -> Bool {
  word.equals_no_case_ascii("am") or word.equals_no_case_ascii("pm")
}
