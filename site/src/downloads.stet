// Tables to open in a spreadsheet.
import browser
import csv

pub fn download_table(name: Str, headings: [Text], rows: [List<Text>]) {
  var writer = csv.Writer.for_people(',')
  writer.write_row(headings)
  for row in rows { writer.write_row(row) }

  // Excel only reads a file as UTF-8 if it begins with this mark.
  Files.download(File(["\u{feff}{writer.take_text()}"], name))
}
