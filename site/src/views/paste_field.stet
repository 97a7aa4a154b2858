// What the dialogs for a table and for replies share: a field to paste into, and filling it from a
// file that's dropped or chosen.
import uploads
import extra/code_view
import widgets/toasts
import ../rules/splitting { Problem }

// Each dialog has one for its field and its button, so that only the latest file counts.
pub helper file_reader(on.read: Text) {
  pub action read(file: File) {
    restart if running

    if await Files.read_text(file) is some(text) {
      await on.read(text)
    } else {
      toasts.show("That file isn't UTF-8 text. Save it as CSV first.", kind: :error)
    }
  }
}

// The line of each of `problems` is marked.
pub view PasteField(
  edit text: Text,
  label: Str,
  sample: Str,
  problems: [Problem],
  reader: file_reader,
  ...div,
) {
  // A DropZone takes pasted files too, and a spreadsheet copies a picture along with its cells.
  <div on.drop={if event.files.first() is some(file) { reader.read(file) }} ...>
    <code_view.CodeField
      aria-label={label}
      placeholder={sample}
      autofocus
      marks={marks_on(problems, @text)}
      value={edit @text}
    />
  </div>
}

pub view ChooseFile(reader: file_reader, ...button) {
  <uploads.FileButton
    accept=".csv,.tsv,.txt"
    multiple={false}
    on.files={for file in value { reader.read(file) }}
    ...
  >
    "Choose a file"
  </uploads.FileButton>
}

fn marks_on(problems: [Problem], pasted: Str) -> List<code_view.Mark> {
  if problems.is_empty() { return [] }
  lines = pasted.lines()
  problems.filter_map(problem => {
    code_view.Mark { line: problem.line, start: 0, end: (try lines.get(problem.line - 1)).size }
  })
}
