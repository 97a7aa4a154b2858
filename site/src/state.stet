// The open project, and all that's worked out from it. Every change goes through `change`.
import locale
import storage
import time
import ./rules/cards { cards_on }
import ./rules/clearance { component_reports, file_reports }
import ./rules/project { Project }

pub var today: time.Date? = locale.local_date(Clock.now())

live slot = storage.slot("project", Project.example(@today))

pub live project = @slot.value
pub live board = @project.board
pub live cards = cards_on(@board)
pub live files = file_reports(@board, @project.rewrite_limit)

pub live components =
  component_reports(@files, @project.rewrite_limit).sorted_by(it => -it.tally.total())

// The page may stay open for days.
task follow_the_date {
  loop {
    await sleep(1m)
    @today = locale.local_date(Clock.now())
  }
}

pub fn change(make_change: pure fn(edit Project)) { @slot.change(make_change) }
