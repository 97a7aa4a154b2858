// The open project, and all that's worked out from it. Every change goes through `change`.
import locale
import storage
import time
import ./rules/cards { cards_on }
import ./rules/project { Project }

pub var today: time.Date? = locale.local_date(Clock.now())

live slot = storage.slot("project", Project.example(@today))

pub live project = @slot.value
pub live board = @project.board
pub live cards = cards_on(@board)

// The page may stay open for days.
task follow_the_date {
  loop {
    await sleep(1m)
    @today = locale.local_date(Clock.now())
  }
}

pub fn change(make_change: pure fn(edit Project)) { @slot.change(make_change) }
