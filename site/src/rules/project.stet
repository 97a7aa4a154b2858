// All that the page saves.
import json { Json }
import time
import ./board { Board }
import ./example { example_board }
import ./loading { with_rows }
import ./roster { NameId }
import ./work_table { Row }

// Where a pasted table goes.
pub table Destination | label: Str {
  add                 | "Add these rows, or update them"
  replace             | "Replace the table, but keep the answers"
  fresh               | "Start a new board, with no answers"
}

pub data Project {
  title: Text = "Our license change",
  board: Board,
  is_example: Bool = false,
  card_order: List<NameId> = [],
  // Pairs of names that look alike, and that staff have said aren't aliases.
  different_people: List<(NameId, NameId)> = [],
  // The most lines that are cheaper to rewrite than to chase an answer for.
  rewrite_limit: u32 = 50,
  // The most cards in the next batch.
  batch_size: u32 = 50,
  // How many days a card is Asked before it's overdue.
  overdue_days: u32 = 14,
}

pub Project is Json

pub fn Project.example(today: time.Date?) -> Project {
  Project {
    title: "Larkspur DB: from GPL to Apache 2.0",
    board: example_board(today),
    is_example: true,
  }
}

// A paste and its preview both go by this.
pub fn Project.with_table(self, rows: [Row], destination: Destination) -> Project {
  match destination {
    :add => Project { ..copy self, board: with_rows(@board, rows, :add) }
    :replace => Project { ..copy self, board: with_rows(@board, rows, :replace) }
    :fresh => Project { board: with_rows(Board.empty(), rows, :add) }
  }
}

// Returns none for a text that's damaged, or that isn't a project at all.
pub fn read_project(text: Str) -> Project? {
  project = try json.try_decode<Project>(text)
  name_count = project.board.roster.names.size
  if project.different_people.any(((first, second)) => max(first, second) >= name_count) {
    return none
  }

  project
}
