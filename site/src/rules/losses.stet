// The lines that a paste would take off the board though nobody has agreed to them. A new table may
// rightly have fewer, but only staff can tell that from a row that's missing or a file that's
// moved.
import ./board { Board }
import ./consent { consent_for }
import ./roster { NameId }

pub data Loss { path: Text, card: NameId, lines: Int }

// `after` is what a paste makes of `before`. The largest loss comes first.
pub fn losses(before: Board, after: Board) -> List<Loss> {
  remaining = open_lines(after)
  open_lines(before)
    .map((key, lines) => Loss {
      path: key.0,
      card: key.1,
      lines: lines - (remaining.get(key) else 0),
    })
    .filter(loss => loss.lines > 0)
    .sorted_by(loss => -loss.lines)
}

// By the file's path and the author's card.
fn open_lines(board: Board) -> Map<(Text, NameId), Int> {
  standings = board.roster.standings()
  var lines = Map<(Text, NameId), Int>()
  for file in board.files {
    for work in file.contributions {
      if work.is_rewritten or consent_for(work, standings) == :given { continue }
      lines.get_or_insert((file.path, board.name(work.author).card), 0) += work.lines
    }
  }

  lines
}
