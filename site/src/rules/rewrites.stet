// The work that someone has to rewrite, or may prefer to.
import ./board { Board, Contribution }
import ./clearance { FileReport, Status, file_reports, total_tally }
import ./consent { Consent, consent_for, is_refused, recorded_consent }
import ./roster { Roster }
import ./tally { lines_with }

// Only a refusal forces a rewrite, since someone who's unreachable may yet be found.
pub table Reason | label: Str {
  refused        | "Refused"
  unreachable    | "Unreachable"
  optional       | "By choice"
}

fn reason_for(work: Contribution, consent: Consent, file_status: Status) -> Reason? {
  match consent {
    :refused => :refused
    :unreachable => :unreachable
    :waiting if file_status == :cheap => :optional
    :waiting | :given => if work.is_rewritten { :optional } else { none }
  }
}

// Why each contribution of each file is on the list, or none if it isn't. A rewrite that's done
// stays on the list. `reports` has one for each of the board's files.
pub fn rewrite_reasons(board: Board, reports: [FileReport]) -> List<List<Reason?>> {
  require reports.size == board.files.size
  claim result.size == board.files.size
  claim every at, file in board.files { result[at].size == file.contributions.size }
  claim every at, file in board.files {
    every row, work in file.contributions {
      (result[at][row] == :refused) == is_refused(work, board.roster)
    }
  }

  claim every at, file in board.files {
    every row, work in file.contributions {
      (result[at][row] == :unreachable) == (recorded_consent(work, board.roster) == :unreachable)
    }
  }

  standings = board.roster.standings()
  List.filled_by(board.files.size, at => board.files[at].contributions.map(work => {
    reason_for(work, consent_for(work, standings), reports[at].status)
  }))
}

// The lines that are still to be rewritten for one reason. `reasons` comes from `rewrite_reasons`.
pub fn lines_to_rewrite(board: Board, reasons: [List<Reason?>], reason: Reason) -> Int {
  claim result == range_list(0, board.files.size)
    .sum(at => lines_given(reason, board.files[at].contributions, reasons.get(at) else []))

  var lines = 0
  for at, file in board.files {
    lines += lines_in_file(file.contributions, reasons[at], reason)
  }

  lines
}

spec fn lines_given(reason: Reason, work: [Contribution], reasons: [Reason?]) -> Int {
  range_list(0, work.size)
    .sum(row => if row < reasons.size and reasons[row] == reason and not work[row].is_rewritten {
      Int(work[row].lines)
    } else {
      0
    })
}

fn lines_in_file(contributions: [Contribution], reasons: [Reason?], reason: Reason) -> Int {
  claim result == lines_given(reason, contributions, reasons)

  var lines = 0
  for row, work in contributions {
    if reasons[row] == reason and not work.is_rewritten { lines += work.lines }
  }

  lines
}

// The overview's Refused lines are those that are "Forced by refusals" under Rewrites, and its
// Unreachable lines are those to rewrite "Unless someone is found".
pub proof fn figures_agree(board: Board, rewrite_limit: Int) {
  claim if file_reports(board, rewrite_limit) returns files
      and rewrite_reasons(board, files) returns reasons
      and total_tally(files) returns overview
      and lines_to_rewrite(board, reasons, :refused) returns forced
      and lines_to_rewrite(board, reasons, :unreachable) returns unless_found {
    overview.refused == forced and overview.unreachable == unless_found
  }

  if file_reports(board, rewrite_limit) returns files
      and rewrite_reasons(board, files) returns reasons {
    prove every at, file in board.files {
      lines_given(:refused, file.contributions, reasons[at]) == files[at].tally.refused
        and lines_given(:unreachable, file.contributions, reasons[at])
          == files[at].tally.unreachable
    } by {
      same_lines(:refused, :refused, file.contributions, reasons[at], board.roster)
      same_lines(:unreachable, :unreachable, file.contributions, reasons[at], board.roster)
    }
  }
}

proof fn same_lines(
  reason: Reason,
  consent: Consent,
  contributions: [Contribution],
  reasons: [Reason?],
  names: Roster,
) {
  require reasons.size == contributions.size
  require every row, work in contributions {
    (reasons[row] == reason) == (recorded_consent(work, names) == consent)
  }

  claim lines_given(reason, contributions, reasons) == lines_with(consent, contributions, names)
}
