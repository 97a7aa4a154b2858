// The work that someone has to rewrite, or may prefer to.
import ./board { Board, Contribution }
import ./clearance { FileReport, Status }
import ./consent { Consent, consent_for, is_refused }

// Only a refusal forces a rewrite, since someone who's unreachable may yet be found.
pub table Reason | label: Str {
  refused        | "Refused"
  unreachable    | "Unreachable"
  optional       | "By choice"
}

fn reason_for(work: Contribution, consent: Consent, file_status: Status) -> Reason? {
  match consent {
    :refused => :refused
    :unreachable => :unreachable
    :waiting if file_status == :cheap => :optional
    :waiting | :given => if work.is_rewritten { :optional } else { none }
  }
}

// Why each contribution of each file is on the list, or none if it isn't. A rewrite that's done
// stays on the list. `reports` has one for each of the board's files.
pub fn rewrite_reasons(board: Board, reports: [FileReport]) -> List<List<Reason?>> {
  require reports.size == board.files.size
  claim result.size == board.files.size
  claim every at, file in board.files { result[at].size == file.contributions.size }
  claim every at, file in board.files {
    every row, work in file.contributions {
      (result[at][row] == :refused) == is_refused(work, board.roster)
    }
  }

  standings = board.roster.standings()
  List.filled_by(board.files.size, at => board.files[at].contributions.map(work => {
    reason_for(work, consent_for(work, standings), reports[at].status)
  }))
}
