// Which files and components are cleared, blocked or cheaper to rewrite.
import ./answer { Answer }
import ./board { Board, SourceFile }
import ./consent { consent_for, is_covered, recorded_consent }
import ./tally { Tally }

pub table Status | label: Str {
  cleared        | "Cleared"
  cheap          | "Cheaper to rewrite"
  waiting        | "Waiting"
  blocked        | "Blocked"
}

pub data FileReport { path: Text, component: Text, tally: Tally, status: Status }
pub data ComponentReport { name: Text, files: List<FileReport>, tally: Tally, status: Status }

// What isn't cleared is cheaper to rewrite up to the limit. Past that, any stuck line blocks it.
spec fn suits(status: Status, tally: Tally, rewrite_limit: Int) -> Bool {
  is_small = tally.waiting + tally.unreachable + tally.refused <= rewrite_limit
  is_stuck = tally.unreachable > 0 or tally.refused > 0
  match status {
    :cleared => true
    :cheap => is_small
    :blocked => not is_small and is_stuck
    :waiting => not is_small and not is_stuck
  }
}

// `rewrite_limit` is the most lines that are cheaper to rewrite than to chase an answer for.
fn open_status(tally: Tally, rewrite_limit: Int) -> Status {
  if tally.open() <= rewrite_limit {
    :cheap
  } else if tally.refused > 0 or tally.unreachable > 0 {
    :blocked
  } else {
    :waiting
  }
}

fn report_on(file: SourceFile, standings: [Answer], rewrite_limit: Int) -> FileReport {
  tally = Tally.of(file.contributions, standings)

  // This doesn't go by the tally, since a contribution of no lines still needs consent.
  is_cleared =
    file.contributions.all(work => work.is_rewritten or consent_for(work, standings) == :given)
  status = if is_cleared { Status.cleared } else { open_status(tally, rewrite_limit) }
  FileReport { path: file.path, component: file.component, tally, status }
}

// A report on each of the board's files, in the same order.
pub fn file_reports(board: Board, rewrite_limit: Int) -> List<FileReport> {
  claim result.size == board.files.size
  claim every at, file in board.files {
    result[at].path == file.path and result[at].component == file.component
  }

  claim every at, file in board.files {
    (result[at].status == :cleared)
      == every work in file.contributions { is_covered(work, board.roster) }
  }

  // Nobody's work is left in a cleared file unless a yes is on record under their own name.
  claim every at, file in board.files {
    every work in file.contributions {
      if result[at].status == :cleared and not work.is_rewritten {
        board.name(work.author).answer == :agreed
          and every id in work.employers { board.name(id).answer == :agreed }
      }
    }
  }

  // A file's total doesn't depend on anybody's answer or aliases.
  claim every at, file in board.files {
    result[at].tally.total() == file.contributions.sum(work => Int(work.lines))
  }

  // Each line is counted under what holds it up.
  claim every at, file in board.files { result[at].tally.counts(file.contributions, board.roster) }
  claim every report in result { suits(report.status, report.tally, rewrite_limit) }

  standings = board.roster.standings()
  board.files.map(file => report_on(file, standings, rewrite_limit))
}

spec fn is_sum_of(tally: Tally, files: [FileReport]) -> Bool {
  tally.agreed == files.sum(file => file.tally.agreed)
    and tally.rewritten == files.sum(file => file.tally.rewritten)
    and tally.waiting == files.sum(file => file.tally.waiting)
    and tally.unreachable == files.sum(file => file.tally.unreachable)
    and tally.refused == files.sum(file => file.tally.refused)
}

pub fn total_tally(files: [FileReport]) -> Tally {
  claim is_sum_of(result, files)

  Tally.sum(files.map(file => file.tally))
}

fn component_report(name: Str, all_files: [FileReport], rewrite_limit: Int) -> ComponentReport {
  claim result.name == name and result.files == all_files.filter(file => file.component == name)
  claim is_sum_of(result.tally, result.files) and suits(result.status, result.tally, rewrite_limit)

  files = all_files.filter(file => file.component == name)
  tally = total_tally(files)
  is_cleared = files.all(file => file.status == :cleared)
  status = if is_cleared { Status.cleared } else { open_status(tally, rewrite_limit) }
  ComponentReport { name, files, tally, status }
}

// A report on each component, in the order that they first appear.
pub fn component_reports(files: [FileReport], rewrite_limit: Int) -> List<ComponentReport> {
  claim every file in files {
    any component in result { component.name == file.component }
  }

  claim every component in result {
    (component.status == :cleared) == every file in files {
      if file.component == component.name { file.status == :cleared }
    }
  }

  // A component's lines are those of its files, and it's listed once.
  claim result.all_distinct(component => component.name)
  claim every component in result {
    component.files == files.filter(file => file.component == component.name)
      and not component.files.is_empty()
      and is_sum_of(component.tally, component.files)
      and suits(component.status, component.tally, rewrite_limit)
  }

  var reports = List<ComponentReport>()
  for name in Set.of(files.map(file => file.component)) {
    reports.push(component_report(name, files, rewrite_limit))
  }

  reports
}
