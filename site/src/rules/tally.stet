// Lines, counted by what holds them up. Each line is in just one of the counts.
import ./answer { Answer }
import ./board { Contribution }
import ./consent { consent_for }

pub data Tally {
  agreed: Int = 0,
  rewritten: Int = 0,
  waiting: Int = 0,
  unreachable: Int = 0,
  refused: Int = 0,
}

pub fn Tally.covered(self) -> Int { @agreed + @rewritten }
pub fn Tally.open(self) -> Int { @waiting + @unreachable + @refused }
pub fn Tally.total(self) -> Int { @covered() + @open() }

// This rounds down, so that 100% means that no line is open.
pub fn Tally.percent_covered(self) -> Int {
  if @total() == 0 { 0 } else { @covered() * 100 / @total() }
}

pub fn Tally.of(contributions: [Contribution], standings: [Answer]) -> Tally {
  claim result.total() == contributions.sum(work => Int(work.lines))

  var tally = Tally {}
  for work in contributions {
    match consent_for(work, standings) {
      _ if work.is_rewritten => tally.rewritten += work.lines
      :given => tally.agreed += work.lines
      :waiting => tally.waiting += work.lines
      :unreachable => tally.unreachable += work.lines
      :refused => tally.refused += work.lines
    }
  }

  tally
}

pub fn Tally.sum(parts: [Tally]) -> Tally {
  Tally {
    agreed: parts.sum(part => part.agreed),
    rewritten: parts.sum(part => part.rewritten),
    waiting: parts.sum(part => part.waiting),
    unreachable: parts.sum(part => part.unreachable),
    refused: parts.sum(part => part.refused),
  }
}

expect Tally { agreed: 9_999, refused: 1 }.percent_covered() == 99
expect Tally { agreed: 1, rewritten: 1 }.percent_covered() == 100
