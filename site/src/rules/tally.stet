// Lines, counted by what holds them up. Each line is in just one of the counts.
import ./answer { Answer }
import ./board { Contribution }
import ./consent { Consent, consent_for, recorded_consent }
import ./roster { Roster }

pub data Tally {
  agreed: Int = 0,
  rewritten: Int = 0,
  waiting: Int = 0,
  unreachable: Int = 0,
  refused: Int = 0,
}

pub fn Tally.covered(self) -> Int { @agreed + @rewritten }
pub fn Tally.open(self) -> Int { @waiting + @unreachable + @refused }
pub fn Tally.total(self) -> Int { @covered() + @open() }

// This rounds down, so that 100% means that no line is open.
pub fn Tally.percent_covered(self) -> Int {
  if @total() == 0 { 0 } else { @covered() * 100 / @total() }
}

// The lines with this consent, apart from those that have been rewritten.
pub spec fn lines_with(consent: Consent, contributions: [Contribution], names: Roster) -> Int {
  contributions.sum(work => if not work.is_rewritten and recorded_consent(work, names) == consent {
    Int(work.lines)
  } else {
    0
  })
}

pub spec fn Tally.counts(self, contributions: [Contribution], names: Roster) -> Bool {
  @rewritten == contributions.sum(work => if work.is_rewritten { Int(work.lines) } else { 0 })
    and @agreed == lines_with(:given, contributions, names)
    and @waiting == lines_with(:waiting, contributions, names)
    and @unreachable == lines_with(:unreachable, contributions, names)
    and @refused == lines_with(:refused, contributions, names)
}

pub fn Tally.of(contributions: [Contribution], standings: [Answer]) -> Tally {
  claim result.total() == contributions.sum(work => Int(work.lines))
  claim every names: Roster {
    if names.has_standings(standings) { result.counts(contributions, names) }
  }

  var tally = Tally {}
  for at, work in contributions {
    invariant every names: Roster {
      if names.has_standings(standings) { tally.counts(contributions[..at], names) }
    }

    match consent_for(work, standings) {
      _ if work.is_rewritten => tally.rewritten += work.lines
      :given => tally.agreed += work.lines
      :waiting => tally.waiting += work.lines
      :unreachable => tally.unreachable += work.lines
      :refused => tally.refused += work.lines
    }
  }

  tally
}

pub fn Tally.sum(parts: [Tally]) -> Tally {
  Tally {
    agreed: parts.sum(part => part.agreed),
    rewritten: parts.sum(part => part.rewritten),
    waiting: parts.sum(part => part.waiting),
    unreachable: parts.sum(part => part.unreachable),
    refused: parts.sum(part => part.refused),
  }
}

expect Tally { agreed: 9_999, refused: 1 }.percent_covered() == 99
expect Tally { agreed: 1, rewritten: 1 }.percent_covered() == 100
