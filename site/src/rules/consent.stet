// Whether one contribution has the consents that it needs.
import ./answer { Answer }
import ./board { Contribution }
import ./roster { Roster }

pub type Consent = given | waiting | unreachable | refused

// The brief's rule: a contribution has all its needed consents, or is marked rewritten.
pub spec fn is_covered(work: Contribution, names: Roster) -> Bool {
  work.is_rewritten
    or (names.has_agreed(work.author) and every id in work.employers { names.has_agreed(id) })
}

pub spec fn is_refused(work: Contribution, names: Roster) -> Bool {
  names.has_refused(work.author) or any id in work.employers { names.has_refused(id) }
}

// A refusal comes first, and then someone who can't be reached.
pub spec fn recorded_consent(work: Contribution, names: Roster) -> Consent {
  opaque

  if is_refused(work, names) { return :refused }
  if names.is_unreachable(work.author) or any id in work.employers { names.is_unreachable(id) } {
    return :unreachable
  }

  if names.has_agreed(work.author) and every id in work.employers { names.has_agreed(id) } {
    :given
  } else {
    :waiting
  }
}

fn has_answer(work: Contribution, standings: [Answer], wanted: Answer) -> Bool {
  standings[work.author] == wanted or work.employers.any(id => standings[id] == wanted)
}

// `standings` comes from `Roster.standings`. A rewrite doesn't change the result.
pub fn consent_for(work: Contribution, standings: [Answer]) -> Consent {
  claim every names: Roster {
    if names.has_standings(standings) { result == recorded_consent(work, names) }
  }

  if standings[work.author] == :agreed and work.employers.all(id => standings[id] == :agreed) {
    :given
  } else if has_answer(work, standings, :refused) {
    :refused
  } else if has_answer(work, standings, :unreachable) {
    :unreachable
  } else {
    :waiting
  }
}
