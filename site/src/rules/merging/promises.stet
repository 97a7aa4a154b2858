// What a paste promises about one file's work. None of this runs.
//
// The file had `earlier`, the paste lists `pasted` for it, and `now` is the result.
part of merging

// All that a paste promises about a file's work.
pub spec fn is_merge(
  now: [Contribution],
  earlier: [Contribution],
  pasted: [Contribution],
  names: Roster,
  mode: Mode,
) -> Bool {
  opaque

  has_each_row(now, pasted)
    and has_pasted_lines(now, pasted)
    and has_others_work(now, earlier, pasted, mode)
    and keeps_employers(now, earlier)
    and keeps_each_cards_employers(now, earlier, names)
    and has_standing_employers(now, earlier, pasted, names)
    and has_no_stray_employer(now, earlier, pasted, names)
    and has_no_new_mark(now, earlier)
    and keeps_work_open(now, earlier, pasted)
    and keeps_consents_needed(now, earlier, pasted)
}

// Each pasted row, even one of no lines, is part of a contribution that needs its consents.
spec fn has_each_row(now: [Contribution], pasted: [Contribution]) -> Bool {
  every row in pasted {
    any work in now { needs_all_of(work, row) and work.lines >= row.lines }
  }
}

// A pasted author has just the lines of their rows, and an employer is needed for all of theirs.
spec fn has_pasted_lines(now: [Contribution], pasted: [Contribution]) -> Bool {
  every row in pasted {
    lines_by(row.author, now) == lines_by(row.author, pasted) and every id in row.employers {
      lines_for(row.author, id, now) >= lines_for(row.author, id, pasted)
    }
  }
}

// Adding leaves everyone else's work just as it was, and replacing leaves none of it.
spec fn has_others_work(
  now: [Contribution],
  earlier: [Contribution],
  pasted: [Contribution],
  mode: Mode,
) -> Bool {
  match mode {
    :add => others_in(now, pasted) == others_in(earlier, pasted)
    :replace => others_in(now, pasted).is_empty()
  }
}

// An employer keeps their share of a pasted author's work, or else is needed for all of it.
spec fn keeps_employers(now: [Contribution], earlier: [Contribution]) -> Bool {
  every was in earlier {
    every id in was.employers {
      (every work in now {
        if work.author == was.author { work.employers.has(id) }
      }) or has_kept_share(was.author, id, now, earlier)
    }
  }
}

// An employer is needed for as long as their author has work in the file, under any name.
spec fn keeps_each_cards_employers(
  now: [Contribution],
  earlier: [Contribution],
  names: Roster,
) -> Bool {
  every was in earlier {
    every id in was.employers {
      if any work in now { names.share_a_card(work.author, was.author) } {
        any work in now {
          names.share_a_card(work.author, was.author) and work.employers.has(id)
        }
      }
    }
  }
}

// All of a pasted author's work needs each standing employer who's due.
spec fn has_standing_employers(
  now: [Contribution],
  earlier: [Contribution],
  pasted: [Contribution],
  names: Roster,
) -> Bool {
  every work in now {
    every id: NameId {
      if is_due(work.author, id, earlier, names)
          and any row in pasted { row.author == work.author } {
        work.employers.has(id)
      }
    }
  }
}

// No employer is needed unless a row names them for that author, earlier work did for that card, or
// they're a standing employer who's due.
spec fn has_no_stray_employer(
  now: [Contribution],
  earlier: [Contribution],
  pasted: [Contribution],
  names: Roster,
) -> Bool {
  every work in now {
    every id in work.employers {
      (any was in earlier {
        names.share_a_card(work.author, was.author) and was.employers.has(id)
      })
        or (any row in pasted { is_for(work.author, id, row) })
        or is_due(work.author, id, earlier, names)
    }
  }
}

// Work is only marked if the same author, lines and employers were marked before.
spec fn has_no_new_mark(now: [Contribution], earlier: [Contribution]) -> Bool {
  every work in now {
    if work.is_rewritten { earlier.has(work) }
  }
}

// Open work that's pasted again stays open, whatever its size is now.
spec fn keeps_work_open(
  now: [Contribution],
  earlier: [Contribution],
  pasted: [Contribution],
) -> Bool {
  every was in earlier {
    every row in pasted {
      if not was.is_rewritten and row.author == was.author and row.employers == was.employers {
        any work in now { needs_all_of(work, was) and not work.is_rewritten }
      }
    }
  }
}

// Each consent that a pasted author's open work needed is still needed by open work of theirs.
spec fn keeps_consents_needed(
  now: [Contribution],
  earlier: [Contribution],
  pasted: [Contribution],
) -> Bool {
  every was in earlier {
    if not was.is_rewritten and any row in pasted { row.author == was.author } {
      (any work in now { work.author == was.author and not work.is_rewritten })
        and every id in was.employers {
          any work in now { is_for(was.author, id, work) and not work.is_rewritten }
        }
    }
  }
}

// --- The terms that those use ---

// An employer has as many of an author's contributions as before, and no line can have passed from
// those to the author's others.
spec fn has_kept_share(
  author: NameId,
  employer: NameId,
  now: [Contribution],
  earlier: [Contribution],
) -> Bool {
  (theirs, theirs_before) = (lines_for(author, employer, now), lines_for(author, employer, earlier))
  count_for(author, employer, now) >= count_for(author, employer, earlier)
    and (theirs >= theirs_before
      or lines_by(author, now) - theirs <= lines_by(author, earlier) - theirs_before)
}

// A name's standing employer is due in every file but one where staff have taken them off.
spec fn is_due(author: NameId, employer: NameId, earlier: [Contribution], names: Roster) -> Bool {
  names.stands_for(employer, author) and not is_taken_off(author, employer, earlier, names)
}

// The author has work in the file, and none of it needs the employer, under any of their names.
spec fn is_taken_off(
  author: NameId,
  employer: NameId,
  earlier: [Contribution],
  names: Roster,
) -> Bool {
  (any was in earlier { was.author == author }) and every was in earlier {
    every id in was.employers { was.author != author or not names.share_a_card(id, employer) }
  }
}

// Whether `work` needs every consent that `other` does.
spec fn needs_all_of(work: Contribution, other: Contribution) -> Bool {
  work.author == other.author and every id in other.employers { work.employers.has(id) }
}

spec fn others_in(contributions: [Contribution], pasted: [Contribution]) -> [Contribution] {
  contributions.filter(work => pasted.all(row => row.author != work.author))
}

spec fn lines_by(author: NameId, contributions: [Contribution]) -> Int {
  contributions.sum(work => if work.author == author { Int(work.lines) } else { 0 })
}

spec fn lines_for(author: NameId, employer: NameId, contributions: [Contribution]) -> Int {
  contributions.sum(work => if is_for(author, employer, work) { Int(work.lines) } else { 0 })
}

spec fn count_for(author: NameId, employer: NameId, contributions: [Contribution]) -> Int {
  contributions.count(work => is_for(author, employer, work))
}

spec fn is_for(author: NameId, employer: NameId, work: Contribution) -> Bool {
  work.author == author and work.employers.has(employer)
}
