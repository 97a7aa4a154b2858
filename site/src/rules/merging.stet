// Merges the work that a paste lists for one file with the work that the file had.
import ./board { Contribution }
import ./consent { is_covered }
import ./roster { NameId, Roster }

// `:add` keeps the work that the paste doesn't mention, and `:replace` drops it.
pub type Mode = add | replace

spec fn lines_by(author: NameId, contributions: [Contribution]) -> Int {
  contributions.sum(work => if work.author == author { Int(work.lines) } else { 0 })
}

spec fn lines_for(author: NameId, employer: NameId, contributions: [Contribution]) -> Int {
  contributions.sum(work => if is_for(author, employer, work) { Int(work.lines) } else { 0 })
}

spec fn count_for(author: NameId, employer: NameId, contributions: [Contribution]) -> Int {
  contributions.count(work => is_for(author, employer, work))
}

spec fn is_for(author: NameId, employer: NameId, work: Contribution) -> Bool {
  work.author == author and work.employers.has(employer)
}

// Whether `work` needs every consent that `other` does.
spec fn needs_all_of(work: Contribution, other: Contribution) -> Bool {
  work.author == other.author and every id in other.employers { work.employers.has(id) }
}

// Each pasted row, even one of no lines, is part of a contribution that needs its consents.
spec fn has_each_row(now: [Contribution], pasted: [Contribution]) -> Bool {
  every row in pasted {
    any work in now { needs_all_of(work, row) and work.lines >= row.lines }
  }
}

// A pasted author has just the lines of their rows, and an employer is needed for all of theirs.
spec fn has_pasted_lines(now: [Contribution], pasted: [Contribution]) -> Bool {
  every row in pasted {
    lines_by(row.author, now) == lines_by(row.author, pasted) and every id in row.employers {
      lines_for(row.author, id, now) >= lines_for(row.author, id, pasted)
    }
  }
}

spec fn others_in(contributions: [Contribution], pasted: [Contribution]) -> [Contribution] {
  contributions.filter(work => pasted.all(row => row.author != work.author))
}

// Adding leaves everyone else's work just as it was, and replacing leaves none of it.
spec fn has_others_work(
  now: [Contribution],
  earlier: [Contribution],
  pasted: [Contribution],
  mode: Mode,
) -> Bool {
  match mode {
    :add => others_in(now, pasted) == others_in(earlier, pasted)
    :replace => others_in(now, pasted).is_empty()
  }
}

// An employer has as many of an author's contributions as before, and no line can have passed from
// those to the author's others.
spec fn has_kept_share(
  author: NameId,
  employer: NameId,
  now: [Contribution],
  earlier: [Contribution],
) -> Bool {
  (theirs, theirs_before) = (lines_for(author, employer, now), lines_for(author, employer, earlier))
  count_for(author, employer, now) >= count_for(author, employer, earlier)
    and (theirs >= theirs_before
      or lines_by(author, now) - theirs <= lines_by(author, earlier) - theirs_before)
}

// An employer keeps their share of a pasted author's work, or else is needed for all of it.
spec fn keeps_employers(now: [Contribution], earlier: [Contribution]) -> Bool {
  every was in earlier {
    every id in was.employers {
      (every work in now {
        if work.author == was.author { work.employers.has(id) }
      }) or has_kept_share(was.author, id, now, earlier)
    }
  }
}

// An employer is needed for as long as their author has work in the file, under any name.
spec fn keeps_each_cards_employers(
  now: [Contribution],
  earlier: [Contribution],
  names: Roster,
) -> Bool {
  every was in earlier {
    every id in was.employers {
      if any work in now { names.share_a_card(work.author, was.author) } {
        any work in now {
          names.share_a_card(work.author, was.author) and work.employers.has(id)
        }
      }
    }
  }
}

// The author has work in the file, and none of it needs the employer, under any of their names.
spec fn is_taken_off(
  author: NameId,
  employer: NameId,
  earlier: [Contribution],
  names: Roster,
) -> Bool {
  (any was in earlier { was.author == author }) and every was in earlier {
    every id in was.employers { was.author != author or not names.share_a_card(id, employer) }
  }
}

// A name's standing employer is due in every file but one where staff have taken them off.
spec fn is_due(author: NameId, employer: NameId, earlier: [Contribution], names: Roster) -> Bool {
  names.stands_for(employer, author) and not is_taken_off(author, employer, earlier, names)
}

// All of a pasted author's work needs each standing employer who's due.
spec fn has_standing_employers(
  now: [Contribution],
  earlier: [Contribution],
  pasted: [Contribution],
  names: Roster,
) -> Bool {
  every work in now {
    every id: NameId {
      if is_due(work.author, id, earlier, names)
          and any row in pasted { row.author == work.author } {
        work.employers.has(id)
      }
    }
  }
}

// No employer is needed unless a row names them for that author, earlier work did for that card, or
// they're a standing employer who's due.
spec fn has_no_stray_employer(
  now: [Contribution],
  earlier: [Contribution],
  pasted: [Contribution],
  names: Roster,
) -> Bool {
  every work in now {
    every id in work.employers {
      (any was in earlier {
        names.share_a_card(work.author, was.author) and was.employers.has(id)
      })
        or (any row in pasted { is_for(work.author, id, row) })
        or is_due(work.author, id, earlier, names)
    }
  }
}

// Work is only marked if the same author, lines and employers were marked before.
spec fn has_no_new_mark(now: [Contribution], earlier: [Contribution]) -> Bool {
  every work in now {
    if work.is_rewritten { earlier.has(work) }
  }
}

// Open work that's pasted again stays open, whatever its size is now.
spec fn keeps_work_open(
  now: [Contribution],
  earlier: [Contribution],
  pasted: [Contribution],
) -> Bool {
  every was in earlier {
    every row in pasted {
      if not was.is_rewritten and row.author == was.author and row.employers == was.employers {
        any work in now { needs_all_of(work, was) and not work.is_rewritten }
      }
    }
  }
}

// Each consent that a pasted author's open work needed is still needed by open work of theirs.
spec fn keeps_consents_needed(
  now: [Contribution],
  earlier: [Contribution],
  pasted: [Contribution],
) -> Bool {
  every was in earlier {
    if not was.is_rewritten and any row in pasted { row.author == was.author } {
      (any work in now { work.author == was.author and not work.is_rewritten })
        and every id in was.employers {
          any work in now { is_for(was.author, id, work) and not work.is_rewritten }
        }
    }
  }
}

pub spec fn has_open_work(contributions: [Contribution], names: Roster) -> Bool {
  any work in contributions { not is_covered(work, names) }
}

// All that a paste promises about a file's work.
pub spec fn is_merge(
  now: [Contribution],
  earlier: [Contribution],
  pasted: [Contribution],
  names: Roster,
  mode: Mode,
) -> Bool {
  opaque

  has_each_row(now, pasted)
    and has_pasted_lines(now, pasted)
    and has_others_work(now, earlier, pasted, mode)
    and keeps_employers(now, earlier)
    and keeps_each_cards_employers(now, earlier, names)
    and has_standing_employers(now, earlier, pasted, names)
    and has_no_stray_employer(now, earlier, pasted, names)
    and has_no_new_mark(now, earlier)
    and keeps_work_open(now, earlier, pasted)
    and keeps_consents_needed(now, earlier, pasted)
}

pub proof fn adding_clears_nothing(
  now: [Contribution],
  earlier: [Contribution],
  pasted: [Contribution],
  names: Roster,
) {
  require is_merge(now, earlier, pasted, names, :add) and has_open_work(earlier, names)
  claim has_open_work(now, names)
}

pub spec fn has_no_more_lines(now: [Contribution], earlier: [Contribution]) -> Bool {
  every author: NameId { lines_by(author, now) <= lines_by(author, earlier) }
}

pub proof fn merging_again_adds_nothing(
  earlier: [Contribution],
  once: [Contribution],
  again: [Contribution],
  pasted: [Contribution],
  names: (Roster, Roster),
  modes: (Mode, Mode),
) {
  require is_merge(once, earlier, pasted, names.0, modes.0)
  require is_merge(again, once, pasted, names.1, modes.1)
  claim has_no_more_lines(again, once)

  prove every author: NameId {
    if every row in pasted { row.author != author } {
      lines_by(author, again) == lines_by(author, others_in(again, pasted))
        and lines_by(author, once) == lines_by(author, others_in(once, pasted))
    }
  }
}

// `pasted` has a contribution for each of the file's rows.
pub fn merged_work(
  earlier: [Contribution],
  pasted: [Contribution],
  names: Roster,
  mode: Mode,
) -> List<Contribution> {
  claim is_merge(result, earlier, pasted, names, mode)

  fresh = added_up(pasted)
  kept = earlier.filter(work => mode == :add and fresh.all(other => other.author != work.author))
  matched = fresh.map(work => {
    left_out = left_out_employers(work.author, fresh, earlier, kept, names)
    carried_over(work, fresh, earlier, left_out + due_employers(work.author, earlier, names))
  })

  carried = without_doubtful_marks(matched, earlier)

  // The two parts have no author in common, and carrying over only adds employers.
  prove every at, work in fresh {
    needs_all_of(carried[at], work) and carried[at].lines == work.lines
  }

  prove every row in pasted {
    every work in kept { work.author != row.author }
  }

  prove every work in carried {
    any row in pasted { work.author == row.author }
  }

  // So a pasted author's lines are all in the second part.
  prove every row in pasted {
    lines_by(row.author, kept + carried) == lines_by(row.author, pasted)
  } by {
    more_employers(carried, fresh, row.author, 0)
  }

  prove every row in pasted {
    every id in row.employers {
      lines_for(row.author, id, kept + carried) >= lines_for(row.author, id, pasted)
    }
  } by {
    more_employers(carried, fresh, row.author, id)
  }

  // Everyone else's work is all in the first.
  prove others_in(carried, pasted) == []
  prove if mode == :add { kept == others_in(earlier, pasted) }

  // An employer who loses their share is given to every row, and one who keeps it still does.
  prove every was in earlier {
    every id in was.employers {
      if has_kept_share(was.author, id, fresh, earlier) {
        has_kept_share(was.author, id, carried, earlier)
      }
    }
  } by {
    more_employers(carried, fresh, was.author, id)
  }

  prove keeps_employers(carried, earlier)
  proof others_keep_employers(kept, carried, earlier, pasted)
  proof consents_stay_needed(carried, earlier, pasted)
  prove has_no_stray_employer(carried, earlier, pasted, names)
  prove has_standing_employers(carried, earlier, pasted, names)
  prove has_standing_employers(kept + carried, earlier, pasted, names)
  prove has_no_stray_employer(kept + carried, earlier, pasted, names)
  proof cards_keep_employers(kept, carried, earlier, names)
  kept + carried
}

// Giving contributions more employers takes no work away from an author or an employer.
proof fn more_employers(
  now: [Contribution],
  before: [Contribution],
  author: NameId,
  employer: NameId,
) {
  require now.size == before.size
  require every at, was in before { needs_all_of(now[at], was) and now[at].lines == was.lines }
  claim lines_by(author, now) == lines_by(author, before)
  claim lines_for(author, employer, now) >= lines_for(author, employer, before)
  claim count_for(author, employer, now) >= count_for(author, employer, before)

  if now.size > 0 { more_employers(now[1..], before[1..], author, employer) }
}

// Work that a paste doesn't mention keeps its employers too.
proof fn others_keep_employers(
  kept: [Contribution],
  carried: [Contribution],
  earlier: [Contribution],
  pasted: [Contribution],
) {
  require kept.is_empty() or kept == others_in(earlier, pasted)
  require others_in(carried, pasted).is_empty() and keeps_employers(carried, earlier)
  claim keeps_employers(kept + carried, earlier)

  prove every was in earlier {
    every id in was.employers {
      if (any work in kept { work.author == was.author })
          or has_kept_share(was.author, id, carried, earlier) {
        has_kept_share(was.author, id, kept + carried, earlier)
      }
    }
  } by {
    if any work in kept { work.author == was.author } {
      prove lines_for(was.author, id, kept) == lines_for(was.author, id, earlier)
    }
  }
}

proof fn cards_keep_employers(
  kept: [Contribution],
  carried: [Contribution],
  earlier: [Contribution],
  names: Roster,
) {
  require every was in earlier {
    every id in was.employers {
      kept.has(was) or has_kept_share(was.author, id, carried, earlier) or every work in carried {
        if names.share_a_card(work.author, was.author) { work.employers.has(id) }
      }
    }
  }

  require every was in earlier {
    kept.is_empty() or kept.has(was) or any work in carried { work.author == was.author }
  }

  claim keeps_each_cards_employers(kept + carried, earlier, names)

  prove every was in earlier {
    every id in was.employers { count_for(was.author, id, earlier) > 0 }
  }
}

proof fn consents_stay_needed(
  now: [Contribution],
  earlier: [Contribution],
  pasted: [Contribution],
) {
  require has_each_row(now, pasted) and keeps_employers(now, earlier)
  require has_no_doubtful_mark(now, earlier)
  claim keeps_consents_needed(now, earlier, pasted)
}

fn is_alike(first: Contribution, second: Contribution) -> Bool {
  first.author == second.author and first.employers == second.employers
}

spec fn adds_up(totals: [Contribution], rows: [Contribution]) -> Bool {
  (every row in rows {
    any work in totals { is_alike(work, row) and work.lines >= row.lines }
  })
    and (every work in totals {
      any row in rows { is_alike(work, row) }
    })
    and (every author: NameId { lines_by(author, totals) == lines_by(author, rows) })
    and every author: NameId {
      every id: NameId { lines_for(author, id, totals) == lines_for(author, id, rows) }
    }
}

// Adds up the rows that have the same author and employer. A sum that's too large for one
// contribution stays as two.
fn added_up(rows: [Contribution]) -> List<Contribution> {
  claim adds_up(result, rows)

  var totals = List<Contribution>()
  for done, row in rows {
    invariant adds_up(totals, rows[..done])

    match totals.find_where(
      work => is_alike(work, row) and work.lines <= u32.max_value() - row.lines
    ) {
      some(at) => totals[at].lines += row.lines
      none => totals.push(row)
    }
  }

  totals
}

// The employers whom a paste leaves out of any work by an author or their aliases. They're needed
// for all of that author's rows, since nobody can tell which lines were theirs.
fn left_out_employers(
  author: NameId,
  pasted: [Contribution],
  earlier: [Contribution],
  kept: [Contribution],
  names: Roster,
) -> List<NameId> {
  claim every id: NameId {
    result.has(id) == any was in earlier {
      names.share_a_card(author, was.author)
        and not kept.has(was)
        and was.employers.has(id)
        and not has_kept_share(was.author, id, pasted, earlier)
    }
  }

  card = names.names[author].card
  earlier
    .filter(was => names.names[was.author].card == card and not kept.has(was))
    .flat_map(was => was.employers.filter(id => loses_share(was.author, id, pasted, earlier)))
}

// The standing employers whom an author's rows in a file need.
fn due_employers(author: NameId, earlier: [Contribution], names: Roster) -> List<NameId> {
  claim every id: NameId { result.has(id) == is_due(author, id, earlier, names) }

  names.names[author].standing_employers.filter(employer => {
    card = names.names[employer].card
    earlier.all(was => was.author != author) or earlier.any(was => {
      was.author == author and was.employers.any(id => names.names[id].card == card)
    })
  })
}

// Gives a pasted contribution what staff had recorded about its author's work in the same file. A
// rewrite only counts if the work is unchanged, and can't be mistaken for work that's still open.
fn carried_over(
  pasted: Contribution,
  all_pasted: [Contribution],
  earlier: [Contribution],
  also_needed: [NameId],
) -> Contribution {
  claim needs_all_of(result, pasted) and result.lines == pasted.lines
  claim every id: NameId {
    result.employers.has(id) == (pasted.employers.has(id) or also_needed.has(id))
  }

  claim if result.is_rewritten {
    earlier.has(result) and every was in earlier { was.is_rewritten or not is_alike(was, pasted) }
  }

  before = earlier.filter(was => was.author == pasted.author)
  var work = pasted
  for id in also_needed {
    if not work.employers.has(id) { work.employers.push(id) }
  }

  may_be_open = before.any(was => {
    not was.is_rewritten and has_employers_of(was, pasted) and has_employers_of(work, was)
  })

  is_unchanged = before.has(Contribution { ..work, is_rewritten: true })
    and all_pasted.count(it => it == pasted) == 1
  Contribution { ..work, is_rewritten: is_unchanged and not may_be_open }
}

spec fn has_no_doubtful_mark(now: [Contribution], earlier: [Contribution]) -> Bool {
  every was in earlier {
    every marked in now {
      if marked.is_rewritten and marked.author == was.author and not was.is_rewritten {
        any work in now { needs_all_of(work, was) and not work.is_rewritten }
      }
    }
  }
}

// If a paste leaves out open work, its author's marks go too, or they could clear the file.
fn without_doubtful_marks(now: [Contribution], earlier: [Contribution]) -> List<Contribution> {
  claim result.size == now.size and has_no_doubtful_mark(result, earlier)
  claim every at, work in now {
    result[at] == work or result[at] == Contribution { ..work, is_rewritten: false }
  }

  now.map(work => Contribution {
    ..work,
    is_rewritten: work.is_rewritten and has_all_open_work(work.author, now, earlier),
  })
}

fn has_all_open_work(author: NameId, now: [Contribution], earlier: [Contribution]) -> Bool {
  claim result == every was in earlier {
    if was.author == author and not was.is_rewritten {
      any work in now { needs_all_of(work, was) and not work.is_rewritten }
    }
  }

  earlier.all(
    was => was.author != author or was.is_rewritten or now.any(work => {
      work.author == author and not work.is_rewritten and has_employers_of(work, was)
    })
  )
}

fn has_employers_of(work: Contribution, other: Contribution) -> Bool {
  other.employers.all(id => work.employers.has(id))
}

fn loses_share(
  author: NameId,
  employer: NameId,
  now: [Contribution],
  earlier: [Contribution],
) -> Bool {
  claim result == not has_kept_share(author, employer, now, earlier)

  (after, before) = (share_of(author, employer, now), share_of(author, employer, earlier))
  after.count < before.count
    or (after.lines < before.lines and after.other_lines > before.other_lines)
}

// How much of an author's work is for one employer, and how much isn't.
data Share { count: Int = 0, lines: Int = 0, other_lines: Int = 0 }

fn share_of(author: NameId, employer: NameId, contributions: [Contribution]) -> Share {
  claim result.count == count_for(author, employer, contributions)
  claim result.lines == lines_for(author, employer, contributions)
  claim result.lines + result.other_lines == lines_by(author, contributions)

  var share = Share {}
  for work in contributions {
    if work.author != author { continue }
    if work.employers.has(employer) {
      share.count += 1
      share.lines += work.lines
    } else {
      share.other_lines += work.lines
    }
  }

  share
}
