// Merges the work that a paste lists for one file with the work that the file had.
//
// This file has the code that runs. merging/promises.stet says what a merge has to do, and
// merging/proofs.stet shows that this one does.
import ./board { Contribution }
import ./consent { is_covered }
import ./roster { NameId, Roster }

part merging/promises, merging/proofs

// `:add` keeps the work that the paste doesn't mention, and `:replace` drops it.
pub type Mode = add | replace

// `pasted` has a contribution for each of the file's rows.
pub fn merged_work(
  earlier: [Contribution],
  pasted: [Contribution],
  names: Roster,
  mode: Mode,
) -> List<Contribution> {
  claim is_merge(result, earlier, pasted, names, mode)

  fresh = added_up(pasted)
  kept = earlier.filter(work => mode == :add and fresh.all(other => other.author != work.author))
  matched = fresh.map(work => {
    left_out = left_out_employers(work.author, fresh, earlier, kept, names)
    carried_over(work, fresh, earlier, left_out + due_employers(work.author, earlier, names))
  })

  carried = without_doubtful_marks(matched, earlier)
  proof parts_make_a_merge(kept, carried, fresh, earlier, pasted, names, mode)
  kept + carried
}

// Adds up the rows that have the same author and employer. A sum that's too large for one
// contribution stays as two.
fn added_up(rows: [Contribution]) -> List<Contribution> {
  claim adds_up(result, rows)

  var totals = List<Contribution>()
  for done, row in rows {
    invariant adds_up(totals, rows[..done])

    match totals.find_where(
      work => is_alike(work, row) and work.lines <= u32.max_value() - row.lines
    ) {
      some(at) => totals[at].lines += row.lines
      none => totals.push(row)
    }
  }

  totals
}

fn is_alike(first: Contribution, second: Contribution) -> Bool {
  first.author == second.author and first.employers == second.employers
}

// The employers whom a paste leaves out of any work by an author or their aliases. They're needed
// for all of that author's rows, since nobody can tell which lines were theirs.
fn left_out_employers(
  author: NameId,
  pasted: [Contribution],
  earlier: [Contribution],
  kept: [Contribution],
  names: Roster,
) -> List<NameId> {
  claim every id: NameId {
    result.has(id) == is_left_out(author, id, pasted, earlier, kept, names)
  }

  card = names.names[author].card
  earlier
    .filter(was => names.names[was.author].card == card and not kept.has(was))
    .flat_map(was => was.employers.filter(id => loses_share(was.author, id, pasted, earlier)))
}

fn loses_share(
  author: NameId,
  employer: NameId,
  now: [Contribution],
  earlier: [Contribution],
) -> Bool {
  claim result == not has_kept_share(author, employer, now, earlier)

  (after, before) = (share_of(author, employer, now), share_of(author, employer, earlier))
  after.count < before.count
    or (after.lines < before.lines and after.other_lines > before.other_lines)
}

// How much of an author's work is for one employer, and how much isn't.
data Share { count: Int = 0, lines: Int = 0, other_lines: Int = 0 }

fn share_of(author: NameId, employer: NameId, contributions: [Contribution]) -> Share {
  claim result.count == count_for(author, employer, contributions)
  claim result.lines == lines_for(author, employer, contributions)
  claim result.lines + result.other_lines == lines_by(author, contributions)

  var share = Share {}
  for work in contributions {
    if work.author != author { continue }
    if work.employers.has(employer) {
      share.count += 1
      share.lines += work.lines
    } else {
      share.other_lines += work.lines
    }
  }

  share
}

// The standing employers whom an author's rows in a file need.
fn due_employers(author: NameId, earlier: [Contribution], names: Roster) -> List<NameId> {
  claim every id: NameId { result.has(id) == is_due(author, id, earlier, names) }

  names.names[author].standing_employers.filter(employer => {
    card = names.names[employer].card
    earlier.all(was => was.author != author) or earlier.any(was => {
      was.author == author and was.employers.any(id => names.names[id].card == card)
    })
  })
}

// Gives a pasted contribution what staff had recorded about its author's work in the same file. A
// rewrite only counts if the work is unchanged, and can't be mistaken for work that's still open.
fn carried_over(
  pasted: Contribution,
  all_pasted: [Contribution],
  earlier: [Contribution],
  also_needed: [NameId],
) -> Contribution {
  claim needs_all_of(result, pasted) and result.lines == pasted.lines
  claim every id: NameId {
    result.employers.has(id) == (pasted.employers.has(id) or also_needed.has(id))
  }

  claim if result.is_rewritten {
    earlier.has(result) and every was in earlier { was.is_rewritten or not is_alike(was, pasted) }
  }

  before = earlier.filter(was => was.author == pasted.author)
  var work = pasted
  for id in also_needed {
    if not work.employers.has(id) { work.employers.push(id) }
  }

  may_be_open = before.any(was => {
    not was.is_rewritten and has_employers_of(was, pasted) and has_employers_of(work, was)
  })

  is_unchanged = before.has(Contribution { ..work, is_rewritten: true })
    and all_pasted.count(it => it == pasted) == 1
  Contribution { ..work, is_rewritten: is_unchanged and not may_be_open }
}

// If a paste leaves out open work, its author's marks go too, or they could clear the file.
fn without_doubtful_marks(now: [Contribution], earlier: [Contribution]) -> List<Contribution> {
  claim result.size == now.size and has_no_doubtful_mark(result, earlier)
  claim every at, work in now {
    result[at] == work or result[at] == Contribution { ..work, is_rewritten: false }
  }

  now.map(work => Contribution {
    ..work,
    is_rewritten: work.is_rewritten and has_all_open_work(work.author, now, earlier),
  })
}

fn has_all_open_work(author: NameId, now: [Contribution], earlier: [Contribution]) -> Bool {
  claim result == every was in earlier {
    if was.author == author and not was.is_rewritten {
      any work in now { needs_all_of(work, was) and not work.is_rewritten }
    }
  }

  earlier.all(
    was => was.author != author or was.is_rewritten or now.any(work => {
      work.author == author and not work.is_rewritten and has_employers_of(work, was)
    })
  )
}

fn has_employers_of(work: Contribution, other: Contribution) -> Bool {
  other.employers.all(id => work.employers.has(id))
}
