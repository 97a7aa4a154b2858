// Why `merged_work` keeps its promises, and what follows from them. None of this runs.
part of merging

// `kept` is the work that the paste doesn't mention. `fresh` is its rows once they're added up, and
// `carried` is those with what staff had recorded.
proof fn parts_make_a_merge(
  kept: [Contribution],
  carried: [Contribution],
  fresh: [Contribution],
  earlier: [Contribution],
  pasted: [Contribution],
  names: Roster,
  mode: Mode,
) {
  require adds_up(fresh, pasted)
  require kept
    == earlier.filter(work => mode == :add and fresh.all(other => other.author != work.author))
  require only_gains_employers(carried, fresh) and has_no_doubtful_mark(carried, earlier)
  require every at, work in fresh {
    every id: NameId {
      carried[at].employers.has(id)
        == (work.employers.has(id)
          or is_left_out(work.author, id, fresh, earlier, kept, names)
          or is_due(work.author, id, earlier, names))
    }
  }

  require every at, work in fresh {
    if carried[at].is_rewritten {
      earlier.has(carried[at])
        and every was in earlier { was.is_rewritten or not is_alike(was, work) }
    }
  }

  claim is_merge(kept + carried, earlier, pasted, names, mode)

  // The two parts have no author in common.
  prove every row in pasted {
    every work in kept { work.author != row.author }
  }

  prove every work in carried {
    any row in pasted { work.author == row.author }
  }

  // So a pasted author's lines are all in the second part.
  prove every row in pasted {
    lines_by(row.author, kept + carried) == lines_by(row.author, pasted)
  } by {
    authors_keep_lines(carried, fresh, row.author)
  }

  prove every row in pasted {
    every id in row.employers {
      lines_for(row.author, id, kept + carried) >= lines_for(row.author, id, pasted)
    }
  } by {
    employers_keep_work(carried, fresh, row.author, id)
  }

  // Everyone else's work is all in the first.
  prove others_in(carried, pasted) == []

  // An employer who loses their share is given to every row, and one who keeps it still does.
  prove every was in earlier {
    every id in was.employers {
      if has_kept_share(was.author, id, fresh, earlier) {
        has_kept_share(was.author, id, carried, earlier)
      }
    }
  } by {
    employers_keep_work(carried, fresh, was.author, id)
  }

  prove keeps_employers(carried, earlier)

  others_keep_employers(kept, carried, earlier, pasted)
  consents_stay_needed(carried, earlier, pasted)
  prove has_standing_employers(carried, earlier, pasted, names)
  prove has_no_stray_employer(kept + carried, earlier, pasted, names)
  cards_keep_employers(kept, carried, earlier, names)
}

// Giving contributions more employers takes no lines from an author.
proof fn authors_keep_lines(now: [Contribution], before: [Contribution], author: NameId) {
  require only_gains_employers(now, before)
  claim lines_by(author, now) == lines_by(author, before)

  if now.size > 0 { authors_keep_lines(now[1..], before[1..], author) }
}

// Nor does it take any of that author's work from an employer.
proof fn employers_keep_work(
  now: [Contribution],
  before: [Contribution],
  author: NameId,
  employer: NameId,
) {
  require only_gains_employers(now, before)
  claim lines_for(author, employer, now) >= lines_for(author, employer, before)
  claim count_for(author, employer, now) >= count_for(author, employer, before)

  if now.size > 0 { employers_keep_work(now[1..], before[1..], author, employer) }
}

// Work that a paste doesn't mention keeps its employers too.
proof fn others_keep_employers(
  kept: [Contribution],
  carried: [Contribution],
  earlier: [Contribution],
  pasted: [Contribution],
) {
  require kept.is_empty() or kept == others_in(earlier, pasted)
  require others_in(carried, pasted).is_empty() and keeps_employers(carried, earlier)
  claim keeps_employers(kept + carried, earlier)

  prove every was in earlier {
    every id in was.employers {
      if (any work in kept { work.author == was.author })
          or has_kept_share(was.author, id, carried, earlier) {
        has_kept_share(was.author, id, kept + carried, earlier)
      }
    }
  } by {
    if any work in kept { work.author == was.author } {
      prove lines_for(was.author, id, kept) == lines_for(was.author, id, earlier)
    }
  }
}

proof fn cards_keep_employers(
  kept: [Contribution],
  carried: [Contribution],
  earlier: [Contribution],
  names: Roster,
) {
  require every was in earlier {
    every id in was.employers {
      kept.has(was) or has_kept_share(was.author, id, carried, earlier) or every work in carried {
        if names.share_a_card(work.author, was.author) { work.employers.has(id) }
      }
    }
  }

  require every was in earlier {
    kept.is_empty() or kept.has(was) or any work in carried { work.author == was.author }
  }

  claim keeps_each_cards_employers(kept + carried, earlier, names)

  prove every was in earlier {
    every id in was.employers { count_for(was.author, id, earlier) > 0 }
  }
}

proof fn consents_stay_needed(
  now: [Contribution],
  earlier: [Contribution],
  pasted: [Contribution],
) {
  require has_each_row(now, pasted) and keeps_employers(now, earlier)
  require has_no_doubtful_mark(now, earlier)
  claim keeps_consents_needed(now, earlier, pasted)
}

// --- What the steps of a merge claim ---

spec fn adds_up(totals: [Contribution], rows: [Contribution]) -> Bool {
  (every row in rows {
    any work in totals { is_alike(work, row) and work.lines >= row.lines }
  })
    and (every work in totals {
      any row in rows { is_alike(work, row) }
    })
    and (every author: NameId { lines_by(author, totals) == lines_by(author, rows) })
    and every author: NameId {
      every id: NameId { lines_for(author, id, totals) == lines_for(author, id, rows) }
    }
}

spec fn has_no_doubtful_mark(now: [Contribution], earlier: [Contribution]) -> Bool {
  every was in earlier {
    every marked in now {
      if marked.is_rewritten and marked.author == was.author and not was.is_rewritten {
        any work in now { needs_all_of(work, was) and not work.is_rewritten }
      }
    }
  }
}

spec fn only_gains_employers(now: [Contribution], before: [Contribution]) -> Bool {
  now.size == before.size
    and every at, was in before { needs_all_of(now[at], was) and now[at].lines == was.lines }
}

// The employer loses their share of some work on the author's card, and that work isn't kept.
spec fn is_left_out(
  author: NameId,
  employer: NameId,
  pasted: [Contribution],
  earlier: [Contribution],
  kept: [Contribution],
  names: Roster,
) -> Bool {
  any was in earlier {
    names.share_a_card(author, was.author)
      and not kept.has(was)
      and was.employers.has(employer)
      and not has_kept_share(was.author, employer, pasted, earlier)
  }
}

// --- What follows for any merge, which loading.stet relies on ---

pub spec fn has_open_work(contributions: [Contribution], names: Roster) -> Bool {
  any work in contributions { not is_covered(work, names) }
}

pub proof fn adding_clears_nothing(
  now: [Contribution],
  earlier: [Contribution],
  pasted: [Contribution],
  names: Roster,
) {
  require is_merge(now, earlier, pasted, names, :add) and has_open_work(earlier, names)
  claim has_open_work(now, names)
}

pub spec fn has_no_more_lines(now: [Contribution], earlier: [Contribution]) -> Bool {
  every author: NameId { lines_by(author, now) <= lines_by(author, earlier) }
}

pub proof fn merging_again_adds_nothing(
  earlier: [Contribution],
  once: [Contribution],
  again: [Contribution],
  pasted: [Contribution],
  names: (Roster, Roster),
  modes: (Mode, Mode),
) {
  require is_merge(once, earlier, pasted, names.0, modes.0)
  require is_merge(again, once, pasted, names.1, modes.1)
  claim has_no_more_lines(again, once)

  prove every author: NameId {
    if every row in pasted { row.author != author } {
      lines_by(author, again) == lines_by(author, others_in(again, pasted))
        and lines_by(author, once) == lines_by(author, others_in(once, pasted))
    }
  }
}
