// Who wrote how much of each file, together with the roster of their answers.
//
// Each edit of a board is a method here, and its claims are the whole of its rule, even where the
// roster does the work. The rules that no edit may break are on the type.
import json { Json }
import time
import unicode
import ./answer { Answer }
import ./consent { is_covered, is_refused }
import ./roster { DatedAnswer, Kind, Name, NameId, Roster }

// One name's share of one file. It needs the consent of its author and of each of its employers.
pub data Contribution {
  author: NameId,
  lines: u32,
  employers: List<NameId> = [],
  is_rewritten: Bool = false,
}

pub data SourceFile { path: Text, component: Text, contributions: List<Contribution> }

// Where a contribution is: which file, and which of that file's contributions.
pub data Place { file: Size, row: Size }

fn are_all_known(files: [SourceFile], name_count: Size) -> Bool {
  files.all(file => file.contributions.all(work => {
    work.author < name_count and work.employers.all(id => id < name_count)
  }))
}

fn has_distinct_paths(files: [SourceFile]) -> Bool {
  Set.of(files.map(file => file.path)).size == files.size
}

spec fn has_same_authors(files: [SourceFile], before: [SourceFile]) -> Bool {
  files.size == before.size and every at, was in before {
    file = files[at]
    file.path == was.path
      and file.component == was.component
      and file.contributions.size == was.contributions.size
      and every row, work in was.contributions {
        file.contributions[row].author == work.author
          and file.contributions[row].lines == work.lines
      }
  }
}

pub type Board { pub readonly roster: Roster, pub readonly files: List<SourceFile> }
  claim are_all_known(@files, @roster.names.size)
  // A file is listed once, so no part of it can be cleared by itself.
  claim has_distinct_paths(@files)
  // No edit changes who wrote how much of which file, even one that's added later.
  claim every method { has_same_authors(@files, old @files) }
  // The only way to a yes is to record one.
  claim every method except [record, record_each] { @roster.has_no_new_yes(old @roster) }
  // A wrong join can't cost anyone their refusal.
  claim every method { @roster.keeps_refusals(old @roster) }
  // A standing employer lasts until staff stop them, and only "Add to all" makes one.
  claim every method except [stop_employer] { @roster.has_standing_employers_of(old @roster) }
  claim every method except [add_employer] { (old @roster).has_standing_employers_of(@roster) }
  // A correction lasts until the next, and a text leads to its name until staff forget it.
  claim every method except [correct, forget] { @roster.has_texts_of(old @roster) }
  claim every method except [forget] { @roster.keeps_holders(old @roster) }
  // Git goes on giving the text that a name first had.
  claim every method { @roster.has_first_texts_of(old @roster) }

pub Board is Json

pub fn Board.new(take roster: Roster, take files: List<SourceFile>) -> Board {
  require are_all_known(files, roster.names.size) and has_distinct_paths(files)

  Board { roster, files }
}

pub fn Board.empty() -> Board { Board(Roster(), []) }

pub fn Board.at(self, place: Place) -> read Contribution {
  @files[place.file].contributions[place.row]
}

pub fn Board.places(self) -> List<Place> {
  claim every place: Place {
    result.has(place)
      == (place.file < @files.size and place.row < @files[place.file].contributions.size)
  }

  var places = List<Place>()
  for file in 0..@files.size {
    spec earlier = places
    for row in 0..@files[file].contributions.size {
      invariant every place: Place {
        places.has(place) == (earlier.has(place) or (place.file == file and place.row < row))
      }

      places.push(Place { file, row })
    }
  }

  places
}

pub fn Board.name(self, id: NameId) -> read Name { @roster.names[id] }

// The cards whose consent a contribution needs, each once, beginning with its author's.
pub fn Board.cards_needed(self, work: Contribution) -> List<NameId> {
  spec names = @roster.names
  claim work.author < names.size
    and result.first() == names[work.author].card
    and result.all_distinct(card => card)
  claim every id in work.employers { id < names.size and result.has(names[id].card) }
  claim every at in 1..result.size {
    any id in work.employers { id < names.size and names[id].card == result[at] }
  }

  var cards: List<NameId> = [@name(work.author).card]
  for id in work.employers {
    if not cards.has(@name(id).card) { cards.push(@name(id).card) }
  }

  cards
}

spec fn lines_written(work: [Contribution], names: [Name], card: Int) -> Int {
  work.sum(each => if names[each.author].card == card { Int(each.lines) } else { 0 })
}

fn Board.contributions(self) -> List<Contribution> { @files.flat_map(file => file.contributions) }

// How many lines were written under the names on each card, by the card's id.
pub fn Board.lines_by_author(self) -> List<Int> {
  claim result.size == @roster.names.size
  claim every card, lines in result {
    lines == lines_written(@contributions(), @roster.names, card)
  }

  // However names are joined, the cards' lines add up to the files'.
  claim result.sum() == @files.sum(file => file.contributions.sum(work => Int(work.lines)))

  var totals = List.filled(@roster.names.size, 0)
  for work in @contributions() { totals[@name(work.author).card] += work.lines }
  totals
}

// --- Answers and notes ---

// Records an answer for every name on a card, which settles any conflict among them.
pub fn Board.record(edit self, card: NameId, answer: Answer, today: time.Date?) {
  spec before = old @roster
  claim @files == old @files and @roster.names.size == before.names.size

  // Each name on the card gets the answer, and no other name changes.
  claim every id, was in before.names {
    @roster.names[id] == if was.card == card { before.as_recorded(id, answer, today) } else { was }
  }

  // Work is only cleared by a yes, and only by one from its author or one of its employers.
  claim every file in @files {
    every work in file.contributions {
      if is_covered(work, @roster) and not is_covered(work, before) {
        answer == :agreed
          and (before.names[work.author].card == card
            or any id in work.employers { before.names[id].card == card })
      }
    }
  }

  @roster.record(card, answer, today)
}

// Records an answer for each of several cards, as `record` would.
pub fn Board.record_each(edit self, answers: Map<NameId, DatedAnswer>) {
  spec before = old @roster
  claim @files == old @files and @roster.names.size == before.names.size
  claim every id, was in before.names {
    @roster.names[id]
      == if answers.get(was.card) is some(given) {
        before.as_recorded(id, given.answer, given.day)
      } else {
        was
      }
  }

  @roster.record_each(answers)
}

// Records that these cards were written to, which restarts the wait of one that's asked already.
// Any other answer stays, and so does a conflict.
pub fn Board.mark_asked(edit self, cards: Set<NameId>, today: time.Date?) {
  spec before = old @roster
  claim @files == old @files and @roster.names.size == before.names.size

  // Just the listed cards that are Unasked or Asked, and have no conflict, become Asked today.
  claim every id, was in before.names {
    now = @roster.names[id]
    if cards.has(was.card)
        and was.answer is :unasked | :asked
        and not before.has_conflict(was.card) {
      now.answer == :asked and now.since == today and now.card == was.card
    } else {
      now == was
    }
  }

  // Writing to people clears no work, and reopens none.
  claim every file in @files {
    every work in file.contributions { is_covered(work, @roster) == is_covered(work, before) }
  }

  @roster.mark_asked(cards, today)
}

pub fn Board.set_note(edit self, id: NameId, note: Str) {
  require id < @roster.names.size
  spec before = old @roster.names
  claim @files == old @files
  claim @roster.names == before.with_item_at(id, Name { ..before[id], note })

  @roster.set_note(id, note)
}

// --- Joins ---

// Moves every name on the card of `other` to the card of `kept`. Returns false, and does nothing,
// if they already share a card, or if one is a person and the other an employer.
pub fn Board.join(edit self, kept: NameId, other: NameId) -> Bool {
  require kept < @roster.names.size and other < @roster.names.size
  claim @files == old @files

  // A join never makes a yes out of anything else, so it clears nothing by itself.
  claim every id in 0..@roster.names.size {
    if @roster.has_agreed(id) { (old @roster).has_agreed(id) }
  }

  claim every file in @files {
    every each in file.contributions {
      if is_covered(each, @roster) { is_covered(each, old @roster) }
    }
  }

  // Nor does it hide a refusal, whether of a name or of its work.
  claim every id in 0..@roster.names.size {
    if (old @roster).has_refused(id) { @roster.has_refused(id) }
  }

  claim every file in @files {
    every each in file.contributions {
      if is_refused(each, old @roster) { is_refused(each, @roster) }
    }
  }

  // Each name keeps its own answer, so that any difference between them is a conflict.
  spec before = old @roster.names
  spec to = before[kept].card
  spec from = before[other].card
  claim result == (to != from and before[kept].kind == before[other].kind)
  claim if not result { identical(self, old self) }
  claim @roster.names.size == before.size
  claim every id, was in before {
    @roster.names[id]
      == Name { ..was, card: if result and was.card == from { to } else { was.card } }
  }

  // The card that's kept has the lines of both, and no other card's lines change.
  spec work = old @contributions()
  claim every card in 0..before.size {
    had = lines_written(work, before, card)
    lines_written(work, @roster.names, card)
      == if result and card == to {
        had + lines_written(work, before, from)
      } else if result and card == from {
        0
      } else {
        had
      }
  }

  @roster.join(kept, other)
}

// Gives an alias a card of its own again. Nobody can tell which of two different people gave an
// answer that was recorded for the whole card. So a refusal that one overwrote comes back, and any
// other shared agreement is taken back. Returns false, and does nothing, for the name that leads
// its card.
pub fn Board.separate(edit self, alias: NameId) -> Bool {
  require alias < @roster.names.size
  spec before = old @roster.names
  claim result == (before[alias].card != alias)
  claim @files == old @files and @roster.names.size == before.size

  // Only the alias moves. On its card, each overwritten refusal comes back with its date, any other
  // yes that the names shared goes, and no other answer changes.
  claim every id, was in before {
    card = if id == alias { alias } else { was.card }
    is_on_card = result and was.card == before[alias].card
    @roster.names[id]
      == if is_on_card and was.overwritten_refusal is some(refusal) {
        Name { ..was, card, answer: :refused, since: refusal.since, overwritten_refusal: none }
      } else if is_on_card and was.is_shared and was.answer == :agreed {
        Name { ..was, card, answer: :unasked, since: none }
      } else {
        Name { ..was, card }
      }
  }

  @roster.separate(alias)
}

// --- Texts ---

// Gives a name a new text. Returns false, and does nothing, if there's an objection to that.
pub fn Board.correct(edit self, id: NameId, typed: Str) -> Bool {
  require id < @roster.names.size
  spec before = old @roster.names
  spec was = before[id]
  spec text = unicode.trim(typed)
  spec holder = (old @roster).holder_of(text, was.kind)

  // Just a blank is refused, and a text that leads to another name.
  claim result == (not text.is_empty() and (holder == id or holder == before.size))

  // The name gets the text and remembers the last one, and nothing else changes.
  claim @files == old @files
  claim @roster.names
    == if result and text != was.text {
      before.with_item_at(id, Name { ..was, text, earlier_texts: was.earlier_texts + [was.text] })
    } else {
      before
    }

  // A row under the new text is that name's.
  claim if result { @roster.holder_of(text, was.kind) == id }

  @roster.correct(id, typed)
}

// Takes an earlier text from a name, in each case that it was typed in. Returns false, and does
// nothing, if it can't be forgotten.
pub fn Board.forget(edit self, id: NameId, text: Str) -> Bool {
  require id < @roster.names.size
  spec before = old @roster
  spec was = before.names[id]
  spec key = unicode.name_key(text)

  // No mistake is permanent: any text of the name's can go, but its first and the one it has now.
  claim result
    == (before.is_called(id, text, was.kind)
      and key != unicode.name_key(was.first_text())
      and key != unicode.name_key(was.text))
  claim if result { not @roster.is_called(id, text, was.kind) } else { identical(self, old self) }

  // No answer changes, no work and no other name.
  claim @files == old @files and @roster.names.size == before.names.size
  claim @roster.names
    == before.names.with_item_at(id, Name { ..was, earlier_texts: @roster.names[id].earlier_texts })

  // Every other text leads where it did.
  claim every kind: Kind {
    every other: Text {
      if kind != was.kind or unicode.name_key(other) != key {
        @roster.holder_of(other, kind) == before.holder_of(other, kind)
      }
    }
  }

  @roster.forget(id, text)
}

// --- Employers ---

// Says whose consent a contribution needs besides its author's. A new name begins unasked.
pub fn Board.set_employers(edit self, place: Place, employers: [Text]) {
  claim @roster.only_adds_to(old @roster)

  // The contribution needs each of those employers, and no other.
  claim every text in employers {
    any id in @files[place.file].contributions[place.row].employers {
      @roster.is_called(id, text, :employer)
    }
  }

  claim every id in @files[place.file].contributions[place.row].employers {
    any text in employers { @roster.is_called(id, text, :employer) }
  }

  // No mark changes, and nor does any other contribution.
  claim every file, was in old @files {
    every row, work in was.contributions {
      now = @files[file].contributions[row]
      now.is_rewritten == work.is_rewritten and (place == Place { file, row } or now == work)
    }
  }

  var ids = List<NameId>()
  for text in employers {
    id = @roster.find_or_add(text, :employer)
    if not ids.has(id) { ids.push(id) }
  }

  @files[place.file].contributions[place.row].employers = ids
  prove @files.map(file => file.path) == (old @files).map(file => file.path)
}

// Has all the work under any of a card's names need an employer too, now and when more is pasted.
pub fn Board.add_employer(edit self, card: NameId, employer: Str) {
  require card < @roster.names.size

  // Each name on the card gains that standing employer, and nothing else about any name changes.
  spec before = old @roster.names
  claim @roster.names.size >= before.size
  claim every at, name in @roster.names {
    if at >= before.size {
      name.answer == :unasked and name.card == at and name.standing_employers.is_empty()
    } else if before[at].card == card {
      any id in name.standing_employers {
        @roster.is_called(id, employer, :employer)
          and name == Name { ..before[at], standing_employers: name.standing_employers }
          and only_gains(id, before[at].standing_employers, name.standing_employers)
      }
    } else {
      name == before[at]
    }
  }

  claim every file, was in old @files {
    every row, work in was.contributions {
      now = @files[file].contributions[row]
      if (old @roster).names[work.author].card == card {
        any id in now.employers {
          @roster.is_called(id, employer, :employer) and only_adds(id, work, now)
        }
      } else {
        now == work
      }
    }
  }

  id = @roster.find_or_add(employer, :employer)
  @roster.add_standing_employer(card, id)
  @files = @files.map(file => SourceFile {
    ..file,
    contributions: file.contributions.map(work => {
      is_missing = @roster.names[work.author].card == card and not work.employers.has(id)
      if is_missing { Contribution { ..work, employers: work.employers + [id] } } else { work }
    }),
  })

  prove @files.map(file => file.path) == (old @files).map(file => file.path)
}

// Stops one standing employer of one name. The work that needs them already still does.
pub fn Board.stop_employer(edit self, id: NameId, employer: NameId) {
  require id < @roster.names.size
  spec before = old @roster.names
  spec standing_employers = before[id].standing_employers.filter(other => other != employer)
  claim @files == old @files
  claim @roster.names == before.with_item_at(id, Name { ..before[id], standing_employers })

  @roster.stop_standing_employer(id, employer)
}

spec fn only_adds(employer: NameId, was: Contribution, now: Contribution) -> Bool {
  now.is_rewritten == was.is_rewritten and only_gains(employer, was.employers, now.employers)
}

spec fn only_gains(employer: NameId, was: [NameId], now: [NameId]) -> Bool {
  if was.has(employer) { now == was } else { now == was + [employer] }
}

// --- Rewrites ---

pub fn Board.set_rewritten(edit self, place: Place, is_rewritten: Bool) {
  claim @roster == old @roster
  claim every file, was in old @files {
    every row, work in was.contributions {
      @files[file].contributions[row]
        == if place == Place { file, row } { Contribution { ..work, is_rewritten } } else { work }
    }
  }

  @files[place.file].contributions[place.row].is_rewritten = is_rewritten
}
