// What a paste of replies has to do. None of this runs. replies.stet is proved to do it.
import time
import ./fitting { fits }
import ./reply_table { Reply }
import ./roster { DatedAnswer, NameId, Roster }

// `shown` has the cards that are on the board.
pub spec data ReplyPaste { names: Roster, replies: [Reply], shown: Set<NameId>, today: time.Date }

pub spec fn is_plain_yes(reply: Reply) -> Bool { reply.word == :yes and not reply.has_extra_cells }

pub spec fn ReplyPaste.fits(self, reply: Reply, card: NameId) -> Bool {
  fits(reply.who, card, @names, @shown)
}

pub spec fn ReplyPaste.fits_alone(self, reply: Reply, card: NameId) -> Bool {
  @fits(reply, card) and every other: NameId {
    if @fits(reply, other) { other == card }
  }
}

// A well-formed row that gives this answer for just this card, which has no conflict.
pub spec fn ReplyPaste.gives(self, reply: Reply, card: NameId, given: DatedAnswer) -> Bool {
  card < @names.names.size
    and @fits_alone(reply, card)
    and not @names.has_conflict(card)
    and not reply.has_extra_cells
    and reply.word?.answer == given.answer
    and reply.day == given.day
    and given.day <= @today
}

pub spec fn ReplyPaste.is_doubted(self, card: NameId) -> Bool {
  any reply in @replies { @fits(reply, card) and not is_plain_yes(reply) }
}

pub spec fn ReplyPaste.agreed_after(self, card: NameId, day: time.Date) -> Bool {
  any name in @names.names {
    name.card == card and name.answer == :agreed and name.since is some(since) and since > day
  }
}

// The answer is news to the card. A yes mustn't come over a refusal or be doubted by another row,
// and a no mustn't be older than the card's yes.
pub spec fn ReplyPaste.may_take(self, card: NameId, given: DatedAnswer) -> Bool {
  if card >= @names.names.size or @names.names[card].answer == given.answer { return false }
  if given.answer == :agreed {
    @names.names[card].answer != :refused and not @is_doubted(card)
  } else {
    not @agreed_after(card, given.day)
  }
}

// The row gives the answer that its card has already.
pub spec fn ReplyPaste.repeats(self, reply: Reply) -> Bool {
  reply.word is some(word) and reply.day is some(day) and any card, name in @names.names {
    @gives(reply, card, DatedAnswer { answer: word.answer, day }) and name.answer == word.answer
  }
}

pub spec fn ReplyPaste.sets_aside(self, reply: Reply) -> Bool {
  every card: NameId {
    every given: DatedAnswer {
      if @gives(reply, card, given) {
        @names.names[card].answer != given.answer and not @may_take(card, given)
      }
    }
  }
}

pub spec fn ReplyPaste.counts(self, card: NameId, given: DatedAnswer) -> Bool {
  @may_take(card, given) and any reply in @replies { @gives(reply, card, given) }
}

// The rows that count for a card all give one answer, and this has the earliest of their dates.
pub spec fn ReplyPaste.moves(self, card: NameId, given: DatedAnswer) -> Bool {
  @counts(card, given) and every other: DatedAnswer {
    if @counts(card, other) { given.answer == other.answer and given.day <= other.day }
  }
}

pub spec fn ReplyPaste.leaves(self, card: NameId) -> Bool {
  every given: DatedAnswer { not @counts(card, given) }
}

pub spec fn ReplyPaste.results_in(self, after: Roster) -> Bool {
  after.names.size == @names.names.size and every id, was in @names.names {
    (@leaves(was.card) and after.names[id] == was) or any given: DatedAnswer {
      @moves(was.card, given) and after.names[id] == @names.as_recorded(id, given.answer, given.day)
    }
  }
}

spec fn has_rows_of(replies: [Reply], others: [Reply]) -> Bool {
  every other in others {
    any reply in replies { reply == Reply { ..other, line: reply.line } }
  }
}

proof fn counts_in_any_order(
  paste: ReplyPaste,
  other: ReplyPaste,
  card: NameId,
  given: DatedAnswer,
) {
  require other.names == paste.names
    and identical(other.shown, paste.shown)
    and other.today == paste.today
  require has_rows_of(paste.replies, other.replies) and has_rows_of(other.replies, paste.replies)
  claim if paste.counts(card, given) { other.counts(card, given) }
}

// The same rows give the same answers, in whatever order they come and however often each does.
pub proof fn any_order_does_the_same(
  paste: ReplyPaste,
  replies: [Reply],
  one: Roster,
  two: Roster,
) {
  spec other = ReplyPaste { ..paste, replies }

  require has_rows_of(paste.replies, replies) and has_rows_of(replies, paste.replies)
  require paste.results_in(one) and other.results_in(two)

  claim one == two

  prove every card: NameId {
    every given: DatedAnswer { paste.counts(card, given) == other.counts(card, given) }
  } by {
    // What counts in either order counts in the other.
    counts_in_any_order(paste, other, card, given)
    counts_in_any_order(other, paste, card, given)
  }
}

proof fn nothing_counts_twice(paste: ReplyPaste, once: Roster, card: NameId, given: DatedAnswer) {
  spec again = ReplyPaste { ..paste, names: once }

  require paste.results_in(once)

  claim not again.counts(card, given)

  // No name's card has changed.
  prove every id, was in paste.names.names { once.names[id].card == was.card }

  // Nor have its texts, so each row fits the same cards.
  prove once.has_texts_of(paste.names)
  prove every reply: Reply {
    every other: NameId { again.fits(reply, other) == paste.fits(reply, other) }
  }

  if not again.counts(card, given) { return }

  // A card that stayed is judged as before. One that moved is Refused, or is Agreed and has no no.
  if paste.leaves(card) {
    prove every id, was in paste.names.names {
      if was.card == card { once.names[id] == was }
    }

    prove again.agreed_after(card, given.day) == paste.agreed_after(card, given.day)
    prove once.has_conflict(card) == paste.names.has_conflict(card)
    prove paste.may_take(card, given)
    prove every reply in paste.replies {
      if again.gives(reply, card, given) { paste.gives(reply, card, given) }
    }

    prove paste.counts(card, given)
  } else {
    prove any first: DatedAnswer {
      paste.counts(card, first) and once.names[card].answer == first.answer
    }

    prove once.names[card].answer is :agreed | :refused
    prove if once.names[card].answer == :agreed { not paste.is_doubted(card) }
    prove if given.answer != :agreed { again.is_doubted(card) }
  }
}

pub proof fn a_second_paste_changes_nothing(paste: ReplyPaste, once: Roster, twice: Roster) {
  spec again = ReplyPaste { ..paste, names: once }

  require paste.results_in(once) and again.results_in(twice)

  claim twice == once

  prove every card: NameId {
    every given: DatedAnswer { not again.counts(card, given) }
  } by {
    nothing_counts_twice(paste, once, card, given)
  }
}
