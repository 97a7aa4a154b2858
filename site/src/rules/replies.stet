// What a table of replies does to the board: which rows count, and why the others are set aside.
import time
import ./board { Board }
import ./fitting { fitting_cards }
import ./outcome { ReplyPaste, is_plain_yes }
import ./reply_table { Reply }
import ./roster { DatedAnswer, NameId, Roster }

pub table Reason | label: Str {
  extra_cells    | "It has too many cells."
  no_card        | "It fits no card."
  several_cards  | "It fits several cards."
  conflict       | "The card's answers conflict."
  no_answer      | "The answer is missing."
  odd_answer     | "The answer isn't a plain yes or no."
  no_date        | "The date is missing."
  odd_date       | "The date isn't written like 2027-01-05."
  future_date    | "The date is after today."
  refused        | "The card is Refused."
  contradicted   | "Another row for this card doesn't say yes."
  agreed_later   | "The card was recorded as Agreed on a later day."
}

type Verdict = counts(NameId, DatedAnswer) | already_recorded | set_aside(Reason)

pub data SetAside { reply: Reply, reason: Reason }

// `answers` has each card that would move. The rows that are set aside have refusals first.
pub data Review {
  answers: Map<NameId, DatedAnswer> = Map(),
  already_recorded: Int = 0,
  set_aside: List<SetAside> = [],
}

// What a row's verdict depends on, apart from the row.
data Facts {
  conflicts: Set<NameId>,
  // The cards that are fitted by a row that says anything but yes.
  doubted: Set<NameId>,
  // The latest day on which a name on each card was recorded as Agreed.
  agreed_on: Map<NameId, time.Date>,
}

// `shown` has the cards that are on the board.
pub fn with_replies(board: Board, replies: [Reply], shown: Set<NameId>, today: time.Date) -> Board {
  spec names = board.roster
  spec paste = ReplyPaste { names, replies, shown, today }
  claim result.files == board.files and paste.results_in(result.roster)

  // A yes needs a plain one that fits that card alone, and no row that may be that card's no. It
  // never comes over a refusal or a conflict.
  claim every id, was in names.names {
    if result.roster.names[id].answer == :agreed and was.answer != :agreed {
      not names.has_refused(id)
        and not names.has_conflict(was.card)
        and (any reply in replies { is_plain_yes(reply) and paste.fits_alone(reply, was.card) })
        and every reply in replies {
          if reply.word == :no { not paste.fits(reply, was.card) }
        }
    }
  }

  // No paste undoes a refusal, or changes its date.
  claim every id, was in names.names {
    if was.answer == :refused { result.roster.names[id] == was }
  }

  var next = copy board
  next.record_each(review(board.roster, replies, shown, today).answers)
  next
}

pub fn review(names: Roster, replies: [Reply], shown: Set<NameId>, today: time.Date) -> Review {
  spec paste = ReplyPaste { names, replies, shown, today }
  claim every card: NameId {
    if result.answers.get(card) is some(given) {
      paste.moves(card, given)
    } else {
      paste.leaves(card)
    }
  }

  // Every row that's set aside is listed, and no other, with the refusals first.
  claim every reply in replies {
    if paste.sets_aside(reply) {
      any row in result.set_aside { row.reply == reply }
    }
  }

  claim every row in result.set_aside { replies.has(row.reply) and paste.sets_aside(row.reply) }
  claim has_refusals_first(result.set_aside)

  judged = verdicts(names, replies, shown, today)
  prove every card: NameId {
    every given: DatedAnswer {
      judged.has(:counts(card, given)) == paste.counts(card, given)
    }
  }

  Review {
    answers: earliest_answers(judged),
    already_recorded: judged.count(verdict => verdict is :already_recorded),
    set_aside: rows_set_aside(replies, judged),
  }
}

spec fn suits(verdict: Verdict, reply: Reply, paste: ReplyPaste) -> Bool {
  match verdict {
    :counts(card, given) => paste.gives(reply, card, given) and paste.may_take(card, given)
    :already_recorded => paste.repeats(reply)
    :set_aside(_) => paste.sets_aside(reply)
  }
}

spec fn Facts.are_true_of(self, paste: ReplyPaste) -> Bool {
  every card: NameId {
    @conflicts.has(card) == paste.names.has_conflict(card)
      and @doubted.has(card) == paste.is_doubted(card)
      and every day: time.Date {
        (@agreed_on.get(card) is some(agreed) and agreed > day) == paste.agreed_after(card, day)
      }
  }
}

fn verdicts(
  names: Roster,
  replies: [Reply],
  shown: Set<NameId>,
  today: time.Date,
) -> List<Verdict> {
  spec paste = ReplyPaste { names, replies, shown, today }
  claim result.size == replies.size
  claim every at, reply in replies { suits(result[at], reply, paste) }

  fitted = fitting_cards(replies.map(reply => reply.who), names, shown)
  facts = Facts {
    conflicts: names.conflicts(),
    doubted: doubted_cards(replies, fitted),
    agreed_on: days_agreed(names),
  }

  var judged = List<Verdict>()
  for at, reply in replies {
    invariant judged.size == at
      and every done in 0..at { suits(judged[done], replies[done], paste) }

    judged.push(verdict_on(reply, fitted[at], names, facts, today))
  }

  judged
}

fn verdict_on(
  reply: Reply,
  cards: [NameId],
  names: Roster,
  facts: Facts,
  today: time.Date,
) -> Verdict {
  claim every paste: ReplyPaste {
    is_this = paste.names == names and paste.today == today and facts.are_true_of(paste)
    if is_this and every card: NameId { cards.has(card) == paste.fits(reply, card) } {
      suits(result, reply, paste)
    }
  }

  if reply.has_extra_cells { return :set_aside(:extra_cells) }
  card = cards.first() else return :set_aside(:no_card)
  if cards.any(other => other != card) { return :set_aside(:several_cards) }
  if facts.conflicts.has(card) { return :set_aside(:conflict) }
  word = reply.word
    else return :set_aside(if reply.answer_cell.is_empty() { :no_answer } else { :odd_answer })

  day = reply.day
    else return :set_aside(if reply.date_cell.is_empty() { :no_date } else { :odd_date })
  if day > today { return :set_aside(:future_date) }

  // With no conflict, every name on the card has this answer.
  current = names.names[card].answer
  if current == word.answer { return :already_recorded }
  match word {
    :yes if current == :refused => :set_aside(:refused)
    :yes if facts.doubted.has(card) => :set_aside(:contradicted)
    :no if facts.agreed_on.get(card) is some(agreed) and agreed > day => :set_aside(:agreed_later)
    else => :counts(card, DatedAnswer { answer: word.answer, day })
  }
}

// A yes with too many cells may be "Yes, if…" that was split at its comma.
fn doubted_cards(replies: [Reply], fitted: [List<NameId>]) -> Set<NameId> {
  require fitted.size == replies.size
  claim every card: NameId {
    result.has(card)
      == any at, reply in replies { not is_plain_yes(reply) and fitted[at].has(card) }
  }

  var cards = Set<NameId>()
  for at, reply in replies {
    if reply.word == :yes and not reply.has_extra_cells { continue }
    for card in fitted[at] { cards.add(card) }
  }

  cards
}

fn days_agreed(names: Roster) -> Map<NameId, time.Date> {
  claim every card, day in result {
    any name in names.names {
      name.card == card and name.answer == :agreed and name.since == day
    }
  }

  claim every name in names.names {
    if name.answer == :agreed and name.since is some(day) {
      result.get(name.card) is some(latest) and day <= latest
    }
  }

  var days = Map<NameId, time.Date>()
  for name in names.names {
    if name.answer == :agreed and name.since is some(day) {
      if days.get(name.card) is some(latest) and latest > day { continue }
      days[name.card] = day
    }
  }

  days
}

// The rows that count for one card all give the same answer, since a no holds back any yes.
fn earliest_answers(judged: [Verdict]) -> Map<NameId, DatedAnswer> {
  claim every card, given in result { judged.has(:counts(card, given)) }
  claim every verdict in judged {
    if verdict is :counts(card, given) {
      result.get(card) is some(first) and first.day <= given.day
    }
  }

  var answers = Map<NameId, DatedAnswer>()
  for verdict in judged {
    :counts(card, given) = verdict else continue
    if answers.get(card) is some(earlier) and earlier.day < given.day { continue }
    answers[card] = given
  }

  answers
}

spec fn has_refusals_first(rows: [SetAside]) -> Bool {
  every at in 1..rows.size {
    if rows[at].reply.word == :no { rows[at - 1].reply.word == :no }
  }
}

fn rows_set_aside(replies: [Reply], judged: [Verdict]) -> List<SetAside> {
  require judged.size == replies.size
  claim has_refusals_first(result)
  claim every at, reply in replies {
    if judged[at] is :set_aside(reason) { result.has(SetAside { reply, reason }) }
  }

  claim every row in result {
    any at, reply in replies { row.reply == reply and judged[at] is :set_aside(_) }
  }

  var rows = List<SetAside>()
  for at, reply in replies {
    if judged[at] is :set_aside(reason) { rows.push(SetAside { reply, reason }) }
  }

  rows.filter(row => row.reply.word == :no) + rows.filter(row => row.reply.word != :no)
}
