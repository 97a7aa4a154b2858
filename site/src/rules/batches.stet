// Whom to write to: the next batch of people who haven't been asked, and those who are overdue.
import time
import unicode
import ./board { Board }
import ./cards { Card }
import ./identity { address_in }

// `lines` are those that are waiting for their consent.
pub data Recipient { card: Card, addresses: List<Text>, lines: Int }

// The cards that are left out have a conflict or no address, and so have to be handled by hand.
pub data Mailing { listed: List<Recipient>, left_out: List<Recipient> }

pub fn Recipient.new(card: Card, lines: Int, board: Board) -> Recipient {
  claim result.card == card and result.lines == lines

  var addresses = Map<Text, Text>()
  for id in card.names {
    if address_in(board.name(id).text) is some(address) {
      _ = addresses.get_or_insert(unicode.name_key(address), address)
    }
  }

  Recipient { card, addresses: addresses.values(), lines }
}

fn Recipient.can_be_listed(self) -> Bool { not @card.has_conflict and not @addresses.is_empty() }

fn mailing_to(wanted: [Recipient]) -> Mailing {
  Mailing {
    listed: wanted.filter(it => it.can_be_listed()),
    left_out: wanted.filter(it => not it.can_be_listed()),
  }
}

// Both lists keep the order of `ranked`.
pub fn next_batch(ranked: [Recipient], size: u32) -> Mailing {
  spec unasked = ranked.filter(it => it.card.answer == :unasked)
  spec reachable = unasked.filter(it => not it.card.has_conflict and it.addresses.size > 0)
  claim result.listed == reachable[..min(reachable.size, size)]
  claim result.left_out == unasked.filter(it => it.card.has_conflict or it.addresses.size == 0)

  var mailing = mailing_to(ranked.filter(it => it.card.answer == :unasked))
  mailing.listed.truncate(size)
  mailing
}

pub fn overdue(ranked: [Recipient], days: u32, today: time.Date?) -> Mailing {
  spec late = ranked.filter(
    it => it.card.answer == :asked
      and it.card.since is some(day)
      and today is some(now)
      and now.day_number() - day.day_number() >= days
  )
  claim result.listed == late.filter(it => not it.card.has_conflict and it.addresses.size > 0)
  claim result.left_out == late.filter(it => it.card.has_conflict or it.addresses.size == 0)

  mailing_to(ranked.filter(it => it.card.answer == :asked and has_waited(it.card, days, today)))
}

fn has_waited(card: Card, days: u32, today: time.Date?) -> Bool {
  time.days_between(card.since else return false, today else return false) >= days
}
