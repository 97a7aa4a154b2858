// Where a request for consent stands. Each answer is a column of the board.

// When the names on one card differ, the card sits under the answer that has the most `weight`. A
// refusal outweighs everything and an agreement nothing. An address that may still work outweighs
// one that doesn't.
pub table Answer | label: Str    | weight: Int {
  unasked        | "Unasked"     | 2
  asked          | "Asked"       | 3
  agreed         | "Agreed"      | 0
  refused        | "Refused"     | 4
  unreachable    | "Unreachable" | 1
}

pub fn weightier(first: Answer, second: Answer) -> Answer {
  claim (result == :agreed) == (first == :agreed and second == :agreed)
  claim (result == :refused) == (first == :refused or second == :refused)
  claim result == first or result == second

  if second.weight > first.weight { second } else { first }
}
