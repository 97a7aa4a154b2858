// The open project, and all that's worked out from it.
import ./rules/cards { Card, cards_on }
import ./rules/clearance { component_reports, file_reports }
import ./rules/lookalikes { find_lookalikes }
import ./rules/ranking { ranking }
import ./rules/roster { NameId }
import ./saving

pub live project = saving.project
pub live board = @project.board
pub live cards = cards_on(@board)
pub live shown_cards = Set.of(@cards.keys())
pub live conflicts = @cards.values().filter(card => card.has_conflict)
pub live lookalikes = find_lookalikes(@board, @cards.values(), @project.different_people)
pub live prospects = ranking(@board)
pub live files = file_reports(@board, @project.rewrite_limit)

pub live components =
  component_reports(@files, @project.rewrite_limit).sorted_by(it => -it.tally.total())

// The card that a name from the table is on.
pub fn card_of(id: NameId) -> Card {
  @cards.get(@board.name(id).card) else panic("everyone who has work has a card")
}
