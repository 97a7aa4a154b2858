// The ranking of whom to ask next.
import fields
import extra/data_table { DataTable, column }
import ../commands
import ../rules/answer { Answer }
import ../rules/roster { NameId }
import ../state
import ./batch_lists { BatchLists }
import ./parts { AnswerLabel, Who }

data Row {
  card: NameId,
  rank: Int,
  name: Text,
  answer: Answer,
  components: Text,
  files: Int,
  lines: Int,
}

Row is fields.Fields

pub view AskNext() {
  live rows = List.filled_by(state.prospects.size, at => {
    prospect = state.prospects[at]
    card = state.card_of(prospect.card)
    Row {
      card: card.id,
      rank: at + 1,
      name: card.title,
      answer: card.answer,
      components: prospect.components.join(", "),
      files: prospect.files,
      lines: prospect.lines,
    }
  })

  live columns = [
    column("rank", "Rank", width: 80, cell_class: "wide-only", searchable: false),
    column("name", "Who"),
    column("components", "Components unlocked", cell_class: "wrap"),
    column("files", "Files unlocked", searchable: false),
    column("lines", "Lines waiting", searchable: false),
    column("answer", "So far"),
    data_table.actions_column("Next step", width: 140),
  ]
  live table = data_table.table(@rows, row => "{row.card}", @columns, default_sort: "rank")

  <BatchLists/>
  <p class="muted">
    "Ranked by what one yes would clear by itself: whole components first, then files, and then the "
    "lines that are waiting for it."
  </p>
  <DataTable table={@table} label="Whom to ask next" empty="There's nobody left to ask.">
    view cell(row, field) {
      card = state.cards.get(row.card) else return
      match field {
        "name" => <Who card={card}/>
        "components" => if not row.components.is_empty() {
          <span class="badge success">{row.components}</span>
        }
        "lines" => "{row.lines.with_commas()}"
        "answer" => <AnswerLabel answer={card.answer} since={card.since}/>
        "actions" => if card.has_conflict {
          <span class="badge danger">"Answers conflict"</span>
        } else if card.answer == :unasked {
          <button
            class="small"
            aria-label="Mark as asked: {card.title}"
            on.click={commands.record(card.id, :asked)}
          >
            "Mark as asked"
          </button>
        }
        else => "{@table.cell_text(row, field)}"
      }
    }
  </DataTable>
}
