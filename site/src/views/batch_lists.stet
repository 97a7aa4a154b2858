// The two lists of whom to write to, each to download and then to mark as Asked.
import fields
import icons { Icon }
import extra/data_table { column }
import ../calendar
import ../commands
import ../downloads { download_table }
import ../rules/batches { Mailing, Recipient, next_batch, overdue }
import ../rules/roster { NameId }
import ../state
import ../wording { counted }
import ./parts { CardLink, PlainTable }

const left_out_shown = 5

data Row { card: NameId, name: Text, addresses: Text, lines: Int }
Row is fields.Fields

fn row_for(recipient: Recipient) -> Row {
  Row {
    card: recipient.card.id,
    name: recipient.card.title,
    addresses: recipient.addresses.join("; "),
    lines: recipient.lines,
  }
}

fn download(file_name: Str, rows: [Row]) {
  headings: List<Text> = ["Name", "Addresses", "Lines waiting"]
  download_table(file_name, headings, rows.map(row => [row.name, row.addresses, "{row.lines}"]))
}

pub view BatchLists() {
  live ranked = state.prospects.map(it => Recipient(state.card_of(it.card), it.lines, state.board))
  live batch = next_batch(@ranked, state.project.batch_size)
  live late = overdue(@ranked, state.project.overdue_days, calendar.today)

  <div class="mailings">
    <MailingList title="Next batch" file_name="next-batch.csv" mailing={@batch}>
      "The first "
      <input
        class="limit"
        aria-label="Most cards in a batch"
        inputmode="numeric"
        value={state.project.batch_size}
        on.change={commands.set_batch_size(value)}
      />
      " Unasked cards."
    </MailingList>
    <MailingList title="Overdue" file_name="overdue.csv" mailing={@late}>
      "Asked for at least "
      <input
        class="limit"
        aria-label="Days until a card is overdue"
        inputmode="numeric"
        value={state.project.overdue_days}
        on.change={commands.set_overdue_days(value)}
      />
      " days."
    </MailingList>
  </div>
}

view MailingList(title: Str, file_name: Str, mailing: Mailing, children: view()) {
  var is_shown = false

  live rows = mailing.listed.map(it => row_for(it))

  <section class="card mailing" aria-label={title} tabindex="-1">
    <h2>{title} " " <span class="badge">{counted(@rows.size, "card")}</span></h2>
    <p class="muted">children()</p>
    <div class="row">
      <button
        aria-label="Download CSV: {title}"
        disabled={@rows.is_empty()}
        on.click={download(file_name, @rows)}
      >
        <Icon name={icons.download}/>"Download CSV"
      </button>
      // The key makes the next list's button a new one, so that a double click doesn't mark it too.
      <button
        key={@rows.first()?.card}
        aria-label="Mark as asked today: {title}"
        disabled={@rows.is_empty()}
        on.click={commands.mark_asked(Set.of(@rows.map(row => row.card)))}
      >
        "Mark as asked today"
      </button>
      if not @rows.is_empty() {
        label = if @is_shown { "Hide" } else { "Show who" }
        <button class="link" aria-label="{label}: {title}" on.click={@is_shown = not @is_shown}>
          {label}
        </button>
      }
    </div>
    if not mailing.left_out.is_empty() { <LeftOut recipients={mailing.left_out}/> }
    if @is_shown and not @rows.is_empty() { <Listed title={title} rows={@rows}/> }
  </section>
}

view LeftOut(recipients: List<Recipient>) {
  verb = if recipients.size == 1 { "is" } else { "are" }

  <p class="left-out">
    "{counted(recipients.size, "card")} {verb} left out, for a conflict or no address: "
    for at, recipient in recipients.first_items(left_out_shown) key recipient.card.id {
      if at > 0 { ", " }
      <CardLink card={recipient.card}/>
    }
    if recipients.size > left_out_shown { " and {recipients.size - left_out_shown} more" }
  </p>
}

view Listed(title: Str, rows: List<Row>) {
  live columns = [
    column("name", "Name", sortable: false, cell_class: "wrap"),
    column("addresses", "Addresses", sortable: false, cell_class: "wrap"),
    column("lines", "Lines waiting", sortable: false),
  ]
  live table = data_table.table(rows, row => "{row.card}", @columns)

  <PlainTable table={@table} label={title}/>
}
