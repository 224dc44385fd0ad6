// The month's rows. Each one opens to show how its fee was divided.
import fields
import icons { Icon }
import time { Date }
import extra/data_table { DataTable }
import widgets/dialog
import ../rules/network { Network }
import ../rules/payout { Entry, Payout }
import ../state/desk
import ../state/preview
import ../text/words
import ./ladder { Ladder }
import ./parts { figure_column, with_plain_spaces }
import ./paste_dialog

data Row {
  position: Int,
  date: Date,
  agent: Text,
  supervisor: Text,
  amount: Int,
  fee: Int,
  company: Int,
}

Row is fields.Fields

fn rows_of(paid: Payout, network: Network) -> List<Row> {
  List.filled_by(paid.credits.size, position => {
    credit = paid.credits[position]
    Row {
      position,
      date: credit.entry.date,
      agent: network.person(credit.entry.agent).name,
      supervisor: words.supervisor(network, credit.line.get(1)),
      amount: credit.entry.amount,
      fee: credit.entry.fee,
      company: credit.split.company,
    }
  })
}

pub view ActivityScreen() {
  var opened: Entry? = none
  var query = data_table.Query {}
  live rows = rows_of(preview.payout, preview.network)
  live columns = [
    data_table.column("date", "Date"),
    data_table.column("agent", "Agent"),
    data_table.column("supervisor", "Reported to", filter: true),
    figure_column("amount", "Amount"),
    figure_column("fee", "Fee"),
    figure_column("company", "Company’s share"),
  ]
  live table = data_table.table(
    @rows,
    row => "{row.position}",
    @columns,
    query: @query,
    default_sort: "date",
    on.query: @query = with_plain_spaces(value),
  )

  <div class="card panel">
    <DataTable table={@table} label="Activity" class="activity" empty={why_empty()}>
      view cell(row, field) {
        match field {
          "date" => "{words.day(row.date)}"
          "agent" => <button
            class="plain row-link"
            aria-label="Fee of {row.agent} on {words.day(row.date)}"
            on.click={@opened = preview.payout.credits.get(row.position)?.entry}
          >
            {row.agent}
          </button>
          "supervisor" => "{row.supervisor}"
          "amount" => "{words.naira(row.amount)}"
          "fee" => "{words.naira(row.fee)}"
          else => "{words.naira(row.company)}"
        }
      }
      view buttons() {
        <button disabled={@rows.is_empty()} on.click={await clear_month()}>
          "Clear the month"
        </button>
        <button class="primary" on.click={paste_dialog.open()}>
          <Icon name={icons.clipboard_paste}/>"Paste activity"
        </button>
      }
    </DataTable>
  </div>
  if @opened is some(entry) { <FeeDialog entry={entry} on.close={@opened = none}/> }
}

fn why_empty() -> Text {
  month = words.month(desk.month)
  if desk.is_cleared {
    return "The rows of {month} were cleared. Its earnings stay as they were."
  }

  "There’s no activity for {month} yet. Paste it from a spreadsheet."
}

view FeeDialog(entry: Entry, on.close) {
  credit = preview.payout.credits.first_where(it => it.entry == entry) else return

  <dialog.Dialog aria-label="How the fee was divided" on.close={on.close()}>
    <div class="panel">
      <hgroup>
        <h2>"A fee of {words.naira(entry.fee)}"</h2>
        <p class="muted">
          "On {words.naira(entry.amount)}, along the line of {words.date(entry.date)}"
        </p>
      </hgroup>
      <Ladder network={preview.network} line={credit.line} split={credit.split}/>
      <footer class="row">
        <button class="ghost danger" on.click={if await remove(entry) { on.close() }}>
          "Remove this row"
        </button>
        <button class="primary end" autofocus on.click={on.close()}>"Close"</button>
      </footer>
    </div>
  </dialog.Dialog>
}

fn remove(entry: Entry) -> Bool {
  await desk.attempt(book => book.without_entry(entry), "Removed the row.")
}

fn clear_month() {
  month = desk.month
  if desk.is_closed and not await confirm_clearing() { return }

  await desk.attempt(
    book => book.with_month_cleared(month),
    "Cleared {words.month(month)}. Undo brings it back.",
  )
}

fn confirm_clearing() -> Bool {
  unsaved = if preview.differs_from_saved { ", without the preview" } else { "" }
  await desk.confirm(
    "Clear {words.month(desk.month)}, which is closed?",
    "Its rows will go, and everyone’s earnings in it will stay for good as they stand now{unsaved}. No money is taken back, and corrections that are due will still come.",
    "Clear its rows",
  )
}
