// Takes a month's activity. Nothing is added until every row can be read, so that nobody's pay is
// left out unnoticed.
import time { YearMonth }
import uploads
import widgets/dialog
import widgets/toasts
import ../rules/book
import ../rules/payout { Entry }
import ../state/desk
import ../text/activity
import ../text/words
import ./parts { Problems }

var is_open = false

// The text outlasts the dialog, so that a missing agent can be added without losing it.
var pasted = ""

pub fn open() { @is_open = true }

action read_file(file: File) {
  restart if running

  @pasted = await Files.read_text(file)
    else return toasts.show("That file isn’t text. Save it as CSV UTF-8.", kind: :error)
}

pub view PasteDialog() {
  if @is_open {
    <dialog.Dialog
      class="wide-dialog"
      aria-label="Paste a month’s activity"
      on.close={@is_open = false}
    >
      <PasteForm/>
    </dialog.Dialog>
  }
}

view PasteForm() {
  var keeps_old_rows = false
  live reading = activity.read_pasted(@pasted, desk.ledger.network)
  live months = book.months_of(@reading.entries)
  live is_ready = @reading.problems.is_empty() and not @reading.entries.is_empty()

  <form class="panel" on.submit={if @is_ready { save(@reading.entries, @keeps_old_rows) }}>
    <h2>"Paste a month’s activity"</h2>
    <p class="muted">
      "Copy four columns from a spreadsheet: date, agent, amount and fee. A row can be one transaction or a day’s total. With a header row, the columns can be in any order."
    </p>
    <textarea
      class="pasted"
      aria-label="Rows"
      autofocus
      spellcheck="false"
      wrap="off"
      placeholder="05/12/2026, Emeka Obi, 250000, 1875.50"
      value={edit @pasted}
    ></textarea>
    if @is_ready {
      <ul class="months bare">
        for month in @months key month {
          <MonthRead month={month} entries={@reading.entries} keeps_old_rows={@keeps_old_rows}/>
        }
      </ul>
      if @months.any(month => not desk.ledger.entries_in(month).is_empty()) {
        <label>
          <input type="checkbox" checked={edit @keeps_old_rows}/>
          "Keep the rows that are already there"
        </label>
      }
    }
    <Problems problems={@reading.problems}/>
    <footer class="row">
      <uploads.FileButton
        type="button"
        class="ghost"
        accept=".csv,.tsv,.txt"
        multiple={false}
        on.files={for file in value { read_file(file) }}
      >
        "Open a CSV file"
      </uploads.FileButton>
      <button type="button" class="end" on.click={@is_open = false}>"Cancel"</button>
      <button class="primary" disabled={not @is_ready}>"Save activity"</button>
    </footer>
  </form>
}

view MonthRead(month: YearMonth, entries: List<Entry>, keeps_old_rows: Bool) {
  rows = entries.filter(entry => entry.date.year_month() == month)
  dates = rows.map(entry => entry.date)
  days = words.days(dates.min() else return, dates.max() else return)
  old_count = desk.ledger.entries_in(month).size

  <li>
    <strong>"{words.month(month)}: "</strong>
    "{rows.size.with_noun("row", "rows")} for {days}, with {words.naira(rows.sum(it => Int(it.amount)))} of volume and {words.naira(rows.sum(it => Int(it.fee)))} in fees."
    if old_count > 0 and not keeps_old_rows {
      <strong class="warning">
        " This replaces the {old_count.with_noun("row", "rows")} already there."
      </strong>
    }
  </li>
}

fn save(entries: List<Entry>, keeps_old_rows: Bool) {
  done = "Saved {entries.size.with_noun("row", "rows")} of activity."
  if not desk.attempt(it => it.with_paste(entries, keeps_old_rows), done) { return }

  months = book.months_of(entries)
  if not months.has(desk.month) and months.last() is some(latest) {
    desk.go_to(desk.middle_of(latest))
  }

  (@pasted, @is_open) = ("", false)
}
