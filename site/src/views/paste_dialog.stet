// Takes a month's activity. Nothing is added until every row can be read, and each month that
// already has rows has a choice, so that nobody's pay is left out or wiped out unnoticed.
import time { YearMonth }
import uploads
import widgets/dialog
import widgets/toasts
import ../rules/book { months_of }
import ../rules/paste { Choice, Choices }
import ../rules/payout { Entry }
import ../state/desk
import ../text/activity
import ../text/words
import ./parts { Problems }

var is_open = false

// The text outlasts the dialog, so that a missing agent can be added without losing it.
var pasted = ""

var choices = Choices()

pub fn open() { (@is_open, @choices) = (true, Choices()) }

// The choices were made for the old text, so they go with it.
fn set_text(text: Str) { (@pasted, @choices) = (text, Choices()) }

action read_file(file: File) {
  restart if running

  text = await Files.read_text(file)
    else return toasts.show("That file isn’t text. Save it as CSV UTF-8.", kind: :error)
  set_text(text)
}

pub view PasteDialog() {
  if @is_open {
    <dialog.Dialog
      class="wide-dialog"
      aria-label="Paste a month’s activity"
      on.close={@is_open = false}
    >
      <PasteForm/>
    </dialog.Dialog>
  }
}

view PasteForm() {
  live reading = activity.read_pasted(@pasted, desk.book.network)
  live months = months_of(@reading.entries)
  live is_read = @reading.problems.is_empty() and not @reading.entries.is_empty()
  live undecided = @months.filter(month => paste.choice_for(desk.book, month, @choices) is none)
  live is_ready = @is_read and @undecided.is_empty()

  <form class="panel" on.submit={if @is_ready { await save(@reading.entries) }}>
    <h2>"Paste a month’s activity"</h2>
    <p class="muted">
      "Copy four columns from a spreadsheet: date, agent, amount and fee. A row can be one transaction or a day’s total. With a header row, the columns can be in any order."
    </p>
    <textarea
      class="pasted"
      aria-label="Rows"
      autofocus
      spellcheck="false"
      wrap="off"
      placeholder="05/12/2026, Emeka Obi, 250000, 1875.50"
      value={@pasted}
      on.input={set_text(value)}
    ></textarea>
    if @is_read {
      if @reading.changed_day > 0 {
        <p class="changed-day warning">
          "{@reading.changed_day.with_noun("row", "rows")} changed day, to the date in Lagos."
        </p>
      }
      <ul class="months bare">
        for month in @months key month { <MonthRead month={month} entries={@reading.entries}/> }
      </ul>
      if @undecided.any(month => paste.state_of(desk.book, month) == :has_rows) {
        <p class="warning">{words.refusal(:no_choice)}</p>
      }
    }
    <Problems problems={@reading.problems}/>
    <footer class="row">
      <uploads.FileButton
        type="button"
        class="ghost"
        accept=".csv,.tsv,.txt"
        multiple={false}
        on.files={for file in value { read_file(file) }}
      >
        "Open a CSV file"
      </uploads.FileButton>
      <button type="button" class="end" on.click={@is_open = false}>"Cancel"</button>
      <button class="primary" disabled={not @is_ready}>"Save activity"</button>
    </footer>
  </form>
}

view MonthRead(month: YearMonth, entries: List<Entry>) {
  rows = entries.filter(entry => entry.date.year_month() == month)
  dates = rows.map(entry => entry.date)
  days = words.days(dates.min() else return, dates.max() else return)
  state = paste.state_of(desk.book, month)

  <li>
    <p>
      <strong>"{words.month(month)}: "</strong>
      "{rows.size.with_noun("pasted row", "pasted rows")} for {days}, with {words.naira(rows.sum(it => Int(it.amount)))} of volume and {fees_of(rows)} in fees."
    </p>
    match state {
      :empty => {}
      :has_rows => {
        had = desk.book.entries_in(month)
        <p>
          "It already has {had.size.with_noun("saved row", "saved rows")}, with {fees_of(had)} in fees."
        </p>
      }
      :cleared => <p class="warning">
        "It was closed and cleared, so its pasted rows can only be dropped."
      </p>
    }
    if not state.options.is_empty() {
      <fieldset aria-label={words.month(month)}>
        for choice in state.options {
          <label>
            <input
              type="radio"
              name="month-{month.year}-{month.month}"
              value={choice.name}
              checked={@choices.get(month) == choice}
              on.change={@choices[month] = choice}
            />
            {label_for(choice)}
          </label>
        }
      </fieldset>
    }
  </li>
}

fn fees_of(rows: [Entry]) -> Text { words.naira(rows.sum(it => Int(it.fee))) }

table label_for(choice: Choice) -> Str {
  :replace     => "Replace its saved rows"
  :add         => "Add to its saved rows"
  :leave_alone => "Leave it alone, and drop its pasted rows"
}

fn save(entries: List<Entry>) {
  chosen = copy @choices
  saving = paste.rows_to_save(desk.book, entries, chosen)
  done = "Saved {saving.size.with_noun("row", "rows")} of activity."
  if not await desk.attempt(book => paste.apply(book, entries, chosen), done) { return }

  months = months_of(saving)
  if not months.has(desk.month) and months.last() is some(latest) {
    desk.go_to(desk.middle_of(latest))
  }

  (@pasted, @is_open) = ("", false)
}
