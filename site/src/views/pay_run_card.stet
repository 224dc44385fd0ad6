// The pay run of a closed month, or a draft of it with the button that closes the month.
import browser
import fields
import icons { Icon }
import extra/data_table
import ../rules/closing
import ../rules/company
import ../rules/listing
import ../rules/pay_run { PayRun }
import ../rules/person { Id }
import ../state/desk
import ../state/preview
import ../text/downloads
import ../text/words
import ./parts { Gain, figure_column }
import ./statement_dialog

pub view PayRunCard() {
  <div class="card panel pay-run">
    <header class="row">
      <hgroup>
        <h2>{words.pay_run_title(is_draft: preview.is_draft)}</h2>
        <p class="muted">
          if preview.pay_run is some(run) {
            "{who_is_paid(run)} {what_the_company_gets(run)}"
          } else {
            "{words.not_next(closing.next_month(desk.book))}"
          }
        </p>
      </hgroup>
      if preview.pay_run is not none { <Buttons/> }
    </header>
    if preview.is_draft and preview.is_open {
      <p class="warning">"Confirm or discard the preview before you close the month."</p>
    }
    if preview.pay_run is some(run) { <Payments run={run}/> }
  </div>
}

view Buttons() {
  <div class="row">
    <button on.click={download_payments()}>
      <Icon name={icons.download}/>"Download the pay run"
    </button>
    if preview.is_draft {
      <button class="primary" disabled={preview.is_open} on.click={await ask_to_close()}>
        <Icon name={icons.lock}/>"Close {words.month(desk.month)}"
      </button>
    }
  </div>
}

// A draft's file is named as one, so that it isn't paid out by mistake.
pub fn download_payments() {
  run = preview.pay_run else return
  suffix = if preview.is_draft { "-draft{preview.file_suffix}" } else { "" }
  text = downloads.payments(desk.book.network, run)
  Files.download(File([text], "pay-run-{run.month}{suffix}.csv"))
}

fn who_is_paid(run: PayRun) -> Text {
  payments = run.payments(desk.book.network.people.keys())
  if payments.is_empty() { return "It pays nobody." }

  "It pays {payments.size.with_noun("person", "people")} a total of {words.naira(payments.sum())}."
}

fn what_the_company_gets(run: PayRun) -> Text {
  corrected = run.corrected(none)
  corrections = if corrected == 0 {
    "no corrections"
  } else {
    "corrections of {words.gain(corrected)}"
  }

  "{company.name} earns {words.naira(run.earned(none))}, with {corrections}."
}

fn ask_to_close() {
  run = copy preview.pay_run else return
  month = run.month
  if await desk.confirm(
    "Close {words.month(month)}?",
    "{who_is_paid(run)} Its pay run won’t change after this, and corrections will go through later ones.",
    "Close the month",
  ) {
    await desk.attempt(book => closing.close(book, month), "Closed {words.month(month)}.")
  }
}

data Row {
  id: Id,
  name: Text,
  earned: Int,
  corrections: Int,
  brought: Int,
  payment: Int,
  carried: Int,
}

Row is fields.Fields

view Payments(run: PayRun) {
  live rows = listing.in_pay_run(desk.book.network, run).map(id => Row {
    id,
    name: desk.book.network.person(id).name,
    earned: run.earned(id),
    corrections: run.corrected(id),
    brought: run.brought(id),
    payment: run.payment(id),
    carried: run.carried(id),
  })

  live columns = [
    data_table.column("name", "Name"),
    figure_column("earned", "Earned"),
    figure_column("corrections", "Corrections"),
    figure_column("brought", "Debt brought forward"),
    figure_column("payment", "Payment"),
    figure_column("carried", "Debt carried forward"),
  ]
  live table =
    data_table.table(@rows, row => "{row.id}", @columns, default_sort: "-payment", is_paged: false)

  <data_table.Table
    table={@table}
    label="Payments"
    class="payments"
    empty={words.nobody_listed(desk.book.network)}
  >
    view cell(row, field) {
      match field {
        "name" => <button
          class="plain row-link"
          aria-label="Pay of {row.name}"
          on.click={statement_dialog.open(payee: row.id)}
        >
          {row.name}
        </button>
        "earned" => "{words.naira(row.earned)}"
        "corrections" => <Gain kobo={row.corrections}/>
        "brought" => "{words.naira(row.brought)}"
        "payment" => <strong>{words.naira(row.payment)}</strong>
        else => "{words.naira(row.carried)}"
      }
    }
  </data_table.Table>
}
