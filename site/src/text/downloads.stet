// A month's pay as CSV, for a spreadsheet or a bank's bulk transfer.
import csv
import time { YearMonth }
import ../rules/company
import ../rules/listing
import ../rules/money { Rate, whole }
import ../rules/network { Network }
import ../rules/pay_run { PayRun }
import ../rules/payout { Payout }
import ../rules/statement { Item }

// Kobo and rates are both hundredths, and a spreadsheet wants them with no symbol or commas.
fn number(hundredths: Int) -> Text {
  sign = if hundredths < 0 { "-" } else { "" }
  size = hundredths.abs()
  "{sign}{size / 100}.{(size % 100).zero_pad(2)}"
}

// Excel needs the byte-order mark to read names with accents.
fn as_file(rows: Str) -> Text { "\u{feff}{rows}" }

// The company has the last row, so the earnings add up to the month's fees.
pub fn totals(network: Network, month: YearMonth, paid: Payout) -> Text {
  var out = csv.Writer.for_people(',')
  out.write_row(["Name", "Role", "Place", "Branch volume", "Rate (%)", "Earned"])
  for id in listing.in_totals(network, month, paid) {
    member = network.person(id)
    out.write_row([
      member.name,
      member.role.label,
      member.place,
      number(paid.volume(id)),
      number(paid.rate(id)),
      number(paid.earned(id)),
    ])
  }

  out.write_row([company.name, "", "", "", "", number(paid.company)])
  as_file(out.take_text())
}

pub fn payments(network: Network, run: PayRun) -> Text {
  var rows = ""
  add_payment_row(edit rows, "Name", [
    "Earned",
    "Corrections",
    "Debt brought forward",
    "Payment",
    "Debt carried forward",
  ])
  for id in listing.in_pay_run(network, run) {
    figures = [run.earned(id), run.corrected(id), run.brought(id), run.payment(id), run.carried(id)]
    add_payment_row(edit rows, network.person(id).name, figures.map(number))
  }

  add_payment_row(edit rows, company.name, [
    number(run.earned(none)), number(run.corrected(none)), "", "", "",
  ])
  as_file(rows)
}

// A Writer for people stops a name from running as a formula, but it quotes the sums in a row that
// has a minus. So it's given just the name, and the other cells are written exactly.
fn add_payment_row(edit rows: Text, name: Str, cells: [Text]) {
  var out = csv.Writer.for_people(',')
  out.write_row([name])
  rows.add(out.take_text().strip_suffix("\r\n") else panic("a row has a line ending"))
  rows.push(',')
  csv.add_exact_row(edit rows, cells, ',')
}

pub fn statements(network: Network, paid: Payout) -> Text {
  var out = csv.Writer.for_people(',')
  out.write_row([
    "Paid to", "From", "First date", "Last date", "Volume", "Fees", "Rate (%)", "Paid below (%)",
    "Earned",
  ])
  if paid.is_cleared {
    write_cleared(edit out, network, paid)
  } else {
    write_itemized(edit out, network, paid)
  }

  as_file(out.take_text())
}

fn write_itemized(edit out: csv.Writer, network: Network, paid: Payout) {
  for id, member in network.people {
    write_items(edit out, network, member.name, paid.rate(id), statement.for_person(paid, id))
  }

  write_items(edit out, network, company.name, whole, statement.for_company(paid))
}

fn write_items(edit out: csv.Writer, network: Network, payee: Str, rate: Rate, items: [Item]) {
  for item in items {
    figures = [item.volume, item.fees, Int(rate), Int(item.paid_below), item.earned].map(number)
    names: List<Text> = [payee, network.person(item.agent).name, "{item.first}", "{item.last}"]
    out.write_row(names + figures)
  }
}

// One row takes the place of each payee's items, so the earnings still add up to the month's fees.
fn write_cleared(edit out: csv.Writer, network: Network, paid: Payout) {
  source = "Items cleared"
  for id, member in network.people {
    if paid.volume(id) == 0 and paid.earned(id) == 0 { continue }
    (volume, rate, earned) =
      (number(paid.volume(id)), number(paid.rate(id)), number(paid.earned(id)))
    out.write_row([member.name, source, "", "", volume, "", rate, "", earned])
  }

  out.write_row([
    company.name,
    source,
    "",
    "",
    "",
    number(paid.fees()),
    number(whole),
    "",
    number(paid.company),
  ])
}
