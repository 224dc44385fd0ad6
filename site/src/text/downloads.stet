// A month's pay as CSV, for a spreadsheet or a bank's bulk transfer.
import csv
import time { YearMonth }
import ../rules/company
import ../rules/listing
import ../rules/money { Rate, whole }
import ../rules/network { Network }
import ../rules/pay_run { PayRun }
import ../rules/payout { Payout }
import ../rules/statement { Item }

// Kobo and rates are both hundredths, and a spreadsheet wants them with no symbol or commas.
fn number(hundredths: Int) -> Text {
  sign = if hundredths < 0 { "-" } else { "" }
  size = hundredths.abs()
  "{sign}{size / 100}.{(size % 100).zero_pad(2)}"
}

// Excel needs the byte-order mark to read names with accents.
fn finish(take out: csv.Writer) -> Text { "\u{feff}{out.take_text()}" }

// The company has the last row, so the earnings add up to the month's fees.
pub fn totals(network: Network, month: YearMonth, paid: Payout) -> Text {
  var out = csv.Writer.for_people(',')
  out.write_row(["Name", "Role", "Place", "Branch volume", "Rate (%)", "Earned"])
  for id in listing.in_totals(network, month, paid) {
    member = network.person(id)
    out.write_row([
      member.name,
      member.role.label,
      member.place,
      number(paid.volume(id)),
      number(paid.rate(id)),
      number(paid.earned(id)),
    ])
  }

  out.write_row([company.name, "", "", "", "", number(paid.company)])
  finish(out)
}

pub fn payments(network: Network, run: PayRun) -> Text {
  var text = "\u{feff}Name,Earned,Corrections,Debt brought forward,Payment,Debt carried forward\r\n"
  for id in listing.in_pay_run(network, run) {
    figures = [run.earned(id), run.corrected(id), run.brought(id), run.payment(id), run.carried(id)]
    text.add("{name_cell(network.person(id).name)},{figures.map(number).join(",")}\r\n")
  }

  "{text}{company.name},{number(run.earned(none))},{number(run.corrected(none))},,,\r\n"
}

// A Writer puts quotes around every cell of a row that has a minus, so it's given just the name.
fn name_cell(name: Str) -> Text {
  var out = csv.Writer.for_people(',')
  out.write_row([name])
  out.take_text().strip_suffix("\r\n") else panic("a row has a line ending")
}

pub fn statements(network: Network, paid: Payout, is_cleared: Bool = false) -> Text {
  var out = csv.Writer.for_people(',')
  out.write_row([
    "Paid to", "From", "First date", "Last date", "Volume", "Fees", "Rate (%)", "Paid below (%)",
    "Earned",
  ])
  if is_cleared {
    write_cleared(edit out, network, paid)
    return finish(out)
  }

  for id, member in network.people {
    write_items(edit out, network, member.name, paid.rate(id), statement.for_person(paid, id))
  }

  write_items(edit out, network, company.name, whole, statement.for_company(paid))
  finish(out)
}

fn write_items(edit out: csv.Writer, network: Network, payee: Str, rate: Rate, items: [Item]) {
  for item in items {
    figures = [item.volume, item.fees, Int(rate), Int(item.paid_below), item.earned].map(number)
    names: List<Text> = [payee, network.person(item.agent).name, "{item.first}", "{item.last}"]
    out.write_row(names + figures)
  }
}

// One row takes the place of each payee's items, so the earnings still add up to the month's fees.
fn write_cleared(edit out: csv.Writer, network: Network, paid: Payout) {
  source = "Items cleared"
  for id, member in network.people {
    if paid.volume(id) == 0 and paid.earned(id) == 0 { continue }
    (volume, rate, earned) =
      (number(paid.volume(id)), number(paid.rate(id)), number(paid.earned(id)))
    out.write_row([member.name, source, "", "", volume, "", rate, "", earned])
  }

  out.write_row([
    company.name,
    source,
    "",
    "",
    "",
    number(paid.fees()),
    number(whole),
    "",
    number(paid.company),
  ])
}
