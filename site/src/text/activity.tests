import time { Date }
import ../rules/money { Kobo }
import ../testing/builders { march }
import ../testing/pats_cast { ada, bayo, small_network }

const two_rows: List<Entry> = [
  Entry { date: march(9), agent: ada, amount: 125_000, fee: 1_250 },
  Entry { date: march(10), agent: bayo, amount: 5_000, fee: 0 },
]

fn problems(text: Str) -> List<Text> {
  read_pasted(text, small_network()).problems.map(it => "{it.line}: {it.message}")
}

test "rows can be split by tabs, commas or semicolons, with or without a header" {
  text = each(
    "2027-03-09\tAda\t₦1,250\t12.50\n\t\t\t\n10/3/2027\t bayo \t50\t0\n",
    "9/3/27, Ada, 1250, 12.5\r\n\r\n10/3/27, Bayo, 50, 0",
    "Date;Agent;Amount;Fee\n9/3/27;Ada;1250;12.5\n10/3/27;Bayo;50;0",
    "\u{feff}Fee (₦),Ref,Name,Volume,Date\n12.5,a1,Ada,\"1,250\",9 Mar 2027\n0,a2,Bayo,50,10 Mar 2027",
  )

  expect read_pasted(text, small_network()) == Reading { entries: two_rows }
}

test "a sum in quotes can follow a comma and a space, as the page's example and hint suggest" {
  text = each(
    "9/3/27, Ada, \"1,250\", 12.5\n10/3/27, \"Bayo\" , 50, 0",
    "Date\tAgent\tNote\tAmount\tRef\tFee\n9/3/27\tAda\t\t\"1,250\"\t\t12.5\n10/3/27\tBayo\t\t50\t\t0",
  )

  expect read_pasted(text, small_network()) == Reading { entries: two_rows }
}

test "each bad row is reported by its line" {
  text = """
    9/3/27,Ada,100,1

    3/31/27,Ada,100,1
    9/3/27,Adah,100,1
    9/3/27,Ada,lots,1
    9/3/27,Ada,100,-1
    9/3/27,Ada,1,250,12
    Total
    """

  expect problems(text) == [
    "3: “3/31/27” isn’t a date such as 2026-12-31 or 31/12/2026.",
    "4: Nobody in the network is called “Adah”.",
    "5: The amount “lots” isn’t a sum such as 1,250.50, from 0 to ₦100bn.",
    "6: The fee “-1” isn’t a sum such as 1,250.50, from 0 to ₦100bn.",
    "7: This has 5 cells, and needs 4. Put quotes round a sum that has commas.",
    "8: This has 1 cell, and needs 4.",
  ]
}

test "a fee above its amount is a problem, with or without a header" {
  (sums, fee, amount) = each(
    ("30000,6000000", "₦6,000,000.00", "₦30,000.00"),
    ("1,250.50", "₦250.50", "₦1.00"),
    ("100,100.01", "₦100.01", "₦100.00"),
  )
  expect problems("{each("", "Date,Agent,Amount,Fee")}\n1/3/2027,Ada,{sums}")
    == ["2: The fee, {fee}, is more than the amount, {amount}. Are they swapped?"]
}

test "the rows that changed day are counted, whichever way they went" {
  dates = ["2027-03-09T23:00Z", "2027-03-09T22:59Z", "2027-03-09T00:30+02:00", "9/3/27 23:30"]
  reading = read_pasted(dates.map(it => "{it},Ada,100,1").join("\n"), small_network())
  expect reading.entries.map(it => it.date) == [10, 9, 8, 9].map(march) and reading.changed_day == 2
}

test "an impossible time is a problem, and so are zones that disagree" {
  cell = each("31/03/2027 25:70 UTC", "31/03/2027 23:30 WAT UTC", "9999-12-31T23:30Z")
  expect problems("{cell},Ada,100,1")
    == ["1: “{cell}” isn’t a date with a possible time in one zone, such as 31/12/2026 23:30 UTC."]
}

test "a quote that's never closed is a problem, and doesn't swallow the rows after it" {
  expect problems("9/3/27,\"Ada,100,1\n9/3/27,Ada,100,1").size == 1
}

test "two stray quotes don't hide the row between them" {
  text = each(
    "Date\tAgent\tAmount\tFee\tNote\n9/3/27\tAda\t100\t1\t\"\n10/3/27\tBayo\t100\t1\t\"",
    "Note,Date,Agent,Amount,Fee\r\n\"a,9/3/27,Ada,100,1\r\nb\",10/3/27,Bayo,100,1",
    "\n\"9/3/27\tAda\t100\t1\n10/3/27\"\tBayo\t100\t1",
    "\nDate,Agent,Amount,Fee,\"Note\n9/3/27,Ada,100,1,x\"\n10/3/27,Bayo,100,1,y",
  )

  expect problems(text) == ["2: A quote here runs on into the rows below. Take it out."]
}

test "ditto marks don't hide a row, whichever column they're in" {
  column = each(0..=4)
  var rows: List<List<Text>> = [
    ["Date", "Agent", "Amount", "Fee"],
    ["9/3/27", "Ada", "100", "1"],
    ["10/3/27", "Bayo", "100", "1"],
  ]

  for at, note in ["Note", "\"", "\""] { rows[at].insert(column, note) }
  expect problems(rows.map(row => row.join("\t")).join(each("\n", "\r\n")))
    == ["2: A quote here runs on into the rows below. Take it out."]
}

test "ditto marks don't hide a row that has a bad date, or one in a file from an old Mac" {
  text = each(
    "Date,Agent,Amount,Fee,Note\n9/3/27,Ada,100,1,\"\n3/31/27,Bayo,100,1,\"",
    "Date,Agent,Amount,Fee,Note\r9/3/27,Ada,100,1,\"\r10/3/27,Bayo,100,1,\"\r",
  )

  expect problems(text) == ["2: A quote here runs on into the rows below. Take it out."]
}

test "a note can have several lines" {
  text = """
    Date,Agent,Amount,Fee,Note
    9/3/27,Ada,1250,12.5,"Checked on
    11/3/27"
    10/3/27,Bayo,50,0,"Rice, beans, oil,
    salt, yams, eggs"
    """

  expect read_pasted(text, small_network()) == Reading { entries: two_rows }
}

test "a row isn't taken for a header because of its other cells" {
  text = """
    Date,Agent,Amount,Fee,Shift,Role,Basis,Kind
    9/3/27,Ada,1250,12.5,Day,Agent,Value,Fee
    10/3/27,Bayo,50,0,Night,Agent,Value,Fee
    """

  expect read_pasted(text, small_network()) == Reading { entries: two_rows }
}

test "a row whose date is wrong isn't taken for a header" {
  text = """
    Date,Agent,Amount,Fee,Shift,Role,Basis,Kind
    9/3/27,Ada,1250,12.5,Day,Agent,Value,Fee
    31/4/27,Bayo,50,1,Day,Agent,Value,Fee
    """

  expect problems(text) == ["3: “31/4/27” isn’t a date such as 2026-12-31 or 31/12/2026."]
}

test "a percentage isn't taken for the fee" {
  both =
    "Date,Agent,Amount,Fee (%),Fee (with 7.5% VAT)\n9/3/27,Ada,1250,1,12.5\n10/3/27,Bayo,50,0,0"
  expect read_pasted(both, small_network()) == Reading { entries: two_rows }
  expect problems("Date,Agent,Amount,Fee (%)\n9/3/27,Ada,1250,1").size == 1
}

test "a sum in another unit isn't taken for naira" {
  expect problems("Date,Agent,Amount,Fee (kobo)\n9/3/27,Ada,1250,1250")
    == ["1: “Fee (kobo)” may not be in naira. If it is, take out what’s in brackets."]
}

test "it doesn't guess between two columns" {
  expect problems("Date,Agent,Volume,Value,Fee\n9/3/27,Ada,42,125000,1250").first()
    == "1: Either “Volume” or “Value” could be the amount. Rename the one that isn’t."
  expect problems("Date,Name (supervisor),Name (agent),Amount,Fee\n9/3/27,Sade,Ada,10,1").first()
    == "1: Either “Name (supervisor)” or “Name (agent)” could be the agent. Rename the one that isn’t."
}

test "any text can be read, and its problems are on different lines" (text: Text) {
  lines = read_pasted(text, small_network()).problems.map(it => it.line)
  expect Set.of(lines).size == lines.size
}

type Member = Int where 1 <= it <= 5
type Flaw = no_such_day | stranger | negative_fee | unclear_amount | short_row
type Line = sale(Date, Member, Kobo, Kobo) | flawed(Flaw) | blank | header(is_reversed: Bool)

table Layout | separator: Str | ending: Str {
  pasted     | "\t"           | "\n"
  commas     | ","            | "\r\n"
  semicolons | ";"            | "\n"
}

fn flawed_cells(flaw: Flaw) -> List<Text> {
  match flaw {
    :no_such_day => ["29/2/2027", "Ada", "10", "1"]
    :stranger => ["9/3/2027", "Ad", "10", "1"]
    :negative_fee => ["9/3/2027", "Ada", "10", "-1"]
    :unclear_amount => ["9/3/2027", "Ada", "1.250", "1"]
    :short_row => ["9/3/2027", "Ada", "10"]
  }
}

test "each line of a paste becomes its own entry, or its own problem" (
  lines: List<Line>,
  layout: Layout,
) {
  names = ["pat", "SADE", " Sani ", "Ada", "\"Bayo\""]
  var text = ["Date", "Agent", "Amount", "Fee"].join(layout.separator) + layout.ending
  var entries = List<Entry>(), bad_lines = List<Int>(), is_reversed = false
  for at, line in lines {
    var written = List<Text>()
    match line {
      :sale(date, agent, amount, fee) => {
        if fee <= amount or amount == 0 {
          entries.push(Entry { date, agent, amount, fee })
        } else {
          bad_lines.push(at + 2)
        }

        written = [
          "{date.day}/{date.month}/{date.year.zero_pad(4)}",
          names[agent - 1],
          "\"{words.naira(amount)}\"",
          "{fee / 100}.{(fee % 100).zero_pad(2)}",
        ]
      }
      :flawed(flaw) => {
        bad_lines.push(at + 2)
        written = flawed_cells(flaw)
      }
      :blank => {}
      :header(reverses) => (written, is_reversed) = (["Day", "Name", "Value", "Fees"], reverses)
    }

    if is_reversed { written.reverse() }
    text.add(written.join(layout.separator) + layout.ending)
  }

  reading = read_pasted(text, small_network())
  expect reading.entries == entries and reading.problems.map(it => it.line) == bad_lines
}

table Note | cell: Str {
  titled   | "Day"
  ditto    | "\""
  spaced   | " \" "
  opening  | "\"see below"
  closing  | "roll of 5\""
}

type Place = Int where 0 <= it <= 4
type NotedRows = List<(Flaw?, Note)> where it.size <= 4

test "a paste that can be saved has an entry for every line, whatever is wrong with it" (
  lines: NotedRows,
  note_at: Place,
  layout: Layout,
) {
  // The last three columns, with a note of "Day", make a row look like a header.
  var rows: List<List<Text>> = [["Date", "Agent", "Amount", "Fee", "Role", "Basis", "Kind"]]
  rows[0].insert(note_at, "Note")
  for (flaw, note) in lines {
    var row: List<Text> = flaw.map(flawed_cells) else ["9/3/2027", "Ada", "10", "1"]
    row += ["Agent", "Value", "Fee"]
    row.insert(note_at, note.cell)
    rows.push(row)
  }

  text = rows.map(row => row.join(layout.separator)).join(each(layout.ending, "\r"))
  reading = read_pasted(text, small_network())
  if reading.problems.is_empty() {
    expect reading.entries.size == lines.size and lines.all(((flaw, _)) => flaw is none)
  }
}

// The cells are of one sale by Ada, of ₦1,250 for a fee of ₦12.50, as each title would have it.
table Column     | title: Str             | cell: Str {
  date           | "Date"                 | "9/3/27"
  date_settled   | "Date (settled)"       | "10/3/27"
  agent          | "Name (agent)"         | "Ada"
  supervisor     | "Name (supervisor)"    | "Sade"
  amount         | "Value (NGN)"          | "1250"
  count          | "Volume"               | "3"
  thousands      | "Amount (₦'000)"       | "1.25"
  dollars        | "Amount (USD)"         | "0.83"
  fee            | "Fee (incl. 7.5% VAT)" | "12.50"
  fee_in_kobo    | "Fees (in kobo)"       | "1250"
  fee_in_percent | "Fee (in %)"           | "1"
  fee_in_points  | "Fee (bps)"            | "100"
  reference      | "Ref (kobo file)"      | "77"
}

fn read_columns(columns: [Column]) -> Reading {
  (titles, row) = (columns.map(it => it.title), columns.map(it => it.cell))
  read_pasted("{titles.join("\t")}\n{row.join("\t")}", small_network())
}

test "whatever other columns a paste has, it's read rightly or not saved" (
  before: List<Column>,
  after: List<Column>,
) {
  reading = read_columns(before + [Column.date, :agent, :amount, :fee] + after)
  if reading.problems.is_empty() { expect reading.entries == two_rows[..1] }
}

test "a sum in another unit is passed over, and is a problem only if there's none in naira" {
  (other, in_naira) = each(
    (Column.thousands, Column.amount),
    (:dollars, :amount),
    (:fee_in_kobo, :fee),
    (:fee_in_percent, :fee),
    (:fee_in_points, :fee),
  )
  columns: List<Column> = [other, :reference, :date, :agent, :amount, :fee]
  expect read_columns(columns) == Reading { entries: two_rows[..1] }
  expect read_columns(columns.filter(it => it != in_naira)).problems.first()?.line == 1
}

test "a row that failed is to be taken out, whatever else is wrong with it" {
  expect problems("Status,Date,Agent,Amount,Fee\n Reversed ,31/4/27,Adah,-100,")
    == ["2: The status is “Reversed”, so this isn’t a sale. Take the row out."]
}

test "a status column is found in each of two files that were joined" {
  file = "\u{feff}\"Status\",\"Date\",\"Agent\",\"Amount\",\"Fee\"\nFAILED,9/3/27,Ada,100,1\n"
  expect read_pasted(file + file, small_network()).problems.map(it => it.line) == [2, 4]
}

table Spare    | title: Str                       | is_status: Bool {
  status       | "Status"                         | true
  shouted      | " TRANSACTION STATUS "           | true
  oddly_spaced | "transaction \u{a0}Status\u{a0}" | true
  remarked     | "Status (final)"                 | true
  after_a_join | "\u{feff}\"Status\""             | true
  of_the_agent | "Agent status"                   | false
  unknown      | "Result"                         | false
}

table Status | cell: Str             | is_sale: Bool {
  success    | "Success"             | true
  successful | " SUCCESSFUL "        | true
  approved   | "approved\u{a0}"      | true
  completed  | "\"Completed\""       | true
  failed     | "FAILED"              | false
  negated    | "Unsuccessful"        | false
  qualified  | "Approved (reversed)" | false
  cut_short  | "Complete"            | false
  blank      | ""                    | false
  spaces     | "  "                  | false
}

type Spares = List<(Spare, Place)> where it.size <= 2

test "a row is a sale just if each status under its own header is a success" (
  sheets: List<(Spares, List<(Status, Status)>)>,
  layout: Layout,
) {
  var lines = List<Text>(), bad_lines = List<Int>(), sales = 0
  for (spares, statuses) in sheets {
    var titles: List<Text> = ["Date", "Agent", "Amount", "Fee"]
    for (spare, place) in spares { titles.insert(place, spare.title) }
    lines.push(titles.join(layout.separator))

    for (first, second) in statuses {
      var row: List<Text> = ["9/3/27", "Ada", "1250", "12.5"], is_sale = true
      for at, (spare, place) in spares {
        status = [first, second][at]
        row.insert(place, status.cell)
        if spare.is_status and not status.is_sale { is_sale = false }
      }

      lines.push(row.join(layout.separator))
      if is_sale { sales += 1 } else { bad_lines.push(lines.size) }
    }
  }

  reading = read_pasted(lines.join(layout.ending), small_network())
  expect reading.problems.map(it => it.line) == bad_lines
  expect reading.entries == List.filled(sales, two_rows[0])
}
