// Reads a month's activity, as it's pasted from a spreadsheet or a CSV file.
import csv
import time { Date }
import unicode
import ../rules/directory { Directory }
import ../rules/network { Network }
import ../rules/payout { Entry }
import ../rules/person { Id }
import ../rules/spelling
import ./cells { Problem }
import ./header { Columns }
import ./words

// `changed_day` counts the entries whose date in Lagos isn't the one that was written.
pub data Reading { entries: List<Entry> = [], problems: List<Problem> = [], changed_day: Int = 0 }

data Sale { entry: Entry, written_date: Date }

data BadRow { message: Text }

fn not_a_date(cell: Str) -> BadRow {
  if cell.has(':') {
    BadRow {
      message: "“{cell}” isn’t a date with a possible time in one zone, such as 31/12/2026 23:30 UTC.",
    }
  } else {
    BadRow { message: "“{cell}” isn’t a date such as 2026-12-31 or 31/12/2026." }
  }
}

fn not_a_sum(column: Str, cell: Str) -> BadRow {
  BadRow { message: "The {column} “{cell}” isn’t a sum such as 1,250.50, from 0 to ₦100bn." }
}

fn agent_called(name: Str, by_name: Directory) -> Id {
  match by_name.find(name) {
    :one(id) => id
    :several => fail BadRow { message: "Two people are called “{name}”. Rename one of them." }
    :nobody => fail BadRow { message: "Nobody in the network is called “{name}”." }
  }
}

fn not_a_sale(status: Str) -> BadRow {
  given = if status.is_empty() { "blank" } else { "“{status}”" }
  BadRow { message: "The status is {given}, so this isn’t a sale. Take the row out." }
}

fn is_success(status: Str) -> Bool {
  spelling.key(status) is "success" | "successful" | "approved" | "completed"
}

fn read_row(row: [Text], columns: Columns, by_name: Directory) -> Sale {
  claim if succeeds {
    every at in columns.statuses { row.get(at) is some(status) and is_success(status) }
  }

  claim if succeeds {
    (result.entry.fee <= result.entry.amount or result.entry.amount == 0)
      and any _, found in by_name.matches { found == :one(result.entry.agent) }
  }

  // An unquoted 1,250 is two cells, and reading on would take its second half for the fee.
  if row.size != columns.count {
    hint = if row.size > columns.count { " Put quotes round a sum that has commas." } else { "" }
    fail BadRow {
      message: "This has {row.size.with_noun("cell", "cells")}, and needs {columns.count}.{hint}",
    }
  }

  // This comes first, since a row that has to go needn't be mended.
  for at in columns.statuses {
    if not is_success(row[at]) { fail not_a_sale(unicode.trim(row[at])) }
  }

  (date, name) = (row[columns.date].trim(), row[columns.agent].trim())
  (amount, fee) = (row[columns.amount].trim(), row[columns.fee].trim())
  dates = cells.dates(date) else fail not_a_date(date)
  entry = Entry {
    date: dates.in_lagos,
    agent: agent_called(name, by_name),
    amount: cells.kobo(amount) else fail not_a_sum("amount", amount),
    fee: cells.kobo(fee) else fail not_a_sum("fee", fee),
  }

  if 0 < entry.amount < entry.fee {
    fail BadRow {
      message: "The fee, {words.naira(entry.fee)}, is more than the amount, {words.naira(entry.amount)}. Are they swapped?",
    }
  }

  Sale { entry, written_date: dates.written }
}

// A row as the separators and quotes divide it, with the line that it begins on.
data Row { line: Int, cells: List<Text> }

fn is_blank(row: Row) -> Bool { row.cells.all(cell => cell.is_blank()) }

spec fn is_header(row: Row) -> Bool {
  not is_blank(row) and header.read_row(row.cells) is some(:clear(_))
}

spec fn is_counted(row: Row) -> Bool { not is_blank(row) and not is_header(row) }

spec fn succeeded(row: [Text], titles: [Text]) -> Bool {
  every at, title in titles {
    if header.is_status(title) { row.get(at) is some(status) and is_success(status) }
  }
}

// Returns the cells of the last header before that position, if there is one.
spec fn titles_above(rows: [Row], at: Size) -> [Text] {
  if at == 0 or at > rows.size { return [] }
  if is_header(rows[at - 1]) { rows[at - 1].cells } else { titles_above(rows, at - 1) }
}

// It's about the first `count` rows.
spec fn all_succeeded(rows: [Row], count: Size) -> Bool {
  every at, row in rows {
    if at < count and is_counted(row) { succeeded(row.cells, titles_above(rows, at)) }
  }
}

fn read_rows(rows: [Row], network: Network) -> Reading {
  // Every row that isn't blank or a clear header gives either one entry or one problem.
  claim result.entries.size + result.problems.size == rows.count(is_counted)
  claim every problem in result.problems {
    any row in rows { is_counted(row) and row.line == problem.line }
  }

  claim every entry in result.entries { network.people.has(entry.agent) }
  claim every entry in result.entries { entry.fee <= entry.amount or entry.amount == 0 }
  claim if result.problems.is_empty() { all_succeeded(rows, rows.size) }

  by_name = Directory(network.people)
  var reading = Reading {}, columns = Columns {}
  for done, row in rows {
    invariant reading.entries.size + reading.problems.size == rows[..done].count(is_counted)
    invariant if reading.problems.is_empty() { all_succeeded(rows, done) }
    invariant every at, title in titles_above(rows, done) {
      if header.is_status(title) { columns.statuses.has(at) }
    }

    if is_blank(row) { continue }
    match header.read_row(row.cells) {
      some(:clear(named)) => columns = named
      some(:unclear(message)) => reading.problems.push(Problem { line: row.line, message })
      none => {
        sale = read_row(row.cells, columns, by_name) catch bad {
          reading.problems.push(Problem { line: row.line, message: bad.message })
          continue
        }

        reading.entries.push(sale.entry)
        if sale.entry.date != sale.written_date { reading.changed_day += 1 }
      }
    }
  }

  reading
}

// Two stray quotes, such as ditto marks, make one cell of all that's between them. That cell then
// has a line break, and a sale's worth of pieces with a figure among them, which a note hardly
// would.
fn hides_a_row(row: [Text], separator: csv.Separator) -> Bool {
  row.any(cell => {
    if not cell.has('\n') and not cell.has('\r') { return false }

    var pieces = List<Text>()
    for line in cell.replace("\r\n", "\n").replace("\r", "\n").split('\n') {
      for piece in line.split(separator) { pieces.push(piece) }
    }

    pieces.size >= Columns {}.count and header.has_figure(pieces)
  })
}

// If the quotes make no sense, it returns the rows before that place, and a problem.
fn split_rows(text: Str) -> (List<Row>, Problem?) {
  separator = if text.has('\t') { '\t' } else { csv.guess_separator(text) }
  leniency = csv.Leniency { quotes: :allow_bare, trim_around_quotes: true }
  repaired = csv.repair(text, separator, leniency)

  var reader = csv.reader(repaired, separator)
  var rows = List<Row>()
  loop {
    has_row = reader.next() catch error {
      message = "This can’t be read: {error.kind.message()}."
      return (rows, Problem { line: error.line, message })
    }

    if not has_row { return (rows, none) }
    if hides_a_row(reader.row, separator) {
      message = "A quote here runs on into the rows below. Take it out."
      return (rows, Problem { line: reader.line, message })
    }

    rows.push(Row { line: reader.line, cells: reader.row })
  }
}

pub fn read_pasted(text: Str, network: Network) -> Reading {
  // The page saves a paste only if it has no problems, and then no row has been left out.
  claim if split_rows(text) returns (rows, unreadable) {
    if unreadable is none {
      result.entries.size + result.problems.size == rows.count(is_counted)
    } else {
      not result.problems.is_empty()
    }
  }

  // No row is saved whose status isn't a success.
  claim if result.problems.is_empty() and split_rows(text) returns (rows, _) {
    all_succeeded(rows, rows.size)
  }

  // Only a service with no amount, such as a balance enquiry, can cost more than its amount.
  claim every entry in result.entries { entry.fee <= entry.amount or entry.amount == 0 }

  (rows, unreadable) = split_rows(text)
  var reading = read_rows(rows, network)
  if unreadable is some(problem) { reading.problems.push(problem) }
  reading
}
