// Finds the columns of pasted activity by their titles. It asks, and doesn't guess, if it's in
// doubt.
import ../rules/spelling
import ./cells

// The places of the cells that matter, and how many cells a row has.
pub data Columns {
  date: Size = 0,
  agent: Size = 1,
  amount: Size = 2,
  fee: Size = 3,
  statuses: List<Size> = [],
  count: Size = 4,
}

pub type Header = clear(Columns) | unclear(Text)

data Doubt { message: Text }

// A header can put the columns in any order, and have others among them.
pub fn read_row(row: [Text]) -> Header? {
  // A sale is never passed over as a header, whatever its other cells say.
  claim every cell in row {
    if cells.date(cell) is not none or cells.kobo(cell) is not none { result is none }
  }

  claim if result is some(:clear(columns)) {
    every at, title in row { columns.statuses.has(at) == is_status(title) }
  }

  if has_figure(row) { return none }

  dates = try (places_of(row, ["date"]) else places_of(row, ["day"]))
  agents = try (places_of(row, ["agent"])
    else places_of(row, ["agent name"])
    else places_of(row, ["name"]))
  amounts = try places_of(row, ["amount", "volume", "value"])
  fees = try places_of(row, ["fee", "fees"])

  :clear(
    Columns {
      date: only_one(row, dates, "date"),
      agent: only_one(row, agents, "agent"),
      amount: only_one(row, in_naira(row, amounts), "amount"),
      fee: only_one(row, in_naira(row, fees), "fee"),
      statuses: status_places(row),
      count: row.size,
    } catch doubt {
      return :unclear(doubt.message)
    }
  )
}

// A sale has a date and two sums, so it's still known for one if some of them are mistyped.
pub fn has_figure(row: [Text]) -> Bool {
  row.any(cell => cells.date(cell) is not none or cells.kobo(cell) is not none)
}

type Places = List<Size> where not it.is_empty()

// What's in brackets isn't part of a title.
fn places_of(row: [Text], titles: [Str]) -> Places? {
  var places = List<Size>()
  for at, cell in row {
    if titles.has(cell.cut('(').0.trim().lower_ascii()) { places.push(at) }
  }

  Places.of(places)
}

// A status column that's missed would let failed rows through, so any kind of space will do. So
// will quotes, which stay in the cell after the byte order mark between two joined files.
pub fn is_status(title: Str) -> Bool {
  spelling.key(title.cut('(').0.replace("\"", "")) is "status" | "transaction status"
}

fn status_places(row: [Text]) -> List<Size> {
  claim every at, title in row { result.has(at) == is_status(title) }

  var places = List<Size>()
  for at, title in row {
    if is_status(title) { places.push(at) }
  }

  places
}

fn only_one(row: [Text], places: Places, what: Str) -> Size {
  [first, second, ..] = places else return places[0]
  fail Doubt {
    message: "Either “{row[first].trim()}” or “{row[second].trim()}” could be the {what}. Rename the one that isn’t.",
  }
}

fn in_naira(row: [Text], places: Places) -> Places {
  Places.of(places.filter(at => is_in_naira(row[at]))) else fail Doubt {
    message: "“{row[places[0]].trim()}” may not be in naira. If it is, take out what’s in brackets.",
  }
}

const naira_words = [
  "₦", "n", "ngn", "naira", "in", "total", "net", "gross", "of", "vat", "with", "without", "inc",
  "incl", "including", "ex", "excl", "excluding",
]

// Any other word in brackets could be a unit, such as kobo, thousands or a percentage.
fn is_in_naira(title: Str) -> Bool {
  remark = (title.cut('(').1 else "").lower_ascii()
  words = remark.split_in(ascii_set(" (),")).filter(word => not word.is_empty())
  words.all(
    word => naira_words.has(word.trim_suffix(".")) or (word.ends_with("%") and words.has("vat"))
  )
}
