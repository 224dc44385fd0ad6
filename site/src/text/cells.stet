// Reads sums and dates as they're typed, or as a spreadsheet writes them.
import time { Date }
import ../rules/money { Kobo, Rate }
import ./lagos

// What's wrong with one line of a pasted text.
pub data Problem { key line: Int, message: Text }

// Commas have to be between thousands, so that "12,50" isn't taken for 1,250.
fn whole_number(text: Str) -> Int? {
  groups = text.split(',').list()
  if groups.size > 1 and not (1 <= groups[0].size <= 3 and groups[1..].all(it => it.size == 3)) {
    return none
  }

  groups.join("").parse_digits(10)
}

// Reads a number with up to two decimals, and returns it in hundredths.
fn hundredths(text: Str) -> Int? {
  (ones, decimals) = text.cut('.')
  fraction = decimals else "0"
  if not 1 <= fraction.size <= 2 { return none }

  scaled = try (try whole_number(ones)).checked_mul(100)
  scaled.checked_add(try fraction.pad_end(2, '0').parse_digits(10))
}

pub fn kobo(cell: Str) -> Kobo? {
  text = cell.trim()
  digits =
    text.strip_prefix("₦") else text.strip_prefix("NGN") else text.strip_prefix("N") else text
  Kobo.of(try hundredths(digits.trim()))
}

pub fn rate(cell: Str) -> Rate? {
  text = cell.trim()
  Rate.of(try hundredths((text.strip_suffix("%") else text).trim()))
}

fn month_number(word: Str) -> Int? {
  if word.parse_digits(10) is some(number) { return number }
  if word.size < 3 { return none }

  1 + try time.month_names.find_where(name => name.lower_ascii().starts_with(word.lower_ascii()))
}

// The day comes before the month, as it does in Nigeria, unless the year is first.
fn bare_date(text: Str) -> Date? {
  words = text.replace("-", " ").replace("/", " ").replace(".", " ").words().list()
  [first, middle, last] = words else return none
  month = try month_number(middle)

  if first.size == 4 {
    return Date.of(try first.parse_digits(10), month, try last.parse_digits(10))
  }

  year = try last.parse_digits(10)
  match last.size {
    2 => Date.of(2000 + year, month, try first.parse_digits(10))
    4 => Date.of(year, month, try first.parse_digits(10))
    else => none
  }
}

pub data Dates { written: Date, in_lagos: Date }

// A time of day may follow the date, but nothing else may, since it might make the cell a run of
// days.
pub fn dates(cell: Str) -> Dates? {
  (to_the_hour, some(_)) =
    cell.cut(':') else return bare_date(cell).map(it => Dates { written: it, in_lagos: it })

  day = to_the_hour.trim_end_chars(ascii_set("0123456789"))
  written = try bare_date(try (day.strip_suffix(" ") else day.strip_suffix("T")))
  Dates { written, in_lagos: try lagos.date(written, cell[day.size..]) }
}

pub fn date(cell: Str) -> Date? { dates(cell)?.in_lagos }
