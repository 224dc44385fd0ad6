import ./words

test "a sum can have a naira sign, commas and kobo" {
  expect kobo(each("1250.5", "1,250.50", " ₦1,250.50 ", "N1250.50", "NGN 1,250.5")) == 125_050
  expect kobo("0") == 0 and kobo("7.05") == 705
}

test "a sum that's unclear, negative or too large isn't guessed at" {
  expect kobo(each("", "12,50", ",500", "1.", "1.005", "1.250,50", "-5", "(5)", "1e3", "1.-5"))
    is none
  expect kobo(each("100,000,000,000.01", "99999999999999999", "9999999999999999999999")) is none
}

test "a sum reads back as the page writes it" (sum: Kobo) { expect kobo(words.naira(sum)) == sum }

test "a rate is a percentage up to 100" {
  expect rate("57.5") == 5_750 and rate("100 %") == 10_000
  expect rate(each("100.01", "-1", "")) is none
}

test "a date has its day first, unless its year is" {
  typed = each(
    "2026-12-05",
    "5/12/2026",
    "05.12.26",
    "5 Dec 2026",
    "5-december-26",
    "2026-12-05T09:30:00",
    "5/12/2026 09:30",
  )
  expect date(typed) == Date { year: 2026, month: 12, day: 5 }
}

test "a date that doesn't exist, or is unclear, isn't read" {
  expect date(each("", "12/25/2026", "2026-02-30", "5 Ju 2026", "5/12", "5/12/202", "Dec 5 2026"))
    is none
}

test "a run of days isn't taken for one of them, or for some other date" {
  expect date(each("1/3/2027 - 31/3/2027", "1-7/12/2026")) is none
}

table Style | separator: Str {
  slashes   | "/"
  dots      | "."
  dashes    | "-"
  worded    | " "
  iso       | "-"
}

fn written(day: Date, style: Style) -> Text {
  month = if style == :worded { time.month_names[day.month - 1] } else { "{day.month}" }
  if style == :iso { return "{day}" }
  ["{day.day}", month, day.year.zero_pad(4)].join(style.separator)
}

const times = [
  "", " 9:30", " 09:30:15", " 9:30 PM", " 9:30am", " 09:30:15.250", " 23:30 WAT",
  " 09:30:15 +01:00", "T09:30:15Z", "T09:30:15.250-05:00",
]

type TimeIndex = Int where 0 <= it < times.size

test "a cell is read if it has one date, with or without a time, and not if it has two" (
  first: Date,
  second: Date,
  style: Style,
  at: TimeIndex,
) {
  one = written(first, style) + times[at]
  expect date(one) == first

  link = each(" ", "-", " - ", " to ", "–", ", ", "/")
  expect date("{one}{link}{written(second, style)}") is none
  expect date("{second.day}{link}{one}") is none
}
