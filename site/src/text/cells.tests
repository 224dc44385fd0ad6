import ./words

test "a sum can have a naira sign, commas and kobo" {
  expect kobo(each("1250.5", "1,250.50", " ₦1,250.50 ", "N1250.50", "NGN 1,250.5")) == 125_050
  expect kobo("0") == 0 and kobo("7.05") == 705
}

test "a sum that's unclear, negative or too large isn't guessed at" {
  expect kobo(each("", "12,50", ",500", "1.", "1.005", "1.250,50", "-5", "(5)", "1e3", "1.-5"))
    is none
  expect kobo(each("100,000,000,000.01", "99999999999999999", "9999999999999999999999")) is none
}

test "a sum reads back as the page writes it" (sum: Kobo) { expect kobo(words.naira(sum)) == sum }

test "a rate is a percentage up to 100" {
  expect rate("57.5") == 5_750 and rate("100 %") == 10_000
  expect rate(each("100.01", "-1", "")) is none
}

test "a date has its day first, unless its year is" {
  typed = each(
    "2026-12-05",
    "5/12/2026",
    "05.12.26",
    "5 Dec 2026",
    "5-december-26",
    "2026-12-05T09:30:00",
    "5/12/2026 09:30",
  )
  expect date(typed) == Date { year: 2026, month: 12, day: 5 }
}

test "a date that doesn't exist, or is unclear, isn't read" {
  expect date(each("", "12/25/2026", "2026-02-30", "5 Ju 2026", "5/12", "5/12/202", "Dec 5 2026"))
    is none
}

test "a run of days isn't taken for one of them, or for some other date" {
  expect date(each("1/3/2027 - 31/3/2027", "1-7/12/2026")) is none
}

test "a time in another zone has the date that it then is in Lagos" {
  expect date(each("2027-03-31T23:30:00Z", "31/03/2027 11:30 PM GMT", "2027-03-31T18:00:00-05:00"))
    == Date { year: 2027, month: 4, day: 1 }
  expect date("2027-04-01T04:29:00+05:30") == Date { year: 2027, month: 3, day: 31 }
  expect date("2027-03-31 22:59:59.999999999+00") == Date { year: 2027, month: 3, day: 31 }
  expect date("2027-12-31T23:00:00Z") == Date { year: 2028, month: 1, day: 1 }
}

test "a date stays if it's the same in Lagos, or its time has no zone" {
  expect date("31/03/2027 " + each("23:30", "23:30 WAT", "23:30 GMT+1", "12:30 PM UTC", "25:70"))
    == Date { year: 2027, month: 3, day: 31 }
}

test "a time with a zone has to be possible" {
  typed = each(
    "25:70 UTC",
    "24:00Z",
    "23:60 WAT",
    "23:30:61Z",
    "13:30 PM GMT",
    "0:30 AM UTC",
    "23: UTC",
    "23:3 UTC",
    "23:30.5Z",
    "23:30:00.Z",
    "23:30:00:00Z",
    "023:30Z",
    ":30Z",
  )
  expect date("31/03/2027 {typed}") is none
}

test "an offset has to be one that some place could have, so working hours aren't taken for one" {
  expect date(
    "31/03/2027 09:00"
      + each("-17:00", "-12:01", "+14:01", "+01:60", "+1:0", "+", "+00100", "+01:00:30")
  ) is none
}

test "a time's zones have to agree" {
  expect date(
    "31/03/2027 23:30"
      + each(" WAT UTC", " UTC WAT", "Z+01:00", " WAT+2", " WAT GMT-1", "+01:00 UTC")
  ) is none
}

table Style | separator: Str {
  slashes   | "/"
  dots      | "."
  dashes    | "-"
  worded    | " "
  iso       | "-"
}

fn written(day: Date, style: Style) -> Text {
  month = if style == :worded { time.month_names[day.month - 1] } else { "{day.month}" }
  if style == :iso { return "{day}" }
  ["{day.day}", month, day.year.zero_pad(4)].join(style.separator)
}

const times = [
  "", " 9:30", " 09:30:15", " 9:30 PM", " 9:30am", " 09:30:15.250", " 23:30 WAT",
  " 09:30:15 +01:00", "T09:30:15Z", "T09:30:15.250-05:00",
]

type TimeIndex = Int where 0 <= it < times.size

test "a cell is read if it has one date, with or without a time, and not if it has two" (
  first: Date,
  second: Date,
  style: Style,
  at: TimeIndex,
) {
  one = written(first, style) + times[at]
  expect date(one) == first

  link = each(" ", "-", " - ", " to ", "–", ", ", "/")
  expect date("{one}{link}{written(second, style)}") is none
  expect date("{second.day}{link}{one}") is none
}

type RecentDay = Int where 0 <= it <= 40_000
type MinutesAhead = Int where -12 * 60 <= it <= 14 * 60

// Returns every way to write the zone whose clocks are that far ahead of UTC.
fn zone_names(ahead: Int) -> List<Text> {
  (sign, hours, minutes) = (if ahead < 0 { "-" } else { "+" }, ahead.abs() / 60, ahead.abs() % 60)
  var offsets = List<Text>()
  for hour in [hours.zero_pad(1), hours.zero_pad(2)] {
    offsets += ["{sign}{hour}:{minutes.zero_pad(2)}", "{sign}{hour}{minutes.zero_pad(2)}"]
    if minutes == 0 { offsets.push("{sign}{hour}") }
  }

  var names = offsets.flat_map(it => ["{it}", " {it}", " GMT{it}", " UTC {it}"])
  if ahead == 0 {
    names += ["Z", " UTC", " gmt", " UTC GMT", "Z+00:00", " +0000 UTC"]
  }

  if ahead == 60 { names += ["", " WAT", " WAT+1", " WAT GMT+1", " +0100 WAT"] }
  names
}

fn clock_faces(at: time.TimeOfDay) -> List<Text> {
  minute = at.minute.zero_pad(2)
  (hour, half) = ((at.hour + 11) % 12 + 1, if at.hour < 12 { "AM" } else { "PM" })
  [
    " {at.hour}:{minute}",
    "T{at.hour.zero_pad(2)}:{minute}:59.999",
    " {hour}:{minute} {half}",
    " {hour}:{minute}:00{half.lower_ascii()}",
  ]
}

test "one moment has one Lagos day, in whichever zone it's written" (
  day: RecentDay,
  drawn: time.TimeOfDay,
  elsewhere: MinutesAhead,
  style: Style,
) {
  in_lagos = Date.from_day_number(day)
  for lagos_clock in [
    in_lagos.start_of_day(),
    in_lagos.at(drawn),
    in_lagos.start_of_day() + 24h - 1m,
  ] {
    for ahead in [0, 60, elsewhere] {
      there = lagos_clock + 1m * (ahead - 60)
      for face in clock_faces(time.time_of_day(there)) {
        for zone in zone_names(ahead) {
          cell = written(time.date(there), style) + face + zone
          expect date(cell) == in_lagos
        }
      }
    }
  }
}
