// Finds which day it is in Lagos at a time that's written in any zone.
import time { Date, TimeOfDay }

// How many minutes a zone's clocks are ahead of UTC. No place is outside this range, so working
// hours such as 09:00-17:00 aren't taken for a time and its offset.
type Zone = Int where -12 * 60 <= it <= 14 * 60

const wat: Zone = 60
const minutes_per_day = 24 * 60

table zone_named(word: Str) -> Zone? {
  "z" or "utc" or "gmt" => 0
  "wat"                 => wat
  else                  => none
}

// Reads "+1", "-0500" or "+05:30".
fn read_offset(text: Str) -> Zone? {
  digits = text[1..]
  (hours, minutes) = match digits.cut(':') {
    (before, some(after)) => (before, after)
    else => if digits.size <= 2 {
      (digits, "00")
    } else {
      (digits[..digits.size - 2], digits[digits.size - 2..])
    }
  }

  if minutes.size != 2 { return none }

  size = try minute_of_day("{hours}:{minutes}", "")
  Zone.of(if text.starts_with("-") { -size } else { size })
}

// Returns every zone that the text gives. "gmt+1" is one zone, and "wat+1" is two.
fn read_zones(text: Str) -> List<Zone>? {
  var zones = List<Zone>(), names: Text = text
  if text.bytes.find_in(ascii_set("+-")) is some(sign) {
    end = text.bytes.skip(sign + 1, ascii_set("0123456789:"))
    zones.push(try read_offset(text[sign..end]))
    before = text[..sign].trim()
    names = "{before.strip_suffix("utc") else before.trim_suffix("gmt")} {text[end..]}"
  }

  for name in names.words() { zones.push(try zone_named(name)) }
  zones
}

// Reads "9:30" or "23:30:15.250". `half` is "am", "pm" or empty.
fn minute_of_day(face: Str, half: Str) -> Int? {
  at = try TimeOfDay.parse(if face.find(':') == 1 { "0{face}" } else { face })
  if half.is_empty() { return at.hour * 60 + at.minute }
  if not 1 <= at.hour <= 12 { return none }

  (at.hour % 12 + if half == "pm" { 12 } else { 0 }) * 60 + at.minute
}

// It's counted in minutes from the start of 1970 in UTC.
spec fn moment(day: Date, minute: Int, zone: Zone) -> Int {
  day.day_number() * 24 * 60 + minute - zone
}

fn day_at(written: Date, minute: Int, zone: Zone) -> Date? {
  // The moment is in the 24 hours from that day's midnight at UTC+1.
  claim if result is some(day) {
    moment(day, 0, 60) <= moment(written, minute, zone) < moment(day, 24 * 60, 60)
  }

  written.plus_days((minute - zone + wat).floor_div(minutes_per_day))
}

pub proof fn one_moment_has_one_day(
  day: Date,
  minute: Int,
  zone: Zone,
  other_day: Date,
  other_minute: Int,
  other_zone: Zone,
) {
  require moment(day, minute, zone) == moment(other_day, other_minute, other_zone)
  claim day_at(day, minute, zone) == day_at(other_day, other_minute, other_zone)
}

// `clock` is what follows a date, such as "11:30 PM GMT". If it has no zone, the date stays.
pub fn date(written: Date, clock: Str) -> Date? {
  text = clock.lower_ascii()
  end = text.bytes.skip(0, ascii_set("0123456789:."))
  (face, rest) = (text[..end], text[end..].trim())
  half = ["am", "pm"].first_where(it => rest.starts_with(it)) else ""

  zones = try read_zones(rest[half.size..])
  zone = zones.first() else return written
  if zones.any(other => other != zone) { return none }

  day_at(written, try minute_of_day(face, half), zone)
}
