// Ways to make and alter a book for a test, whichever people are in it.
import json { Json }
import time { Date }
import ../rules/network { Move, Network }
import ../rules/person { Id }

pub fn march(day: Int) -> Date { Date.of(2027, 3, day) else panic("March has no such day") }

pub fn moved(before: Network, person: Id, to: Id?, day: Int) -> Network {
  before.with_moves([Move { person, to }], march(day))
}

// It edits a book or a network as JSON, so it can make namesakes, which the page would refuse.
pub fn renamed<T: Json + Owned>(original: T, name: Str, to: Str) -> T {
  json.decode<T>(json.encode(original).replace("\"{name}\"", "\"{to}\""))
}
