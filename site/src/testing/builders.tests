// Ways to make and alter a book for a test, whichever people are in it.
import json
import time { Date }
import ../rules/book { Book }
import ../rules/network { Move, Network }
import ../rules/person { Id }

pub fn march(day: Int) -> Date { Date.of(2027, 3, day) else panic("March has no such day") }

pub fn moved(before: Network, person: Id, to: Id?, day: Int) -> Network {
  before.with_moves([Move { person, to }], march(day))
}

pub fn renamed(book: Book, name: Str, to: Str) -> Book {
  json.decode<Book>(json.encode(book).replace("\"{name}\"", "\"{to}\""))
}
