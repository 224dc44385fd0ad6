// The saved book, and the date that the page is looking at.
import locale
import storage
import time { Date }
import ../rules/book { Book }
import ../sample

live saved = storage.slot("book", sample.book())

pub live ledger = @saved.value

pub var day = opening_day(@ledger)
pub live month = @day.year_month()

pub live payout = @ledger.settle(@month)

// The page opens in the middle of the latest month that has activity, or else today.
fn opening_day(opened: Book) -> Date {
  if book.months_of(opened.entries).last() is some(latest) {
    return latest.first_day().with_day(15)
  }

  locale.local_date(Clock.now()) else time.date(Clock.now())
}
