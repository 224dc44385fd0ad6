// The saved book, and the date that the page is looking at.
import locale
import storage
import time { Date, YearMonth }
import extra/undo
import widgets/toasts
import ../rules/book { Book }
import ../rules/network { Refusal }
import ../rules/person { Id }
import ../sample
import ../text/words

var history = undo.History<Book>.new(max_steps: 30)

// Undo would erase another tab's work, so a change from there ends the history.
live saved = storage.slot("book", sample.book(), on.outside_change: @history.clear())

pub live ledger = @saved.value

pub var day = opening_day(@ledger)
pub live month = @day.year_month()

pub live payout = @ledger.settle(@month)

var chosen: Id? = none

pub live selected = if @chosen is some(id) and @ledger.network.people.has(id) {
  some(id)
} else {
  none
}

// Saves a change to the book. A change that's refused leaves it as it was.
pub fn change(revise: pure fn(Book) -> Book fails Refusal) {
  before = @saved.change(it => {
    revised = revise(it)
    replace(edit it, revised)
  })

  if before != @saved.value { @history.record(before) }
}

// Makes a change, and says either that it's done or why it was refused.
pub fn attempt(revise: pure fn(Book) -> Book fails Refusal, done: Str) -> ignorable Bool {
  change(revise) catch reason {
    toasts.show(words.refusal(reason), kind: :error)
    return false
  }

  toasts.show(done, kind: :success)
  true
}

pub live can_undo = @history.can_undo()
pub live can_redo = @history.can_redo()

pub fn step_back() {
  @saved.read_again()
  var restored = copy @saved.value
  if @history.undo(edit restored) { @saved.set(restored) }
}

pub fn step_forward() {
  @saved.read_again()
  var restored = copy @saved.value
  if @history.redo(edit restored) { @saved.set(restored) }
}

pub fn select(id: Id?) { @chosen = id }

pub fn go_to(date: Date) { @day = date }

pub fn step_month(count: Int) { @day = @day.plus_months(count) else @day }

pub fn middle_of(it: YearMonth) -> Date { it.first_day().with_day(15) }

// The page opens in the middle of the latest month that has activity, or else today.
fn opening_day(opened: Book) -> Date {
  if book.months_of(opened.entries).last() is some(latest) { return middle_of(latest) }

  locale.local_date(Clock.now()) else time.date(Clock.now())
}
