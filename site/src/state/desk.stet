// The saved book, and the date that the page is looking at.
import locale
import router
import storage
import time { Date, YearMonth }
import extra/undo
import widgets/dialog
import widgets/toasts
import ../rules/book as books { Book, months_of }
import ../rules/closing { NetGain }
import ../rules/network { Network }
import ../rules/person { Id }
import ../rules/refusal { Refusal }
import ../sample
import ../text/words

// A step keeps its date, so that Undo goes to the month where the change can be seen.
data Step { book: Book, day: Date }

var history = undo.History<Step>.new(max_steps: 30)

// Undo would erase another tab's work, so a change from there ends the history.
live slot =
  storage.slot("book", sample.book(), shows_notice: false, on.outside_change: @history.clear())

pub live book = @slot.value
pub live is_unreadable = @slot.is_unreadable
pub live has_failed = @slot.has_failed

task keep_unstored_changes {
  run while @has_failed

  await router.ask_before_leaving("Your last changes aren’t stored. Leave anyway?")
}

pub var day = opening_day(@book)
pub live month = @day.year_month()

pub live payout = @book.settle(@month)
pub live is_closed = @book.payroll.is_closed(@month)
pub live is_cleared = @book.cleared.has(@month)

var chosen: Id? = none

pub live selected = if @chosen is some(id) and @book.network.people.has(id) {
  some(id)
} else {
  none
}

// Saves a change to the book, after asking if it alters a closed month. It returns false if that's
// declined. A change that's declined or refused leaves the book as it was.
//
// What was previewed or warned of is true only of the book on the screen. So if another tab has
// just saved, the change is refused, and the screen catches up.
pub fn change(revise: pure fn(Book) -> Book fails Refusal) -> Bool {
  shown = copy @book
  @slot.read_again()
  if @book != shown { fail Refusal.book_changed }

  revised = revise(shown)
  if not await allows_corrections(shown, revised) { return false }

  @slot.read_again()
  @slot.change(it => {
    if it != shown { fail Refusal.book_changed }
    it = copy revised
  })

  if shown != revised { @history.record(Step { book: shown, day: @day }) }
  true
}

// Makes a change, and says either that it's done or why it was refused.
pub fn attempt(revise: pure fn(Book) -> Book fails Refusal, done: Str) -> ignorable Bool {
  is_saved = await change(revise) catch reason {
    toasts.show(words.refusal(reason), kind: :error)
    return false
  }

  if is_saved and not @has_failed { toasts.show(done, kind: :success) }
  is_saved
}

pub data Question { months: List<YearMonth>, gains: List<NetGain>, network: Network }

pub var question: Question? = none
var is_allowed = false
var is_confirming = false

pub live is_asking = @question is not none or @is_confirming

pub fn answer(is_yes: Bool) { (@question, @is_allowed) = (none, is_yes) }

fn allows_corrections(before: Book, after: Book) -> Bool {
  corrections = closing.differences(before, after)
  if corrections.is_empty() { return true }

  @question = Question {
    months: corrections.map(it => it.month),
    gains: closing.net_gains(closing.payees(after), corrections),
    network: after.network,
  }

  on_exit(() => @question = none)
  await until @question is none
  @is_allowed
}

// A yes counts only for the book that was asked about.
pub fn confirm(title: Str, detail: Str, accept: Str) -> Bool {
  shown = copy @book
  @is_confirming = true
  on_exit(() => @is_confirming = false)
  if not await dialog.confirm(title, detail: detail, accept: accept) { return false }

  if @book != shown { toasts.show(words.refusal(:book_changed), kind: :error) }
  @book == shown
}

// The slot's `set` would erase what another tab has saved since a save failed in this one.
fn store(whole: Book) { @slot.change(it => it = copy whole) }

// Puts another book in this one's place, as a step that can be undone.
pub fn open(fresh: Book) {
  @slot.read_again()
  @history.record(Step { book: @book, day: @day })
  store(fresh)
  (@chosen, @day) = (none, opening_day(fresh))
}

pub live can_undo = @history.can_undo()
pub live can_redo = @history.can_redo()

fn restore(step: Step) {
  store(step.book)
  @day = step.day
}

pub fn step_back() {
  @slot.read_again()
  var step = Step { book: @book, day: @day }
  if @history.undo(edit step) { restore(step) }
}

pub fn step_forward() {
  @slot.read_again()
  var step = Step { book: @book, day: @day }
  if @history.redo(edit step) { restore(step) }
}

pub fn select(id: Id?) { @chosen = id }

pub fn go_to(date: Date) { @day = date }

pub fn step_day(count: Int) { @day = @day.plus_days(count) else @day }

pub fn step_month(count: Int) { @day = @day.plus_months(count) else @day }

pub fn middle_of(it: YearMonth) -> Date { it.first_day().with_day(15) }

// The page opens in the middle of the latest month that has activity or was cleared of it, or else
// today.
fn opening_day(opened: Book) -> Date {
  months = months_of(opened.entries) + opened.cleared.keys()
  if months.max() is some(latest) { return middle_of(latest) }

  locale.local_date(Clock.now()) else time.date(Clock.now())
}
