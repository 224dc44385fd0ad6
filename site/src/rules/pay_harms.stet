// What must never happen once months are closed, however they've been corrected or cleared since.
import time { Date, YearMonth }
import ./book { Book }
import ./closing
import ./harms { fees_in }
import ./network { Move, Network }
import ./paste { Choices }
import ./pay_run {
  PayRun, counted_by, counted_in, credited, gain_in, owing_after, payment_to, sum_for,
}
import ./payout { Entry }
import ./person { Id }
import ./plan { Plan }

part proofs/pay_harms

spec fn keeps_runs(before: Book, after: Book) -> Bool {
  every at, run in before.payroll.runs {
    after.payroll.runs.get(at) is some(now) and identical(now, run)
  }
}

pub proof fn no_change_alters_a_pay_run(
  book: Book,
  network: Network,
  moves: [Move],
  day: Date,
  plan: Plan,
  rows: [Entry],
  choices: Choices,
  row: Entry,
  id: Id,
) {
  month = day.year_month()
  claim if book.with_network(network) returns after { keeps_runs(book, after) }
  claim if book.with_moves(moves, day) returns after { keeps_runs(book, after) }
  claim if book.with_plan(month, plan) returns after { keeps_runs(book, after) }
  claim if paste.apply(book, rows, choices) returns after { keeps_runs(book, after) }
  claim if book.without_entry(row) returns after { keeps_runs(book, after) }
  claim if book.without_person(id) returns after { keeps_runs(book, after) }
  claim if book.with_month_cleared(month) returns after { keeps_runs(book, after) }
  claim if closing.close(book, month) returns after { keeps_runs(book, after) }
}

pub proof fn clearing_takes_nothing_back(
  book: Book,
  month: YearMonth,
  other: YearMonth,
  payee: Id?,
) {
  require book.payroll.is_closed(month)
  claim if book.with_month_cleared(month) returns after {
    after.settle(other).share_of(payee) == book.settle(other).share_of(payee)
  }

  claim if book.with_month_cleared(month) returns after {
    fees_in(after, month) == fees_in(book, month)
  }
}

// The list has each closed month once, and none of them has a total that passes 64 bits.
spec fn are_all_closed(months: [YearMonth], book: Book) -> Bool {
  pay_run.are_distinct(months)
    and (every month: YearMonth { months.has(month) == book.payroll.is_closed(month) })
    and every month in months { book.settle(month) returns _ }
}

pub proof fn everyone_is_paid_up(
  book: Book,
  month: YearMonth,
  after: Book,
  closed: [YearMonth],
  id: Id,
) {
  require closing.close(book, month) returns made and identical(made, after)
  require are_all_closed(closed, after) and after.network.people.has(id)
  claim after.payroll.runs.sum(run => payment_to(run, id)) - owing_after(after.payroll.runs, id)
    == closed.sum(it => after.settle(it).share_of(id))

  debts_cancel(after.payroll.runs, id)
  runs_add_up(after, closed, id)
  counts_all_that_is_earned(book, month, after, closed, id)
}

pub proof fn pay_runs_add_up_to_the_fees(
  book: Book,
  month: YearMonth,
  after: Book,
  closed: [YearMonth],
) {
  require closing.close(book, month) returns made and identical(made, after)
  require are_all_closed(closed, after)
  claim after.network.people.keys().sum(id => all_credited(after, id)) + all_credited(after, none)
    == closed.sum(it => fees_in(after, it))

  (people, runs) = (after.network.people.keys(), after.payroll.runs)
  prove every payee: Id? {
    all_credited(after, payee) == closed.sum(it => counted_in(runs, it, payee))
  } by {
    runs_add_up(after, closed, payee)
  }

  prove every it in closed {
    people.sum(id => counted_in(runs, it, id)) == fees_in(after, it) - counted_in(runs, it, none)
  } by {
    month_adds_up(book, month, after, it)
  }

  sum_by_rows_or_columns(
    people,
    closed,
    (id, it) => counted_in(runs, it, id),
    id => all_credited(after, id),
    it => fees_in(after, it) - counted_in(runs, it, none),
  )
}

// It's all of their earnings and corrections, in every pay run.
spec fn all_credited(book: Book, payee: Id?) -> Int {
  book.payroll.runs.sum(run => credited(run, payee))
}
