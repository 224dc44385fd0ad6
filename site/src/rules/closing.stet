// Closes a month with a pay run, which also makes up for what has changed in the closed ones.
import time { YearMonth }
import ./book { Book, months_of, rows_in }
import ./pay_run { Correction, PayRun, Payroll, counted_in, gain_in, nonempty, nonzero, sum_for }
import ./person { Id }
import ./refusal { Refusal }

// That's what they earn in the month, as things now stand.
pub spec fn earns(book: Book, month: YearMonth, payee: Id?, kobo: Int) -> Bool {
  opaque
  if book.settle(month) returns paid { paid.share_of(payee) == kobo }
}

// That's how much more they earn in the month once the book has changed.
spec fn would_gain(before: Book, after: Book, month: YearMonth, payee: Id?, kobo: Int) -> Bool {
  opaque
  if before.settle(month) returns was { earns(after, month, payee, was.share_of(payee) + kobo) }
}

// Returns none until there's a row.
pub fn next_month(book: Book) -> YearMonth? {
  claim if book.payroll.runs.last() is some(last) {
    if result is some(next) {
      last.month.months_until(next) == 1
    } else {
      last.month == YearMonth { year: 9999, month: 12 }
    }
  } else if result is some(first) {
    not rows_in(book.entries, first).is_empty()
      and every entry in book.entries { first <= entry.date.year_month() }
  } else {
    book.entries.is_empty()
  }

  last = book.payroll.runs.last() else return months_of(book.entries).min()
  last.month.plus_months(1)
}

pub fn payees(book: Book) -> List<Id?> {
  claim every payee: Id? { result.has(payee) == book.network.knows(payee) }

  book.network.people.keys().map(id => some(id)) + [none]
}

fn closed_among(book: Book, months: [YearMonth]) -> List<YearMonth> {
  claim every month: YearMonth {
    result.has(month) == (months.has(month) and book.payroll.is_closed(month))
  }

  claim pay_run.are_distinct(result)

  Set.of(months).into_list().filter(month => book.payroll.is_closed(month)).sorted()
}

pub proof fn earns_nothing(book: Book, month: YearMonth, payee: Id?) {
  require not book.cleared.has(month) and rows_in(book.entries, month).is_empty()
  claim earns(book, month, payee, 0)
}

fn months_with_pay(book: Book) -> List<YearMonth> {
  claim every month: YearMonth {
    every payee: Id? {
      if not result.has(month) { earns(book, month, payee, 0) }
    }
  } by {
    earns_nothing(book, month, payee)
  }

  months_of(book.entries) + book.cleared.keys()
}

// With that correction, all that has been counted for a closed month is what's now earned in it.
pub spec fn makes_up(book: Book, month: YearMonth, payee: Id?, kobo: Int) -> Bool {
  if book.payroll.is_closed(month) and book.network.knows(payee) {
    earns(book, month, payee, counted_in(book.payroll.runs, month, payee) + kobo)
  } else {
    kobo == 0
  }
}

fn uncounted(book: Book, month: YearMonth) -> Correction {
  proved require book.payroll.is_closed(month)
  claim result.month == month
  claim every payee: Id? { makes_up(book, month, payee, sum_for(result.gains, payee)) }

  paid = book.settle(month)
  gains =
    payees(book).map(payee => (payee, paid.share_of(payee) - book.payroll.counted(month, payee)))
  prove every it in gains { makes_up(book, month, it.0, it.1) }
  Correction { month, gains: nonzero(gains) }
}

fn corrections_due(book: Book) -> List<Correction> {
  claim every month: YearMonth {
    every payee: Id? { makes_up(book, month, payee, gain_in(result, month, payee)) }
  }

  months = closed_among(book, months_with_pay(book) + book.payroll.counted_months())
  nonempty(months.map(month => uncounted(book, month)))
}

// Returns the pay run that closing that month would record, if it's the next to close.
pub fn draft(book: Book, month: YearMonth) -> PayRun? {
  claim (result is not none) == (next_month(book) == month)
  claim if result is some(run) {
    run.month == month and every payee: Id? {
      if book.network.knows(payee) { earns(book, month, payee, run.earned(payee)) }
    }
  }

  claim if result is some(run) {
    every other: YearMonth {
      every payee: Id? {
        makes_up(book, other, payee, gain_in(run.corrections, other, payee))
      }
    }
  }

  claim if result is some(run) {
    every id, _ in book.network.people {
      run.brought(id) == pay_run.owing_after(book.payroll.runs, id)
    }
  }

  if next_month(book) != month { return none }

  paid = book.settle(month)
  earnings = payees(book).map(payee => (payee, paid.share_of(payee)))
  debts =
    book.network.people.keys().map(id => (some(id), pay_run.debt_after(book.payroll.runs, id)))
  PayRun {
    month,
    earnings: nonzero(earnings),
    corrections: corrections_due(book),
    debts: nonzero(debts),
  }
}

pub fn close(book: Book, month: YearMonth) -> Book {
  claim succeeds == (next_month(book) == month)

  // It records just the draft, and changes nothing else.
  claim if succeeds {
    identical(result, Book { ..book, payroll: result.payroll })
      and draft(book, month) is some(run)
      and identical(result.payroll.runs, book.payroll.runs + [run])
  }

  run = draft(book, month) else fail Refusal.out_of_turn(month)
  Book { ..book, payroll: Payroll { runs: book.payroll.runs + [run] } }
}

fn difference(before: Book, after: Book, month: YearMonth) -> Correction {
  claim result.month == month
    and every payee, kobo in result.gains { kobo != 0 and after.network.knows(payee) }
  claim every payee: Id? {
    if after.network.knows(payee) {
      would_gain(before, after, month, payee, sum_for(result.gains, payee))
    }
  }

  (was, now) = (before.settle(month), after.settle(month))
  gains = payees(after).map(payee => (payee, now.share_of(payee) - was.share_of(payee)))
  prove every it in gains { would_gain(before, after, month, it.0, it.1) }
  Correction { month, gains: nonzero(gains) }
}

// Returns what a change does to each closed month in which it alters anyone's earnings.
pub fn differences(before: Book, after: Book) -> List<Correction> {
  claim every month: YearMonth {
    every payee: Id? {
      if before.payroll.is_closed(month) and after.network.knows(payee) {
        would_gain(before, after, month, payee, gain_in(result, month, payee))
      }
    }
  }

  // No month is named unless it's closed, and someone gains or loses in it.
  claim every it in result {
    before.payroll.is_closed(it.month)
      and not it.gains.is_empty()
      and every payee, kobo in it.gains {
        kobo != 0 and would_gain(before, after, it.month, payee, kobo)
      }
  }

  months = closed_among(before, months_with_pay(before) + months_with_pay(after))
  all = months.map(month => difference(before, after, month))
  prove every it in all {
    every payee, kobo in it.gains {
      kobo != 0 and would_gain(before, after, it.month, payee, kobo)
    }
  }

  nonempty(all)
}

pub data NetGain { payee: Id?, kobo: Int }

// Lists those who gain or lose over all of the months together, with the greatest gain first.
pub fn net_gains(everyone: [Id?], corrections: [Correction]) -> List<NetGain> {
  claim every it in result {
    it.kobo != 0 and it.kobo == pay_run.total_gain(corrections, it.payee)
  }

  claim every payee in everyone {
    pay_run.total_gain(corrections, payee) == 0 or any it in result { it.payee == payee }
  }

  everyone
    .map(payee => NetGain { payee, kobo: pay_run.total_gain(corrections, payee) })
    .filter(it => it.kobo != 0)
    .sorted_by(it => -it.kobo)
}
