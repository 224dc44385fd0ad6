// Closes a month with a pay run, which also makes up for what has changed in the closed ones.
import time { YearMonth }
import ./book { Book }
import ./network { Refusal }
import ./pay_run { Correction, PayRun, Payroll, Sums, nonzero }
import ./person { Id }

// Returns none until there's a row.
pub fn next_month(saved: Book) -> YearMonth? {
  last = saved.payroll.runs.last() else return book.months_of(saved.entries).min()
  last.month.plus_months(1)
}

pub fn payees(saved: Book) -> List<Id?> { saved.network.people.keys().map(id => some(id)) + [none] }

fn closed_among(saved: Book, months: [YearMonth]) -> List<YearMonth> {
  Set.of(months).into_list().filter(month => saved.payroll.is_closed(month)).sorted()
}

// Nobody earns anything in any other closed month, and nothing was ever counted for one.
pub fn closed_months(saved: Book) -> List<YearMonth> {
  closed_among(
    saved,
    book.months_of(saved.entries)
      + saved.cleared.keys()
      + saved.payroll.runs.flat_map(run => run.months()),
  )
}

fn uncounted(saved: Book, month: YearMonth) -> Correction {
  paid = saved.settle(month)
  gains =
    nonzero(payees(saved), payee => paid.share_of(payee) - saved.payroll.counted(month, payee))
  Correction { month, gains }
}

// Returns the pay run that closing that month would record, if it's the next to close.
pub fn draft(saved: Book, month: YearMonth) -> PayRun? {
  if next_month(saved) != month { return none }

  paid = saved.settle(month)
  PayRun {
    month,
    earnings: nonzero(payees(saved), payee => paid.share_of(payee)),
    corrections: closed_months(saved)
      .map(closed => uncounted(saved, closed))
      .filter(it => not it.gains.is_empty()),
    debts: nonzero(
      payees(saved),
      payee => pay_run.debt_after(saved.payroll.runs, payee else return 0),
    ),
  }
}

pub fn close(saved: Book, month: YearMonth) -> Book {
  run = draft(saved, month) else fail Refusal.out_of_turn(month)
  Book { ..saved, payroll: Payroll { runs: saved.payroll.runs + [run] } }
}

fn difference(before: Book, after: Book, month: YearMonth) -> Correction {
  (was, now) = (before.settle(month), after.settle(month))
  Correction {
    month,
    gains: nonzero(payees(after), payee => now.share_of(payee) - was.share_of(payee)),
  }
}

// Returns what a change does to each closed month in which it alters anyone's earnings.
pub fn differences(before: Book, after: Book) -> List<Correction> {
  closed_among(before, book.months_of(before.entries) + book.months_of(after.entries))
    .map(month => difference(before, after, month))
    .filter(it => not it.gains.is_empty())
}

pub data NetGain { payee: Id?, kobo: Int }

// Lists those who gain or lose over all of the months together, with the greatest gain first.
pub fn net_gains(everyone: [Id?], corrections: [Correction]) -> List<NetGain> {
  everyone
    .map(payee => NetGain { payee, kobo: pay_run.total_gain(corrections, payee) })
    .filter(it => it.kobo != 0)
    .sorted_by(it => -it.kobo)
}
