// Closes a month with a pay run, which also makes up for what has changed in the closed ones.
import time { YearMonth }
import ./book { Book }
import ./network { Refusal }
import ./pay_run { Correction, PayRun, Payroll, Sums, nonzero }
import ./person { Id }

// Returns none until there's a row.
pub fn next_month(saved: Book) -> YearMonth? {
  last = saved.payroll.runs.last() else return book.months_of(saved.entries).min()
  last.month.plus_months(1)
}

pub fn payees(saved: Book) -> List<Id?> { saved.network.people.keys().map(id => some(id)) + [none] }

// Nobody earns anything in any other closed month, and nothing was ever counted for one.
pub fn closed_months(saved: Book) -> List<YearMonth> {
  months = book.months_of(saved.entries) + saved.payroll.runs.flat_map(run => run.months())
  Set.of(months).into_list().filter(month => saved.payroll.is_closed(month)).sorted()
}

fn uncounted(saved: Book, month: YearMonth) -> Correction {
  paid = saved.settle(month)
  gains =
    nonzero(payees(saved), payee => paid.share_of(payee) - saved.payroll.counted(month, payee))
  Correction { month, gains }
}

// Returns the pay run that closing that month would record, if it's the next to close.
pub fn draft(saved: Book, month: YearMonth) -> PayRun? {
  if next_month(saved) != month { return none }

  paid = saved.settle(month)
  PayRun {
    month,
    earnings: nonzero(payees(saved), payee => paid.share_of(payee)),
    corrections: closed_months(saved)
      .map(closed => uncounted(saved, closed))
      .filter(it => not it.gains.is_empty()),
    debts: nonzero(
      payees(saved),
      payee => pay_run.debt_after(saved.payroll.runs, payee else return 0),
    ),
  }
}

pub fn close(saved: Book, month: YearMonth) -> Book {
  run = draft(saved, month) else fail Refusal.out_of_turn(month)
  Book { ..saved, payroll: Payroll { runs: saved.payroll.runs + [run] } }
}
