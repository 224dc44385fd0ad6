// The lemmas behind the claims on pay runs.
part of pay_harms

// Each debt that's carried forward is brought into the next pay run, so only the last is left.
proof fn debts_cancel(runs: [PayRun], id: Id) {
  require every at, run in runs { run.brought(id) == owing_after(runs[..at], id) }
  claim runs.sum(run => payment_to(run, id)) - owing_after(runs, id)
    == runs.sum(run => credited(run, id))

  if not runs.is_empty() { debts_cancel(runs[..runs.size - 1], id) }
}

proof fn run_adds_up(run: PayRun, months: [YearMonth], payee: Id?) {
  require pay_run.are_distinct(months) and months.has(run.month)
  require every it in run.corrections { months.has(it.month) }
  claim months.sum(month => counted_by(run, month, payee)) == credited(run, payee)

  sum_by_rows_or_columns(
    months,
    run.corrections,
    (month, it) => if it.month == month { sum_for(it.gains, payee) } else { 0 },
    month => gain_in(run.corrections, month, payee),
    it => sum_for(it.gains, payee),
  )
}

proof fn counts_what_is_earned(
  book: Book,
  month: YearMonth,
  after: Book,
  other: YearMonth,
  payee: Id?,
) {
  require closing.close(book, month) returns made and identical(made, after)
  require after.payroll.is_closed(other) and after.network.knows(payee)
  require after.settle(other) returns _
  claim counted_in(after.payroll.runs, other, payee) == after.settle(other).share_of(payee)

  run = closing.draft(book, month) else return
  so_far = counted_in(book.payroll.runs, other, payee)

  if not book.payroll.is_closed(other) {
    pay_run.counts_only_closed_months(book.payroll)
    prove every it in book.payroll.runs { counted_by(it, other, payee) == 0 }
    prove so_far == 0

    // It's before the first month to close, which is the earliest with rows.
    if other != month {
      prove book.payroll.runs.is_empty() and other < month
      closing.earns_nothing(book, other, payee)
    }
  }

  prove closing.earns(book, other, payee, so_far + counted_by(run, other, payee))
}

proof fn counts_all_that_is_earned(
  book: Book,
  month: YearMonth,
  after: Book,
  months: [YearMonth],
  id: Id,
) {
  require closing.close(book, month) returns made and identical(made, after)
  require after.network.people.has(id)
  require every it in months { after.payroll.is_closed(it) and after.settle(it) returns _ }
  claim months.sum(it => counted_in(after.payroll.runs, it, id))
    == months.sum(it => after.settle(it).share_of(id))

  last = months.last() else return
  counts_all_that_is_earned(book, month, after, months[..months.size - 1], id)
  counts_what_is_earned(book, month, after, last, id)
}

proof fn month_adds_up(book: Book, month: YearMonth, after: Book, other: YearMonth) {
  require closing.close(book, month) returns made and identical(made, after)
  require after.payroll.is_closed(other) and after.settle(other) returns _
  claim after.network.people.keys().sum(id => counted_in(after.payroll.runs, other, id))
    == fees_in(after, other) - counted_in(after.payroll.runs, other, none)

  now = after.settle(other)
  harms.nothing_goes_astray(after, other)
  counts_what_is_earned(book, month, after, other, none)
  prove every id in after.network.people.keys() {
    counted_in(after.payroll.runs, other, id) == now.earned(id)
  } by {
    counts_what_is_earned(book, month, after, other, id)
  }
}

// Adding up by pay run gives the same as adding up by the month that was paid for.
proof fn runs_add_up(book: Book, closed: [YearMonth], payee: Id?) {
  require are_all_closed(closed, book)
  claim all_credited(book, payee) == closed.sum(it => counted_in(book.payroll.runs, it, payee))

  runs = book.payroll.runs
  pay_run.counts_only_closed_months(book.payroll)
  prove every run in runs {
    credited(run, payee) == closed.sum(it => counted_by(run, it, payee))
  } by {
    run_adds_up(run, closed, payee)
  }

  sum_by_rows_or_columns(
    runs,
    closed,
    (run, it) => counted_by(run, it, payee),
    run => credited(run, payee),
    it => counted_in(runs, it, payee),
  )
}
