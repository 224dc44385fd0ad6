// What was paid when each month was closed. A pay run is only ever added, and never changed.
import json { Json }
import time { YearMonth }
import ./person { Id }

// A payee of none is the company. Someone who isn't in it has a sum of 0.
pub type Sums = Map<Id?, Int>

pub fn sum_for(sums: Sums, payee: Id?) -> Int { sums.get(payee) else 0 }

// Zeros are left out. That saves room, and leaves no trace of someone who can still be removed.
pub fn nonzero(payees: [Id?], kobo_of: pure fn(Id?) -> Int) -> Sums {
  var sums = Sums()
  for payee in payees {
    kobo = kobo_of(payee)
    if kobo != 0 { sums[payee] = kobo }
  }

  sums
}

// What people gain in one closed month. A loss is negative.
pub data Correction { key month: YearMonth, gains: Sums }

pub fn total_gain(corrections: [Correction], payee: Id?) -> Int {
  corrections.sum(it => sum_for(it.gains, payee))
}

// `debts` are those that were brought forward. The payments and the debts that are carried forward
// follow from the rest.
pub data PayRun { month: YearMonth, earnings: Sums, corrections: List<Correction>, debts: Sums }

pub fn PayRun.earned(self, payee: Id?) -> Int { sum_for(@earnings, payee) }
pub fn PayRun.corrected(self, payee: Id?) -> Int { total_gain(@corrections, payee) }
pub fn PayRun.brought(self, id: Id) -> Int { sum_for(@debts, id) }

fn PayRun.balance(self, id: Id) -> Int { @earned(id) + @corrected(id) - @brought(id) }

pub fn PayRun.payment(self, id: Id) -> Int {
  claim result == max(@earned(id) + @corrected(id) - @brought(id), 0)

  max(@balance(id), 0)
}

pub fn PayRun.carried(self, id: Id) -> Int {
  claim result >= 0
  claim @payment(id) - result == @earned(id) + @corrected(id) - @brought(id)

  max(-@balance(id), 0)
}

// Returns the payments of those who are paid anything.
pub fn PayRun.payments(self, people: [Id]) -> List<Int> {
  people.map(id => @payment(id)).filter(kobo => kobo > 0)
}

// Returns what it counted for that month, as earnings or as a correction.
pub fn PayRun.counted(self, month: YearMonth, payee: Id?) -> Int {
  (if @month == month { @earned(payee) } else { 0 })
    + @corrections.sum(it => if it.month == month { sum_for(it.gains, payee) } else { 0 })
}

pub fn PayRun.months(self) -> List<YearMonth> { @corrections.map(it => it.month) + [@month] }

pub fn PayRun.payees(self) -> List<Id?> {
  @earnings.keys() + @debts.keys() + @corrections.flat_map(it => it.gains.keys())
}

// Returns the debt that someone is left with after these pay runs.
pub fn debt_after(runs: [PayRun], id: Id) -> Int { runs.last()?.carried(id) else 0 }

// It's for the month after the last, corrects only earlier ones, and brings just the debts that
// were left.
fn follows(run: PayRun, earlier: [PayRun]) -> Bool {
  is_next = if earlier.last() is some(last) {
    last.month.months_until(run.month) == 1
  } else {
    true
  }

  people = run.payees() + (earlier.last()?.payees() else [])

  is_next
    and run.corrections.all(it => it.month < run.month)
    and people.all(payee => if payee is some(id) {
      run.brought(id) == debt_after(earlier, id)
    } else {
      true
    })
}

pub fn are_in_turn(runs: [PayRun]) -> Bool {
  every at, run in runs { follows(run, runs[..at]) }
}

pub data Payroll { runs: List<PayRun> = [] } where are_in_turn(runs)
pub Payroll is Json

// Months before the first pay run count as closed too.
pub fn Payroll.is_closed(self, month: YearMonth) -> Bool {
  @runs.last() is some(last) and month <= last.month
}

// A month before the first has a pay run in which nothing was paid.
pub fn Payroll.run_for(self, month: YearMonth) -> PayRun? {
  if not @is_closed(month) { return none }

  @runs.first_where(run => run.month == month)
    else PayRun { month, earnings: Sums(), corrections: [], debts: Sums() }
}

pub fn Payroll.counted(self, month: YearMonth, payee: Id?) -> Int {
  @runs.sum(run => run.counted(month, payee))
}

pub fn Payroll.has_sum_for(self, id: Id) -> Bool { @runs.any(run => run.payees().has(id)) }
