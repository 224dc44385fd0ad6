// What was paid when each month was closed. A pay run is only ever added, and never changed.
import json { Json }
import time { YearMonth }
import ./person { Id }

// A payee of none is the company. Someone who isn't in it has a sum of 0.
pub type Sums = Map<Id?, Int>

pub fn sum_for(sums: Sums, payee: Id?) -> Int { sums.get(payee) else 0 }

// Zeros are left out. That saves room, and leaves no trace of someone who can still be removed.
pub fn nonzero(all: [(Id?, Int)]) -> Sums {
  claim every payee, kobo in result { kobo != 0 and all.has((payee, kobo)) }
  claim every it in all { it.1 == 0 or result.has(it.0) }

  var sums = Sums()
  for (payee, kobo) in all {
    if kobo != 0 { sums[payee] = kobo }
  }

  sums
}

// What people gain in one closed month. A loss is negative.
pub data Correction { key month: YearMonth, gains: Sums }

pub fn total_gain(corrections: [Correction], payee: Id?) -> Int {
  corrections.sum(it => sum_for(it.gains, payee))
}

pub spec fn gain_in(corrections: [Correction], month: YearMonth, payee: Id?) -> Int {
  corrections.sum(it => if it.month == month { sum_for(it.gains, payee) } else { 0 })
}

pub spec fn are_distinct(months: [YearMonth]) -> Bool {
  every later in 0..months.size {
    every earlier in 0..later { months[earlier] != months[later] }
  }
}

// Leaves out the months in which nobody gains or loses.
pub fn nonempty(all: [Correction]) -> List<Correction> {
  proved require are_distinct(all.map(it => it.month))
  claim every it in result {
    not it.gains.is_empty() and any other in all { identical(it, other) }
  }

  claim every it in all {
    every payee: Id? { gain_in(result, it.month, payee) == sum_for(it.gains, payee) }
  }

  claim every month: YearMonth {
    every payee: Id? {
      gain_in(result, month, payee) == 0 or any it in all { it.month == month }
    }
  }

  all.filter(it => not it.gains.is_empty())
}

// `debts` are those that were brought forward. The payments and the debts that are carried forward
// follow from the rest.
pub data PayRun { month: YearMonth, earnings: Sums, corrections: List<Correction>, debts: Sums }

pub fn PayRun.earned(self, payee: Id?) -> Int { sum_for(@earnings, payee) }
pub fn PayRun.corrected(self, payee: Id?) -> Int { total_gain(@corrections, payee) }
pub fn PayRun.brought(self, id: Id) -> Int { sum_for(@debts, id) }

// These say the same in a proof's numbers, which have no limit.
pub spec fn credited(run: PayRun, payee: Id?) -> Int {
  run.earned(payee) + run.corrections.sum(it => sum_for(it.gains, payee))
}

pub spec fn payment_to(run: PayRun, id: Id) -> Int { max(credited(run, id) - run.brought(id), 0) }
pub spec fn owing(run: PayRun, id: Id) -> Int { max(run.brought(id) - credited(run, id), 0) }

pub spec fn owing_after(runs: [PayRun], id: Id) -> Int {
  if runs.last() is some(last) { owing(last, id) } else { 0 }
}

fn PayRun.balance(self, id: Id) -> Int { @earned(id) + @corrected(id) - @brought(id) }

pub fn PayRun.payment(self, id: Id) -> Int {
  claim result == payment_to(self, id) and result >= 0

  max(@balance(id), 0)
}

pub fn PayRun.carried(self, id: Id) -> Int {
  claim result == owing(self, id) and result >= 0

  max(-@balance(id), 0)
}

// Returns the payments of those who are paid anything.
pub fn PayRun.payments(self, people: [Id]) -> List<Int> {
  claim result.size == people.count(id => @payment(id) != 0)
  claim result.sum() == people.sum(id => @payment(id))

  people.map(id => @payment(id)).filter(kobo => kobo > 0)
}

// It's what the run counted for that month, as earnings or as a correction.
pub spec fn counted_by(run: PayRun, month: YearMonth, payee: Id?) -> Int {
  (if run.month == month { run.earned(payee) } else { 0 }) + gain_in(run.corrections, month, payee)
}

pub spec fn counted_in(runs: [PayRun], month: YearMonth, payee: Id?) -> Int {
  runs.sum(run => counted_by(run, month, payee))
}

fn PayRun.counted(self, month: YearMonth, payee: Id?) -> Int {
  claim result == counted_by(self, month, payee)

  corrected = @corrections.sum(it => if it.month == month { sum_for(it.gains, payee) } else { 0 })
  if @month == month { @earned(payee) + corrected } else { corrected }
}

fn PayRun.months(self) -> List<YearMonth> {
  claim every month: YearMonth {
    every payee: Id? { result.has(month) or counted_by(self, month, payee) == 0 }
  }

  @corrections.map(it => it.month) + [@month]
}

fn PayRun.payees(self) -> List<Id?> {
  @earnings.keys() + @debts.keys() + @corrections.flat_map(it => it.gains.keys())
}

// Returns the debt that someone is left with after these pay runs.
pub fn debt_after(runs: [PayRun], id: Id) -> Int {
  claim result == owing_after(runs, id)

  runs.last()?.carried(id) else 0
}

// It's for the month after the last, corrects only earlier ones, and brings just the debts that
// were left.
fn follows(run: PayRun, earlier: [PayRun]) -> Bool {
  claim if result {
    every id: Id { run.brought(id) == owing_after(earlier, id) }
  }

  is_next = if earlier.first() is some(first) {
    first.month.months_until(run.month) == earlier.size
  } else {
    true
  }

  people = run.payees() + (earlier.last()?.payees() else [])

  is_next
    and run.corrections.all(it => it.month < run.month)
    and people.all(payee => if payee is some(id) {
      run.brought(id) == debt_after(earlier, id)
    } else {
      true
    })
}

pub fn are_in_turn(runs: [PayRun]) -> Bool {
  every at, run in runs { follows(run, runs[..at]) }
}

pub data Payroll { runs: List<PayRun> = [] } where are_in_turn(runs)
pub Payroll is Json

// Months before the first pay run count as closed too.
pub fn Payroll.is_closed(self, month: YearMonth) -> Bool {
  @runs.last() is some(last) and month <= last.month
}

pub proof fn counts_only_closed_months(payroll: Payroll) {
  claim every run in payroll.runs {
    payroll.is_closed(run.month) and every it in run.corrections { payroll.is_closed(it.month) }
  }
}

// A month before the first has a pay run in which nothing was paid.
pub fn Payroll.run_for(self, month: YearMonth) -> PayRun? {
  claim (result is not none) == @is_closed(month)
  claim every run in @runs {
    if run.month == month { result == run }
  }

  if not @is_closed(month) { return none }

  @runs.first_where(run => run.month == month)
    else PayRun { month, earnings: Sums(), corrections: [], debts: Sums() }
}

pub fn Payroll.counted(self, month: YearMonth, payee: Id?) -> Int {
  claim result == counted_in(@runs, month, payee)

  @runs.sum(run => run.counted(month, payee))
}

pub fn Payroll.counted_months(self) -> List<YearMonth> {
  claim every month: YearMonth {
    every payee: Id? { result.has(month) or counted_in(@runs, month, payee) == 0 }
  }

  @runs.flat_map(run => run.months())
}

pub fn Payroll.has_sum_for(self, id: Id) -> Bool { @runs.any(run => run.payees().has(id)) }
