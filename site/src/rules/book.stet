// All that the operations lead keeps: the network, its activity, the rates for each month, and what
// has been paid.
import json { Json }
import time { Date, YearMonth }
import ./cleared { Cleared }
import ./network { Move, Network }
import ./pay_run { PayRun, Payroll, Sums }
import ./payout { Entry, Payout }
import ./person { Id }
import ./plan { Plan }
import ./refusal { Refusal }

// A plan is in force from its month until the month of the next, so new rates leave earlier
// statements alone.
pub data Book {
  network: Network,
  entries: List<Entry> = [],
  plans: Map<YearMonth, Plan> = Map(),
  is_sample: Bool = false,
  payroll: Payroll = Payroll {},
  cleared: Map<YearMonth, Cleared> = Map(),
}
  where entries.all(entry => network.people.has(entry.agent))
    and knows_payees(network, payroll, cleared)
    and cleared.all((month, _) => payroll.is_closed(month))
    and (cleared.is_empty() or entries.all(entry => not cleared.has(entry.date.year_month())))

pub Book is Json

// An id that's free is given to someone new, who must not come into another's pay or debt.
fn knows_payees(network: Network, payroll: Payroll, cleared: Map<YearMonth, Cleared>) -> Bool {
  payroll.runs.all(run => knows_run(network, run)) and every _, kept in cleared {
    (every id, _ in kept.volumes { network.people.has(id) })
      and every id, _ in kept.earnings { network.people.has(id) }
  }
}

fn knows_run(network: Network, run: PayRun) -> Bool {
  knows_all(network, run.earnings)
    and knows_all(network, run.debts)
    and run.corrections.all(it => knows_all(network, it.gains))
}

fn knows_all(network: Network, sums: Sums) -> Bool {
  every payee, _ in sums { network.knows(payee) }
}

proof fn still_knows_payees(
  before: Network,
  after: Network,
  payroll: Payroll,
  cleared: Map<YearMonth, Cleared>,
) {
  require knows_payees(before, payroll, cleared)
    and every id, _ in before.people { after.people.has(id) }
  claim knows_payees(after, payroll, cleared)

  prove every sums: Sums {
    if knows_all(before, sums) { knows_all(after, sums) }
  }
}

pub const empty = Book { network: network.empty }

pub spec fn is_in(date: Date, month: YearMonth) -> Bool {
  date.year == month.year and date.month == month.month
}

pub spec fn rows_in(entries: [Entry], month: YearMonth) -> [Entry] {
  entries.filter(entry => is_in(entry.date, month))
}

pub fn Book.entries_in(self, month: YearMonth) -> List<Entry> {
  claim result == rows_in(@entries, month)

  @entries.filter(entry => entry.date.year_month() == month)
}

pub fn months_of(entries: [Entry]) -> List<YearMonth> {
  claim every month: YearMonth {
    result.has(month) == any entry in entries { is_in(entry.date, month) }
  }

  Set.of(entries.map(entry => entry.date.year_month())).into_list().sorted()
}

// It's the plan that began last, of those that had begun by that month. Before any, it's the
// standard one.
pub spec fn is_in_force(found: Plan, plans: Map<YearMonth, Plan>, month: YearMonth) -> Bool {
  (found == plan.standard or any from, _ in plans { from <= month })
    and every from, begun in plans {
      is_latest = every other, _ in plans { other <= from or month < other }
      if from <= month and is_latest { found == begun }
    }
}

fn Book.last_plan_by(self, month: YearMonth) -> YearMonth? {
  claim if result is some(last) { @plans.has(last) and last <= month }
  claim every from, _ in @plans { month < from or (result is some(last) and from <= last) }

  @plans.keys().filter(from => from <= month).max()
}

pub fn Book.plan_for(self, month: YearMonth) -> Plan {
  claim is_in_force(result, @plans, month)

  began = @last_plan_by(month) else return plan.standard
  @plans.get(began) else panic("it's one of the keys")
}

pub fn Book.next_plan_after(self, month: YearMonth) -> YearMonth? {
  claim if result is some(next) { @plans.has(next) and month < next }
  claim every from, _ in @plans { from <= month or (result is some(next) and next <= from) }

  @plans.keys().filter(from => from > month).min()
}

pub fn Book.settle(self, month: YearMonth) -> Payout {
  // A month pays for all of its own rows and no others, by the tiers that are in force for it.
  claim result.credits.map(credit => credit.entry) == rows_in(@entries, month)

  // One that was cleared has no rows, and pays just what it did then.
  claim result.is_cleared == @cleared.has(month)
  claim if @cleared.get(month) is some(kept) { identical(result, kept.payout()) }
  claim @cleared.has(month) or is_in_force(result.plan, @plans, month)
  claim @cleared.has(month) or payout.is_settled(result, @network)

  if @cleared.get(month) is some(kept) { return kept.payout() }
  payout.settle(@network, @plan_for(month), @entries_in(month))
}

pub fn Book.with_network(self, take network: Network) -> Book {
  claim succeeds
    == (knows_payees(network, @payroll, @cleared)
      and every entry in @entries { network.people.has(entry.agent) })
  claim if succeeds { identical(result, Book { ..self, network }) }

  if @entries.any(entry => not network.people.has(entry.agent)) { fail Refusal.unknown_person }
  if not knows_payees(network, @payroll, @cleared) { fail Refusal.unknown_person }
  Book { ..self, network }
}

pub fn Book.with_moves(self, moves: [Move], from: Date) -> Book {
  claim succeeds == @network.with_moves(moves, from) succeeds
  claim if succeeds {
    identical(result, Book { ..self, network: @network.with_moves(moves, from) })
  }

  moved = @network.with_moves(moves, from)
  proof still_knows_payees(@network, moved, @payroll, @cleared)
  @with_network(moved)
}

// The month is that one or a later one, and comes before the next change of rates.
pub spec fn is_in_stretch(month: YearMonth, from: YearMonth, plans: Map<YearMonth, Plan>) -> Bool {
  from <= month and every next, _ in plans { next <= from or month < next }
}

pub fn Book.with_plan(self, from: YearMonth, take plan: Plan) -> Book {
  claim identical(result, Book { ..self, plans: result.plans })

  // The plan holds from its month until the next change. Every other month keeps its own.
  claim every month: YearMonth {
    result.plan_for(month)
      == if is_in_stretch(month, from, @plans) { plan } else { @plan_for(month) }
  } by {
    prove if is_in_stretch(month, from, @plans) { result.last_plan_by(month) == from }
    prove if not is_in_stretch(month, from, @plans) {
      result.last_plan_by(month) == @last_plan_by(month)
    }
  }

  var plans = @plans
  plans[from] = plan
  Book { ..self, plans }
}

pub fn Book.with_entries(self, added: [Entry]) -> Book {
  claim succeeds == every entry in added {
    @network.people.has(entry.agent) and not @cleared.has(entry.date.year_month())
  }

  claim if succeeds {
    is_permutation(result.entries, @entries + added)
      and identical(result, Book { ..self, entries: result.entries })
  }

  if added.any(entry => not @network.people.has(entry.agent)) { fail Refusal.unknown_person }
  if added.any(entry => @cleared.has(entry.date.year_month())) { fail Refusal.month_cleared }
  Book { ..self, entries: (@entries + added).sorted_by(entry => entry.date) }
}

// Two transactions can be alike in every way, so this removes only one of them.
pub fn Book.without_entry(self, entry: Entry) -> Book {
  claim identical(result, Book { ..self, entries: result.entries })
  claim if @entries.has(entry) {
    is_permutation(result.entries + [entry], @entries)
  } else {
    result.entries == @entries
  }

  at = @entries.find(entry) else return self
  Book { ..self, entries: @entries[..at] + @entries[at + 1..] }
}

pub fn Book.without_months(self, months: [YearMonth]) -> Book {
  claim identical(result, Book { ..self, entries: result.entries })
  claim every month: YearMonth {
    rows_in(result.entries, month) == if months.has(month) { [] } else { rows_in(@entries, month) }
  }

  Book { ..self, entries: @entries.filter(entry => not months.has(entry.date.year_month())) }
}

// A closed month keeps its earnings as they stand, so clearing it takes no money back.
pub fn Book.with_month_cleared(self, month: YearMonth) -> Book {
  claim identical(result, Book { ..self, entries: result.entries, cleared: result.cleared })
  claim every other: YearMonth {
    rows_in(result.entries, other) == if other == month { [] } else { rows_in(@entries, other) }
  }

  claim every other: YearMonth {
    result.cleared.get(other)
      == if other == month and @payroll.is_closed(month) {
        some(cleared.keep(@settle(month)))
      } else {
        @cleared.get(other)
      }
  }

  emptied = @without_months([month])
  if not @payroll.is_closed(month) { return emptied }

  var months = @cleared
  months[month] = cleared.keep(@settle(month))
  Book { ..emptied, cleared: months }
}

pub fn Book.without_person(self, id: Id) -> Book {
  claim if succeeds { identical(result, Book { ..self, network: result.network }) }
  claim if succeeds {
    every other: Id {
      result.network.people.get(other)
        == if other == id { none } else { @network.people.get(other) }
    }
  }

  // Nobody leaves who has a sum in a pay run or a cleared month.
  claim if succeeds {
    (every run in @payroll.runs {
      run.earned(id) == 0
        and run.brought(id) == 0
        and every it in run.corrections { pay_run.sum_for(it.gains, id) == 0 }
    })
      and every _, kept in @cleared {
        kept.payout().earned(id) == 0 and kept.payout().volume(id) == 0
      }
  }

  if @entries.any(entry => entry.agent == id) {
    fail Refusal.has_activity(@network.person(id).name)
  }

  if @payroll.has_sum_for(id) or @cleared.any((_, kept) => kept.has_sum_for(id)) {
    fail Refusal.has_pay(@network.person(id).name)
  }

  @with_network(@network.without_person(id))
}
