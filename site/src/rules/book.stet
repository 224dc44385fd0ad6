// All that the operations lead keeps: the network, its activity, and the rates for each month.
import json { Json }
import time { YearMonth }
import ./network { Network, Refusal }
import ./payout { Entry, Payout }
import ./person { Id }
import ./plan { Plan }

// A plan is in force from its month until the month of the next, so new rates leave earlier
// statements alone.
pub data Book {
  network: Network,
  entries: List<Entry> = [],
  plans: Map<YearMonth, Plan> = Map(),
  is_sample: Bool = false,
} where entries.all(entry => network.people.has(entry.agent))

pub Book is Json

pub const empty = Book { network: network.empty }

pub fn Book.entries_in(self, month: YearMonth) -> List<Entry> {
  @entries.filter(entry => entry.date.year_month() == month)
}

pub fn months_of(entries: [Entry]) -> List<YearMonth> {
  Set.of(entries.map(entry => entry.date.year_month())).into_list().sorted()
}

pub fn Book.plan_for(self, month: YearMonth) -> Plan {
  began = @plans.keys().filter(from => from <= month).max() else return plan.standard
  @plans.get(began) else panic("it's one of the keys")
}

pub fn Book.next_plan_after(self, month: YearMonth) -> YearMonth? {
  @plans.keys().filter(from => from > month).min()
}

pub fn Book.settle(self, month: YearMonth) -> Payout {
  payout.settle(@network, @plan_for(month), @entries_in(month))
}

pub fn Book.with_network(self, take network: Network) -> Book {
  if @entries.any(entry => not network.people.has(entry.agent)) { fail Refusal.unknown_person }
  Book { ..self, network }
}

pub fn Book.with_plan(self, from: YearMonth, take plan: Plan) -> Book {
  var plans = @plans
  plans[from] = plan
  Book { ..self, plans }
}

pub fn Book.with_entries(self, added: [Entry]) -> Book {
  if added.any(entry => not @network.people.has(entry.agent)) { fail Refusal.unknown_person }
  Book { ..self, entries: (@entries + added).sorted_by(entry => entry.date) }
}

// Two transactions can be alike in every way, so this removes only one of them.
pub fn Book.without_entry(self, entry: Entry) -> Book {
  at = @entries.find(entry) else return self
  Book { ..self, entries: @entries[..at] + @entries[at + 1..] }
}

pub fn Book.without_months(self, months: [YearMonth]) -> Book {
  Book { ..self, entries: @entries.filter(entry => not months.has(entry.date.year_month())) }
}

pub fn Book.without_person(self, id: Id) -> Book {
  if @entries.any(entry => entry.agent == id) {
    fail Refusal.has_activity(@network.person(id).name)
  }

  @with_network(@network.without_person(id))
}
