// What must never happen to anyone's pay. These claims compare whole months, as people see them.
import time { Date, YearMonth }
import ./book { Book, Choices }
import ./comparison
import ./lines
import ./network { Move, Network }
import ./payout { Credit, Entry, Payout }
import ./person { Id }
import ./plan { Plan }

part proofs/harms

// The gains and losses that are listed, with the company's, come to nothing.
spec fn balances(network: Network, before: Payout, after: Payout) -> Bool {
  if comparison.changes(network.people.keys(), before, after) returns listed {
    listed.sum(change => change.gain()) == before.company - after.company
  }
}

pub proof fn moves_make_no_money(saved: Book, moves: [Move], from: Date) {
  claim if saved.with_moves(moves, from) returns moved {
    balances(moved.network, saved.settle(from.year_month()), moved.settle(from.year_month()))
  }

  if saved.with_moves(moves, from) returns moved {
    nothing_goes_astray(saved, from.year_month())
    nothing_goes_astray(moved, from.year_month())
  }
}

pub proof fn rates_make_no_money(saved: Book, from: YearMonth, plan: Plan) {
  claim balances(saved.network, saved.settle(from), saved.with_plan(from, plan).settle(from))

  nothing_goes_astray(saved, from)
  nothing_goes_astray(saved.with_plan(from, plan), from)
}

// A month that has been paid out isn't disturbed by a transfer that begins after it.
pub proof fn moves_spare_earlier_months(saved: Book, moves: [Move], from: Date, month: YearMonth) {
  require month < from.year_month()
  claim if saved.with_moves(moves, from) returns moved {
    moved.settle(month) == saved.settle(month)
  }

  if saved.with_moves(moves, from) returns moved {
    rows = saved.entries_in(month)
    prove every row in rows { row.date < from }
    same_routes(saved.network, moved.network, rows)
  }
}

pub proof fn rates_spare_earlier_months(
  saved: Book,
  from: YearMonth,
  plan: Plan,
  month: YearMonth,
) {
  require month < from
  claim saved.with_plan(from, plan).settle(month) == saved.settle(month)
}

// They're the fees of its rows, or what was kept of them when it was cleared.
pub spec fn fees_in(saved: Book, month: YearMonth) -> Int {
  if saved.cleared.get(month) is some(kept) {
    kept.earnings.values().sum() + kept.company
  } else {
    book.rows_in(saved.entries, month).sum(entry => entry.fee)
  }
}

// No kobo goes to someone who isn't listed, so the totals on the page add up to the month's fees.
pub proof fn nothing_goes_astray(saved: Book, month: YearMonth) {
  claim if saved.settle(month) returns paid {
    saved.network.people.keys().sum(id => paid.earned(id)) + paid.company == fees_in(saved, month)
  }

  claim if saved.settle(month) returns paid { paid.fees() == fees_in(saved, month) }

  if saved.settle(month) returns paid {
    if saved.cleared.has(month) {
      totals_reach(saved.network.people.keys(), paid.earnings)
    } else {
      fees_reach(paid, saved.network)
    }
  }
}

// Rows are counted, since two transactions can be alike in every way.
pub proof fn a_paste_loses_only_what_was_chosen(
  saved: Book,
  pasted: [Entry],
  choices: Choices,
  row: Entry,
) {
  claim if saved.with_paste(pasted, choices) returns after {
    chosen = choices.get(row.date.year_month())
    kept = if chosen == some(:replace) { 0 } else { saved.entries.count_of(row) }
    taken = if chosen == some(:leave_alone) { 0 } else { pasted.count_of(row) }
    after.entries.count_of(row) >= kept + taken
  }
}
