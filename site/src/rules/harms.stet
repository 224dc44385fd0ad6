// What must never happen to anyone's pay. These claims compare whole months, as people see them.
import time { Date, YearMonth }
import ./book { Book }
import ./comparison
import ./lines
import ./listing
import ./network { Move, Network }
import ./paste { Choices }
import ./payout { Credit, Entry, Payout }
import ./pay_run { PayRun }
import ./person { Id, Person }
import ./plan { Plan }

part proofs/harms

// The gains and losses that are listed, with the company's, come to nothing.
spec fn balances(network: Network, month: YearMonth, before: Payout, after: Payout) -> Bool {
  people = listing.in_comparison(network, month, before, after)
  if comparison.changes(people, before, after) returns listed {
    listed.sum(change => change.gain()) == before.company - after.company
  }
}

pub proof fn moves_make_no_money(saved: Book, moves: [Move], from: Date) {
  claim if saved.with_moves(moves, from) returns moved {
    balances(
      moved.network,
      from.year_month(),
      saved.settle(from.year_month()),
      moved.settle(from.year_month()),
    )
  }

  if saved.with_moves(moves, from) returns moved {
    nothing_goes_astray(saved, from.year_month())
    nothing_goes_astray(moved, from.year_month())
    listed_gains_balance(
      moved.network,
      from.year_month(),
      saved.settle(from.year_month()),
      moved.settle(from.year_month()),
    )
  }
}

pub proof fn rates_make_no_money(saved: Book, from: YearMonth, plan: Plan) {
  claim balances(saved.network, from, saved.settle(from), saved.with_plan(from, plan).settle(from))

  nothing_goes_astray(saved, from)
  nothing_goes_astray(saved.with_plan(from, plan), from)
}

// A month that has been paid out isn't disturbed by a transfer that begins after it.
pub proof fn moves_spare_earlier_months(saved: Book, moves: [Move], from: Date, month: YearMonth) {
  require month < from.year_month()
  claim if saved.with_moves(moves, from) returns moved {
    moved.settle(month) == saved.settle(month)
  }

  if saved.with_moves(moves, from) returns moved {
    rows = saved.entries_in(month)
    prove every row in rows { row.date < from }
    same_routes(saved.network, moved.network, rows)
  }
}

pub proof fn rates_spare_earlier_months(
  saved: Book,
  from: YearMonth,
  plan: Plan,
  month: YearMonth,
) {
  require month < from
  claim saved.with_plan(from, plan).settle(month) == saved.settle(month)
}

// They're the fees of its rows, or what was kept of them when it was cleared.
pub spec fn fees_in(saved: Book, month: YearMonth) -> Int {
  if saved.cleared.get(month) is some(kept) {
    kept.earnings.values().sum() + kept.company
  } else {
    book.rows_in(saved.entries, month).sum(entry => entry.fee)
  }
}

// No kobo goes to someone who isn't listed, so the totals on the page add up to the month's fees.
pub proof fn nothing_goes_astray(saved: Book, month: YearMonth) {
  claim if saved.settle(month) returns paid {
    saved.network.people.keys().sum(id => paid.earned(id)) + paid.company == fees_in(saved, month)
  }

  claim if saved.settle(month) returns paid { paid.fees() == fees_in(saved, month) }

  if saved.settle(month) returns paid {
    if saved.cleared.has(month) {
      totals_reach(saved.network.people.keys(), paid.earnings)
    } else {
      fees_reach(paid, saved.network)
    }
  }
}

// Whoever is left out, the totals that are listed still add up to the month's fees.
pub proof fn no_list_hides_earnings(saved: Book, month: YearMonth) {
  claim if saved.settle(month) returns paid {
    listing.in_totals(saved.network, month, paid).sum(id => paid.earned(id)) + paid.company
      == fees_in(saved, month)
  }

  nothing_goes_astray(saved, month)
}

pub proof fn no_list_hides_a_payment_or_a_debt(network: Network, run: PayRun) {
  claim if listing.in_pay_run(network, run) returns listed {
    everyone = network.people.keys()
    listed.sum(id => pay_run.payment_to(run, id)) == everyone.sum(id => pay_run.payment_to(run, id))
      and listed.sum(id => pay_run.owing(run, id)) == everyone.sum(id => pay_run.owing(run, id))
  }
}

// The month pays just as it did, so every rate, statement and sum earned is the same.
pub proof fn a_last_month_changes_no_pay(
  saved: Book,
  id: Id,
  last_month: YearMonth?,
  edited: Network,
  month: YearMonth,
) {
  require saved.network.people.has(id)
  require saved.network.with_details(id, Person {
    ..saved.network.person(id),
    last_month,
  }) returns made and identical(made, edited)

  claim if saved.with_network(edited) returns after { after.settle(month) == saved.settle(month) }

  same_routes(saved.network, edited, saved.entries_in(month))
}

// Rows are counted, since two transactions can be alike in every way.
pub proof fn a_paste_loses_only_what_was_chosen(
  saved: Book,
  pasted: [Entry],
  choices: Choices,
  row: Entry,
) {
  claim if paste.apply(saved, pasted, choices) returns after {
    chosen = choices.get(row.date.year_month())
    kept = if chosen == some(:replace) { 0 } else { saved.entries.count_of(row) }
    taken = if chosen == some(:leave_alone) { 0 } else { pasted.count_of(row) }
    after.entries.count_of(row) >= kept + taken
  }
}
