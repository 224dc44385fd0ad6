// What must never happen to anyone's pay. These claims compare whole months, as people see them.
import time { Date, YearMonth }
import ./book { Book, rows_in }
import ./comparison
import ./lines
import ./listing
import ./network { Move, Network }
import ./paste { Choices }
import ./payout { Credit, Entry, Payout }
import ./pay_run { PayRun }
import ./person { Id, Person }
import ./plan { Plan }

part proofs/harms

// The gains and losses that are listed, with the company's, come to nothing.
spec fn balances(network: Network, month: YearMonth, before: Payout, after: Payout) -> Bool {
  people = listing.in_comparison(network, month, before, after)
  if comparison.changes(people, before, after) returns listed {
    listed.sum(change => change.gain()) == before.company - after.company
  }
}

pub proof fn moves_make_no_money(book: Book, moves: [Move], from: Date) {
  claim if book.with_moves(moves, from) returns moved {
    balances(
      moved.network,
      from.year_month(),
      book.settle(from.year_month()),
      moved.settle(from.year_month()),
    )
  }

  if book.with_moves(moves, from) returns moved {
    nothing_goes_astray(book, from.year_month())
    nothing_goes_astray(moved, from.year_month())
    listed_gains_balance(
      moved.network,
      from.year_month(),
      book.settle(from.year_month()),
      moved.settle(from.year_month()),
    )
  }
}

pub proof fn rates_make_no_money(book: Book, from: YearMonth, plan: Plan) {
  claim balances(book.network, from, book.settle(from), book.with_plan(from, plan).settle(from))

  nothing_goes_astray(book, from)
  nothing_goes_astray(book.with_plan(from, plan), from)
}

// A month that has been paid out isn't disturbed by a transfer that begins after it.
pub proof fn moves_spare_earlier_months(book: Book, moves: [Move], from: Date, month: YearMonth) {
  require month < from.year_month()
  claim if book.with_moves(moves, from) returns moved { moved.settle(month) == book.settle(month) }

  if book.with_moves(moves, from) returns moved {
    rows = book.entries_in(month)
    prove every row in rows { row.date < from }
    same_routes(book.network, moved.network, rows)
  }
}

pub proof fn rates_spare_earlier_months(book: Book, from: YearMonth, plan: Plan, month: YearMonth) {
  require month < from
  claim book.with_plan(from, plan).settle(month) == book.settle(month)
}

// They're the fees of its rows, or what was kept of them when it was cleared.
pub spec fn fees_in(book: Book, month: YearMonth) -> Int {
  if book.cleared.get(month) is some(kept) {
    kept.earnings.values().sum() + kept.company
  } else {
    rows_in(book.entries, month).sum(entry => entry.fee)
  }
}

// No kobo goes to someone who isn't listed, so the totals on the page add up to the month's fees.
pub proof fn nothing_goes_astray(book: Book, month: YearMonth) {
  claim if book.settle(month) returns paid {
    book.network.people.keys().sum(id => paid.earned(id)) + paid.company == fees_in(book, month)
  }

  claim if book.settle(month) returns paid { paid.fees() == fees_in(book, month) }

  if book.settle(month) returns paid {
    if book.cleared.has(month) {
      totals_reach(book.network.people.keys(), paid.earnings)
    } else {
      fees_reach(paid, book.network)
    }
  }
}

// Whoever is left out, the totals that are listed still add up to the month's fees.
pub proof fn no_list_hides_earnings(book: Book, month: YearMonth) {
  claim if book.settle(month) returns paid {
    listing.in_totals(book.network, month, paid).sum(id => paid.earned(id)) + paid.company
      == fees_in(book, month)
  }

  nothing_goes_astray(book, month)
}

pub proof fn no_list_hides_a_payment_or_a_debt(network: Network, run: PayRun) {
  claim if listing.in_pay_run(network, run) returns listed {
    everyone = network.people.keys()
    listed.sum(id => pay_run.payment_to(run, id)) == everyone.sum(id => pay_run.payment_to(run, id))
      and listed.sum(id => pay_run.owing(run, id)) == everyone.sum(id => pay_run.owing(run, id))
  }
}

// The month pays just as it did, so every rate, statement and sum earned is the same.
pub proof fn a_last_month_changes_no_pay(
  book: Book,
  id: Id,
  last_month: YearMonth?,
  edited: Network,
  month: YearMonth,
) {
  require book.network.people.has(id)
  require book.network.with_details(id, Person {
    ..book.network.person(id),
    last_month,
  }) returns made and identical(made, edited)

  claim if book.with_network(edited) returns after { after.settle(month) == book.settle(month) }

  same_routes(book.network, edited, book.entries_in(month))
}

// Rows are counted, since two transactions can be alike in every way.
pub proof fn a_paste_loses_only_what_was_chosen(
  book: Book,
  pasted: [Entry],
  choices: Choices,
  row: Entry,
) {
  claim if paste.apply(book, pasted, choices) returns after {
    chosen = choices.get(row.date.year_month())
    kept = if chosen == some(:replace) { 0 } else { book.entries.count_of(row) }
    taken = if chosen == some(:leave_alone) { 0 } else { pasted.count_of(row) }
    after.entries.count_of(row) >= kept + taken
  }
}
