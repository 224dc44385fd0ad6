// What must never happen to anyone's pay. These claims compare whole months, as people see them.
import time { Date, YearMonth }
import ./book { Book }
import ./comparison
import ./lines
import ./network { Move, Network }
import ./payout { Credit, Entry, Payout }
import ./person { Id }
import ./plan { Plan }

// The gains and losses that are listed, with the company's, come to nothing.
spec fn balances(network: Network, before: Payout, after: Payout) -> Bool {
  if comparison.changes(network.people.keys(), before, after) returns listed {
    listed.sum(change => change.after.earned - change.before.earned)
      == before.company - after.company
  }
}

pub proof fn moves_make_no_money(saved: Book, moves: [Move], from: Date) {
  claim if saved.with_moves(moves, from) returns moved {
    balances(moved.network, saved.settle(from.year_month()), moved.settle(from.year_month()))
  }

  if saved.with_moves(moves, from) returns moved {
    nothing_goes_astray(saved, from.year_month())
    nothing_goes_astray(moved, from.year_month())
  }
}

pub proof fn rates_make_no_money(saved: Book, from: YearMonth, plan: Plan) {
  claim balances(saved.network, saved.settle(from), saved.with_plan(from, plan).settle(from))

  nothing_goes_astray(saved, from)
  nothing_goes_astray(saved.with_plan(from, plan), from)
}

// A month that has been paid out isn't disturbed by a transfer that begins after it.
pub proof fn moves_spare_earlier_months(saved: Book, moves: [Move], from: Date, month: YearMonth) {
  require month < from.year_month()
  claim if saved.with_moves(moves, from) returns moved {
    moved.settle(month) == saved.settle(month)
  }

  if saved.with_moves(moves, from) returns moved {
    rows = saved.entries_in(month)
    prove every row in rows { row.date < from }
    same_routes(saved.network, moved.network, rows)
  }
}

pub proof fn rates_spare_earlier_months(
  saved: Book,
  from: YearMonth,
  plan: Plan,
  month: YearMonth,
) {
  require month < from
  claim saved.with_plan(from, plan).settle(month) == saved.settle(month)
}

proof fn same_routes(before: Network, after: Network, rows: [Entry]) {
  require every row in rows { before.people.has(row.agent) and after.people.has(row.agent) }
  require every row in rows { lines.agree_on(row.date, before.people, after.people) }
  claim identical(payout.routes_of(after, rows), payout.routes_of(before, rows))

  (was, now) = (payout.routes_of(before, rows), payout.routes_of(after, rows))
  prove every at, row in rows { now[at].line == was[at].line } by {
    lines.only_one_line(
      was[at].line,
      now[at].line,
      before.people,
      after.people,
      row.agent,
      row.date,
    )
  }
}

// No kobo goes to someone who isn't listed, so the totals on the page add up to the month's fees.
pub proof fn nothing_goes_astray(saved: Book, month: YearMonth) {
  claim if saved.settle(month) returns paid {
    saved.network.people.keys().sum(id => paid.earned(id)) + paid.company
      == book.rows_in(saved.entries, month).sum(entry => entry.fee)
  }

  if saved.settle(month) returns paid { fees_reach(paid, saved.network) }
}

proof fn fees_reach(paid: Payout, network: Network) {
  require payout.is_settled(paid, network)
  claim network.people.keys().sum(id => paid.earned(id)) + paid.company
    == paid.credits.sum(credit => credit.entry.fee)

  people = network.people.keys()
  prove every credit in paid.credits {
    every at in 0..credit.line.size { network.people.has(credit.line[at]) }
  }

  prove every credit in paid.credits {
    people.sum(id => payout.paid_to(id, credit)) == credit.entry.fee - credit.split.company
  } by {
    shares_reach(people, credit)
  }

  sum_by_rows_or_columns(
    people,
    paid.credits,
    (id, credit) => payout.paid_to(id, credit),
    id => paid.earned(id),
    credit => credit.entry.fee - credit.split.company,
  )
}

proof fn shares_reach(people: [Id], credit: Credit) {
  require lines.has_no_repeats(people) and every id in credit.line { people.has(id) }
  claim people.sum(id => payout.paid_to(id, credit)) == credit.entry.fee - credit.split.company

  first_shares_reach(people, credit, credit.line.size)
}

spec fn paid_in_first(count: Int, id: Id, credit: Credit) -> Int {
  range_list(0, min(count, credit.line.size))
    .sum(at => if credit.line[at] == id { credit.split.shares[at].kobo } else { 0 })
}

proof fn first_shares_reach(people: [Id], credit: Credit, count: Size) {
  require lines.has_no_repeats(people) and every id in credit.line { people.has(id) }
  require count <= credit.line.size
  claim people.sum(id => paid_in_first(count, id, credit))
    == credit.split.shares[..count].sum(share => share.kobo)

  if count == 0 { return }
  first_shares_reach(people, credit, count - 1)
  (owner, kobo) = (credit.line[count - 1], credit.split.shares[count - 1].kobo)
  prove every id in people {
    paid_in_first(count, id, credit)
      == paid_in_first(count - 1, id, credit) + (if owner == id { kobo } else { 0 })
  }
}
