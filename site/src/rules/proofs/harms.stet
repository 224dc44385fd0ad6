// The lemmas behind the claims on harm.
part of harms

proof fn same_routes(before: Network, after: Network, rows: [Entry]) {
  require every row in rows { before.people.has(row.agent) and after.people.has(row.agent) }
  require every row in rows { lines.agree_on(row.date, before.people, after.people) }
  claim identical(payout.routes_of(after, rows), payout.routes_of(before, rows))

  (was, now) = (payout.routes_of(before, rows), payout.routes_of(after, rows))
  prove every at, row in rows { now[at].line == was[at].line } by {
    lines.only_one_line(
      was[at].line,
      now[at].line,
      before.people,
      after.people,
      row.agent,
      row.date,
    )
  }
}

// Adding up by person gives the same as adding up by row.
proof fn fees_reach(paid: Payout, network: Network) {
  require payout.is_settled(paid, network)
  claim network.people.keys().sum(id => paid.earned(id)) + paid.company
    == paid.credits.sum(credit => credit.entry.fee)

  people = network.people.keys()
  prove every credit in paid.credits {
    every at in 0..credit.line.size { network.people.has(credit.line[at]) }
  }

  prove every credit in paid.credits {
    people.sum(id => payout.paid_to(id, credit)) == credit.entry.fee - credit.split.company
  } by {
    shares_reach(people, credit)
  }

  sum_by_rows_or_columns(
    people,
    paid.credits,
    (id, credit) => payout.paid_to(id, credit),
    id => paid.earned(id),
    credit => credit.entry.fee - credit.split.company,
  )
}

proof fn shares_reach(people: [Id], credit: Credit) {
  require lines.has_no_repeats(people) and every id in credit.line { people.has(id) }
  claim people.sum(id => payout.paid_to(id, credit)) == credit.entry.fee - credit.split.company

  first_shares_reach(people, credit, credit.line.size)
}

spec fn paid_in_first(count: Int, id: Id, credit: Credit) -> Int {
  range_list(0, min(count, credit.line.size))
    .sum(at => if credit.line[at] == id { credit.split.shares[at].kobo } else { 0 })
}

proof fn first_shares_reach(people: [Id], credit: Credit, count: Size) {
  require lines.has_no_repeats(people) and every id in credit.line { people.has(id) }
  require count <= credit.line.size
  claim people.sum(id => paid_in_first(count, id, credit))
    == credit.split.shares[..count].sum(share => share.kobo)

  if count == 0 { return }
  first_shares_reach(people, credit, count - 1)
  (owner, kobo) = (credit.line[count - 1], credit.split.shares[count - 1].kobo)
  prove every id in people {
    paid_in_first(count, id, credit)
      == paid_in_first(count - 1, id, credit) + (if owner == id { kobo } else { 0 })
  }
}

proof fn totals_reach(people: [Id], totals: payout.Totals) {
  require lines.has_no_repeats(people) and every id, _ in totals { people.has(id) }
  claim people.sum(id => payout.total_of(totals, id)) == totals.values().sum()

  sum_by_rows_or_columns(
    people,
    totals.keys(),
    (id, key) => if id == key { payout.total_of(totals, key) } else { 0 },
    id => payout.total_of(totals, id),
    key => payout.total_of(totals, key),
  )
}

// Those who are left out earn nothing on either side.
proof fn listed_gains_balance(network: Network, month: YearMonth, before: Payout, after: Payout) {
  claim if network.people.keys().sum(id => before.earned(id)) + before.company
      == network.people.keys().sum(id => after.earned(id)) + after.company {
    balances(network, month, before, after)
  }
}
