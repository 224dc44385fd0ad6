// Who has a row in a month's lists. After their last month, a person has one only if it isn't
// empty. Each list is in the network's order.
import time { Date, YearMonth }
import ./network { Network }
import ./pay_run { PayRun, credited, owing, payment_to }
import ./payout { Payout }
import ./person { Id }

spec fn is_left_out(network: Network, id: Id, month: YearMonth, is_empty: Bool) -> Bool {
  is_empty and network.people.get(id) is some(member) and member.has_left_before(month)
}

spec fn is_idle(id: Id, shown: Payout) -> Bool { shown.volume(id) == 0 and shown.earned(id) == 0 }

fn has_figures(shown: Payout, id: Id) -> Bool { shown.volume(id) != 0 or shown.earned(id) != 0 }

// Someone whose figures a preview would take away is still listed, so that their loss shows.
pub fn in_comparison(
  network: Network,
  month: YearMonth,
  before: Payout,
  after: Payout,
) -> List<Id> {
  claim result == network.people.keys()
    .filter(id => not is_left_out(network, id, month, is_idle(id, before) and is_idle(id, after)))

  network.people.keys().filter(
    id => not network.has_left_before(id, month)
      or has_figures(before, id)
      or has_figures(after, id)
  )
}

pub fn in_totals(network: Network, month: YearMonth, shown: Payout) -> List<Id> {
  claim result
    == network.people.keys().filter(id => not is_left_out(network, id, month, is_idle(id, shown)))

  in_comparison(network, month, shown, shown)
}

spec fn is_all_zeros(id: Id, run: PayRun) -> Bool {
  run.earned(id) == 0
    and credited(run, id) == 0
    and run.brought(id) == 0
    and payment_to(run, id) == 0
    and owing(run, id) == 0
}

// A correction or a debt can come long after someone has left.
pub fn in_pay_run(network: Network, run: PayRun) -> List<Id> {
  claim result == network.people.keys()
    .filter(id => not is_left_out(network, id, run.month, is_all_zeros(id, run)))

  network.people.keys().filter(
    id => not network.has_left_before(id, run.month)
      or run.earned(id) != 0
      or run.corrected(id) != 0
      or run.brought(id) != 0
  )
}

spec fn has_supervisor_of(id: Id, ids: [Id], network: Network, day: Date) -> Bool {
  network.people.get(id) is some(member)
    and if member.supervisor_on(day) is some(above) { ids.has(above) }
}

fn lines_of(network: Network, day: Date, listed: [Id]) -> List<Id> {
  require every id in listed { network.people.has(id) }
  claim every id in listed { result.has(id) }
  claim every id in result {
    any below in listed { network.line(below, day).has(id) }
  }

  claim every id in result { has_supervisor_of(id, result, network, day) }

  var found = List<Id>()
  for id in listed { found += network.line(id, day) }

  found
}

fn in_order(network: Network, ids: [Id]) -> List<Id> {
  claim every id: Id { result.has(id) == (network.people.has(id) and ids.has(id)) }

  wanted = Set.of(ids)
  network.people.keys().filter(id => wanted.has(id))
}

// Without a leaver's row, whoever is still under them would seem to report to the company.
pub fn in_outline(network: Network, day: Date, listed: [Id]) -> List<Id> {
  require every id in listed { network.people.has(id) }
  claim every id in listed { result.has(id) }
  claim every id in result {
    any below in listed { network.line(below, day).has(id) }
  }

  claim every id in result { has_supervisor_of(id, result, network, day) }

  in_order(network, lines_of(network, day, listed))
}
