// Who has a row in a month's lists. After their last month, a person has one only if it isn't
// empty.
import time { Date, YearMonth }
import ./network { Network }
import ./pay_run { PayRun }
import ./payout { Payout }
import ./person { Id }

fn has_figures(paid: Payout, id: Id) -> Bool { paid.volume(id) != 0 or paid.earned(id) != 0 }

// Someone whose figures a preview would take away is still listed, so that their loss shows.
pub fn in_comparison(
  network: Network,
  month: YearMonth,
  before: Payout,
  after: Payout,
) -> List<Id> {
  network.people.keys().filter(
    id => not network.person(id).has_left_before(month)
      or has_figures(before, id)
      or has_figures(after, id)
  )
}

pub fn in_totals(network: Network, month: YearMonth, paid: Payout) -> List<Id> {
  in_comparison(network, month, paid, paid)
}

// A correction or a debt can come long after someone has left.
pub fn in_pay_run(network: Network, run: PayRun) -> List<Id> {
  network.people.keys().filter(
    id => not network.person(id).has_left_before(run.month)
      or run.earned(id) != 0
      or run.corrected(id) != 0
      or run.brought(id) != 0
  )
}

// Without a leaver's row, whoever is still under them would seem to report to the company.
pub fn in_outline(network: Network, day: Date, listed: [Id]) -> List<Id> {
  require every id in listed { network.people.has(id) }

  needed = Set.of(listed.flat_map(id => network.line(id, day)))
  network.people.keys().filter(id => needed.has(id))
}
