// Settles a month: whose branch each row counts toward, the rates that follow, and who is paid
// what.
import json { Json }
import time { Date }
import ./lines
import ./money { Kobo, Rate }
import ./network { Network }
import ./person { Id }
import ./plan { Plan }
import ./split { Split }

// A row of activity, which may be one transaction or a day's total. The amount counts toward
// volume, and the fee is what's divided.
pub data Entry { date: Date, agent: Id, amount: Kobo, fee: Kobo }
pub Entry is Json

// A row with the people it's credited to, from its agent upward.
pub data Route { entry: Entry, line: List<Id> }

pub type Credit {
  pub readonly entry: Entry,
  pub readonly line: List<Id>,
  pub readonly split: Split,
} where split.shares.size == line.size and split.fee == entry.fee
  claim lines.has_no_repeats(@line)

// Someone who isn't in it has a total of 0.
pub type Totals = Map<Id, Int>

pub fn total_of(totals: Totals, id: Id) -> Int { totals.get(id) else 0 }

// A month that was cleared has its totals, but no credits.
pub data Payout {
  plan: Plan,
  credits: List<Credit>,
  volumes: Totals,
  earnings: Totals,
  company: Int,
  is_cleared: Bool,
}

pub fn Payout.volume(self, id: Id) -> Int { total_of(@volumes, id) }
pub fn Payout.rate(self, id: Id) -> Rate { @plan.rate(@volume(id)) }
pub fn Payout.earned(self, id: Id) -> Int { total_of(@earnings, id) }

// A cleared month has no rows to add up, but the shares of any month come to its fees.
pub fn Payout.fees(self) -> Int { @earnings.values().sum() + @company }

// A payee of none is the company.
pub fn Payout.share_of(self, payee: Id?) -> Int { @earned(payee else return @company) }

spec fn counted_toward(id: Id, line: [Id], entry: Entry) -> Int {
  if line.has(id) { entry.amount } else { 0 }
}

pub spec fn paid_to(id: Id, credit: Credit) -> Int {
  range_list(0, credit.line.size)
    .sum(at => if credit.line[at] == id { credit.split.shares[at].kobo } else { 0 })
}

fn branch_volumes(routes: [Route]) -> Totals {
  proved require every route in routes { lines.has_no_repeats(route.line) }
  claim every id: Id {
    total_of(result, id) == routes.sum(route => counted_toward(id, route.line, route.entry))
  }

  var volumes = Totals()
  for route in routes {
    for id in route.line { volumes.get_or_insert(id, 0) += route.entry.amount }
  }

  volumes
}

fn pay(edit earnings: Totals, credit: Credit) {
  claim every id: Id {
    total_of(earnings, id) == total_of(old earnings, id) + paid_to(id, credit)
  }

  claim every id: Id { total_of(earnings, id) >= total_of(old earnings, id) }
  claim earnings.values().sum() + credit.split.company
    == (old earnings).values().sum() + credit.entry.fee

  for at, share in credit.split.shares {
    invariant earnings.values().sum()
      == (old earnings).values().sum() + credit.split.shares[..at].sum(it => it.kobo)

    earnings.get_or_insert(credit.line[at], 0) += share.kobo
  }
}

// Each share is for the gap between its owner's rate and the highest rate below them on the line.
spec fn is_fairly_split(credit: Credit, plan: Plan, volumes: Totals) -> Bool {
  rates = credit.line.map(id => plan.rate(total_of(volumes, id)))
  split.leaves_the_rest(credit.split, rates)
    and every at, share in credit.split.shares { split.is_fair(share, credit.entry.fee, rates, at) }
}

fn credit_for(route: Route, plan: Plan, volumes: Totals) -> Credit {
  proved require lines.has_no_repeats(route.line)
  claim result.entry == route.entry and result.line == route.line
  claim is_fairly_split(result, plan, volumes)

  rates = route.line.map(id => plan.rate(total_of(volumes, id)))
  Credit { entry: route.entry, line: route.line, split: split.divide(route.entry.fee, rates) }
}

pub spec fn follows_from_lines(paid: Payout) -> Bool {
  // The rows make up each branch's volume, and that sets the rates that divide each fee.
  counts_volume = every id: Id {
    paid.volume(id) == paid.credits.sum(credit => counted_toward(id, credit.line, credit.entry))
  }

  sets_rates = every id: Id { paid.rate(id) == paid.plan.rate(paid.volume(id)) }
  splits_fairly = every credit in paid.credits { is_fairly_split(credit, paid.plan, paid.volumes) }

  // People earn just their own shares, and so does the company.
  pays_shares = paid.company == paid.credits.sum(credit => credit.split.company) and every id: Id {
    paid.earned(id) == paid.credits.sum(credit => paid_to(id, credit))
  }

  counts_volume and sets_rates and splits_fairly and pays_shares
}

// Each row is credited along the line that was in force on its date, and paid accordingly.
pub spec fn is_settled(paid: Payout, network: Network) -> Bool {
  follows_from_lines(paid) and every credit in paid.credits {
    lines.is_line(credit.line, network.people, credit.entry.agent, credit.entry.date)
  }
}

pub fn routes_of(network: Network, entries: [Entry]) -> List<Route> {
  require every entry in entries { network.people.has(entry.agent) }
  claim result.size == entries.size and every at, route in result {
    route.entry == entries[at]
      and lines.is_line(route.line, network.people, route.entry.agent, route.entry.date)
      and lines.has_no_repeats(route.line)
  }

  entries.map(entry => Route { entry, line: network.line(entry.agent, entry.date) })
}

// The network reaches a payout only through these routes.
fn settle_routes(plan: Plan, routes: [Route]) -> Payout {
  proved require every route in routes { lines.has_no_repeats(route.line) }
  claim result.plan == plan and follows_from_lines(result)
  claim result.credits.size == routes.size and every at, credit in result.credits {
    credit.entry == routes[at].entry and credit.line == routes[at].line
  }

  claim result.company >= 0 and every id: Id { result.earned(id) >= 0 }
  claim result.earnings.values().sum() + result.company == routes.sum(route => route.entry.fee)

  volumes = branch_volumes(routes)
  var credits = List<Credit>()
  for route in routes { credits.push(credit_for(route, plan, volumes)) }

  var earnings = Totals(), company = 0
  for at, credit in credits {
    invariant earnings.values().sum() + company == routes[..at].sum(route => route.entry.fee)

    pay(edit earnings, credit)
    company += credit.split.company
  }

  Payout { plan, credits, volumes, earnings, company, is_cleared: false }
}

// The entries are those of one month.
pub fn settle(network: Network, plan: Plan, entries: [Entry]) -> Payout {
  require every entry in entries { network.people.has(entry.agent) }

  // Each row is credited once.
  claim result.credits.map(credit => credit.entry) == entries and result.plan == plan
  claim is_settled(result, network)

  // Nobody owes anything, and no kobo is lost or made up.
  claim result.company >= 0 and every id: Id { result.earned(id) >= 0 }
  claim result.earnings.values().sum() + result.company == entries.sum(entry => entry.fee)

  settle_routes(plan, routes_of(network, entries))
}
