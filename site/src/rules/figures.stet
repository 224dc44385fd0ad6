// Totals of a settled month, for its charts.
import time { Date }
import ./network { Network }
import ./payout { Payout }
import ./person { Id, Role }

pub fn earned_by(paid: Payout, network: Network, role: Role) -> Int {
  network.people.keys().sum(id => if network.person(id).role == role { paid.earned(id) } else { 0 })
}

// `branch` is the part of the volume that counted toward one person's branch.
pub data DayVolume { key date: Date, volume: Int = 0, branch: Int = 0 }

// The days are those of the payout's month, from the first.
pub fn daily_volumes(paid: Payout, days: [Date], head: Id?) -> List<DayVolume> {
  var totals = days.map(date => DayVolume { date })
  for credit in paid.credits {
    edit total = totals[credit.entry.date.day - 1]
    total.volume += credit.entry.amount
    if head is some(id) and credit.line.has(id) { total.branch += credit.entry.amount }
  }

  totals
}

pub fn moved_on(network: Network, day: Date) -> List<Id> {
  network.people.keys().filter(id => network.person(id).transfers.any(it => it.from == day))
}
