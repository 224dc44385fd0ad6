// Totals of a settled month, for its charts.
import time { Date }
import ./network { Network }
import ./payout { Credit, Payout }
import ./person { Id, Role }

pub fn earned_by(paid: Payout, network: Network, role: Role) -> Int {
  network.people.keys().sum(id => if network.person(id).role == role { paid.earned(id) } else { 0 })
}

// `branch` is the part of the volume that counted toward one person's branch.
pub data DayVolume { key date: Date, volume: Int = 0, branch: Int = 0 }

spec fn volume_on(day: Int, credit: Credit) -> Int {
  if credit.entry.date.day == day { credit.entry.amount } else { 0 }
}

spec fn is_under(head: Id?, credit: Credit) -> Bool { head is some(id) and credit.line.has(id) }

// The days are those of the payout's month, from the first.
pub fn daily_volumes(paid: Payout, days: [Date], head: Id?) -> List<DayVolume> {
  claim result.size == days.size and every at, total in result {
    total.date == days[at]
      and total.volume == paid.credits.sum(credit => volume_on(at + 1, credit))
      and total.branch == paid.credits.sum(credit => if is_under(head, credit) {
        volume_on(at + 1, credit)
      } else {
        0
      })
  }

  var totals = days.map(date => DayVolume { date })
  for credit in paid.credits {
    edit total = totals[credit.entry.date.day - 1]
    total.volume += credit.entry.amount
    if head is some(id) and credit.line.has(id) { total.branch += credit.entry.amount }
  }

  totals
}

pub fn moved_on(network: Network, day: Date) -> List<Id> {
  network.people.keys().filter(id => network.person(id).transfers.any(it => it.from == day))
}
