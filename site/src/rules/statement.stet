// Explains one month's pay, for a person or for the company, by where it came from.
import time { Date, YearMonth }
import ./money { Rate }
import ./payout { Credit, Payout }
import ./person { Id, Person }

// An item adds up the rows of one agent on which the same rate had already been paid.
pub data Item {
  agent: Id,
  paid_below: Rate,
  first: Date,
  last: Date,
  volume: Int = 0,
  fees: Int = 0,
  earned: Int = 0,
}

type Items = Map<(Id, Int), Item>

fn add(edit items: Items, credit: Credit, paid_below: Rate, kobo: Int) {
  claim items.values().sum(item => item.earned)
    == (old items).values().sum(item => item.earned) + kobo

  entry = credit.entry
  blank = Item { agent: entry.agent, paid_below, first: entry.date, last: entry.date }
  edit item = items.get_or_insert((entry.agent, paid_below), blank)
  if entry.date < item.first { item.first = entry.date }
  if entry.date > item.last { item.last = entry.date }
  item.volume += entry.amount
  item.fees += entry.fee
  item.earned += kobo
}

pub fn for_person(paid: Payout, id: Id) -> List<Item> {
  // `payout.settle` claims the same sum for the person's earnings.
  claim result.sum(item => item.earned) == paid.credits.sum(credit => payout.paid_to(id, credit))

  var items = Items()
  for credit in paid.credits {
    for at, share in credit.split.shares {
      if credit.line[at] == id { add(edit items, credit, share.paid_below, share.kobo) }
    }
  }

  items.values()
}

pub fn for_company(paid: Payout) -> List<Item> {
  claim result.sum(item => item.earned) == paid.credits.sum(credit => credit.split.company)

  var items = Items()
  for credit in paid.credits {
    add(edit items, credit, credit.split.highest_rate(), credit.split.company)
  }

  items.values()
}

// A run of days with one supervisor.
pub data Stint { supervisor: Id?, first: Date, last: Date }

pub fn stints(member: Person, month: YearMonth) -> List<Stint> {
  var found = List<Stint>()
  for day in month.first_day().through(month.last_day()) {
    supervisor = member.supervisor_on(day)
    if edit found.last() is some(stint) and stint.supervisor == supervisor {
      stint.last = day
    } else {
      found.push(Stint { supervisor, first: day, last: day })
    }
  }

  found
}
