// Explains one month's pay, for a person or for the company, by where it came from.
import time { Date, YearMonth }
import ./money { Kobo, Rate }
import ./payout { Credit, Entry, Payout }
import ./person { Id, Person }
import ./split

part proofs/statement

// An item adds up the rows of one agent on which the same rate had already been paid.
pub data Item {
  agent: Id,
  paid_below: Rate,
  first: Date,
  last: Date,
  volume: Int = 0,
  fees: Int = 0,
  earned: Int = 0,
}

// What one row paid to the statement's owner.
pub data Part { entry: Entry, paid_below: Rate, kobo: Kobo }

spec fn belongs(part: Part, item: Item) -> Bool {
  part.entry.agent == item.agent and part.paid_below == item.paid_below
}

// An item has the sums of just its own rows.
spec fn has_sums(item: Item, parts: [Part]) -> Bool {
  item.volume == parts.sum(part => if belongs(part, item) { part.entry.amount } else { 0 })
    and item.fees == parts.sum(part => if belongs(part, item) { part.entry.fee } else { 0 })
    and item.earned == parts.sum(part => if belongs(part, item) { part.kobo } else { 0 })
}

// Its dates are those of the earliest of them and the latest.
spec fn has_dates(item: Item, parts: [Part]) -> Bool {
  (every part in parts {
    if belongs(part, item) { item.first <= part.entry.date <= item.last }
  })
    and (any part in parts { belongs(part, item) and part.entry.date == item.first })
    and (any part in parts { belongs(part, item) and part.entry.date == item.last })
}

spec fn sums_up(item: Item, parts: [Part]) -> Bool {
  opaque
  has_sums(item, parts) and has_dates(item, parts)
}

// Every part is in exactly one item.
pub spec fn is_itemized(items: [Item], parts: [Part]) -> Bool {
  (every item in items { sums_up(item, parts) })
    and (every part in parts {
      any item in items { belongs(part, item) }
    })
    and every later, item in items {
      every other in items[..later] {
        other.agent != item.agent or other.paid_below != item.paid_below
      }
    }
}

type Items = Map<(Id, Int), Item>

// Returns the item that the part belongs to, with the part added.
fn with_part(so_far: Item?, part: Part) -> Item {
  entry = part.entry
  item = so_far else Item {
    agent: entry.agent,
    paid_below: part.paid_below,
    first: entry.date,
    last: entry.date,
  }

  Item {
    ..item,
    first: if entry.date < item.first { entry.date } else { item.first },
    last: if entry.date > item.last { entry.date } else { item.last },
    volume: item.volume + entry.amount,
    fees: item.fees + entry.fee,
    earned: item.earned + part.kobo,
  }
}

fn itemize(parts: [Part]) -> List<Item> {
  claim is_itemized(result, parts)
  claim result.sum(item => item.earned) == parts.sum(part => part.kobo)

  var items = Items()
  for done, part in parts {
    invariant has_counted(items, parts[..done])
    invariant items.values().sum(item => item.earned) == parts[..done].sum(it => it.kobo)

    slot: (Id, Int) = (part.entry.agent, part.paid_below)
    proof adds_own_part(items.get(slot), parts, done)
    prove every other, item in items {
      if other != slot { sums_up(item, parts[..done + 1]) }
    } by {
      skips_other_part(item, parts, done)
    }

    items[slot] = with_part(items.get(slot), part)
  }

  items.values()
}

// Returns none if the person isn't on the row's line.
pub fn persons_part(credit: Credit, id: Id) -> Part? {
  claim (result is not none) == credit.line.has(id)
  claim every at, share in credit.split.shares {
    if credit.line[at] == id {
      result == Part { entry: credit.entry, paid_below: share.paid_below, kobo: share.kobo }
    }
  }

  claim payout.paid_to(id, credit) == (result?.kobo else 0)

  share = credit.split.shares[try credit.line.find(id)]
  Part { entry: credit.entry, paid_below: share.paid_below, kobo: share.kobo }
}

fn persons_parts(paid: Payout, id: Id) -> List<Part> {
  claim result == paid.credits.filter_map(credit => persons_part(credit, id))
  claim result.sum(part => part.kobo) == paid.credits.sum(credit => payout.paid_to(id, credit))

  var parts = List<Part>()
  for credit in paid.credits {
    if persons_part(credit, id) is some(part) { parts.push(part) }
  }

  parts
}

pub fn for_person(paid: Payout, id: Id) -> List<Item> {
  claim is_itemized(result, paid.credits.filter_map(credit => persons_part(credit, id)))

  // `payout.settle` claims the same sum for the person's earnings.
  claim result.sum(item => item.earned) == paid.credits.sum(credit => payout.paid_to(id, credit))

  itemize(persons_parts(paid, id))
}

pub fn companys_part(credit: Credit) -> Part {
  claim result.entry == credit.entry and result.kobo == credit.split.company
  claim split.is_highest(result.paid_below, credit.split.shares.map(share => share.rate))

  Part { entry: credit.entry, paid_below: credit.split.highest_rate(), kobo: credit.split.company }
}

pub fn for_company(paid: Payout) -> List<Item> {
  claim is_itemized(result, paid.credits.map(companys_part))
  claim result.sum(item => item.earned) == paid.credits.sum(credit => credit.split.company)

  itemize(paid.credits.map(companys_part))
}

// A run of days with one supervisor.
pub data Stint { supervisor: Id?, first: Date, last: Date }

pub fn stints(member: Person, month: YearMonth) -> List<Stint> {
  var found = List<Stint>()
  for day in month.first_day().through(month.last_day()) {
    supervisor = member.supervisor_on(day)
    if edit found.last() is some(stint) and stint.supervisor == supervisor {
      stint.last = day
    } else {
      found.push(Stint { supervisor, first: day, last: day })
    }
  }

  found
}
