// One member of the network, with everyone they have reported to.
import json { Json }
import time { Date, YearMonth }

pub type Id = Int

// A role is a title. It has no bearing on pay.
pub table Role | label: Str         | plural: Str {
  agent        | "Kiosk agent"      | "Kiosk agents"
  supervisor   | "Supervisor"       | "Supervisors"
  partner      | "Regional partner" | "Regional partners"
}

// Here and everywhere else, a supervisor of none is the company itself.
pub data Transfer { from: Date, to: Id? }

pub fn are_in_order(transfers: [Transfer]) -> Bool {
  every later in 0..transfers.size {
    every earlier in 0..later { transfers[earlier].from < transfers[later].from }
  }
}

// `last_month` is the month in which they last worked. It has no bearing on pay either.
pub data Person {
  name: Text,
  role: Role,
  place: Text = "",
  first_supervisor: Id? = none,
  transfers: List<Transfer> = [],
  last_month: YearMonth? = none,
} where are_in_order(transfers)

pub Person is Json

pub fn Person.has_left_before(self, month: YearMonth) -> Bool {
  claim result == (@last_month is some(last) and last.months_until(month) >= 1)

  @last_month is some(last) and last < month
}

// A transfer is in force from its own date until the day before the next one.
pub fn Person.supervisor_on(self, day: Date) -> Id? {
  claim if every transfer in @transfers { day < transfer.from } { result == @first_supervisor }
  claim every transfer in @transfers {
    is_latest = every other in @transfers { other.from <= transfer.from or day < other.from }
    if transfer.from <= day and is_latest { result == transfer.to }
  }

  latest = @transfers.last_where(transfer => transfer.from <= day) else return @first_supervisor
  latest.to
}

// Nothing about the person has changed, apart from their transfer on that date.
pub spec fn differ_only_on(from: Date, before: Person, after: Person) -> Bool {
  (after.name, after.role, after.place) == (before.name, before.role, before.place)
    and (after.first_supervisor, after.last_month) == (before.first_supervisor, before.last_month)
    and (every kept in before.transfers { kept.from == from or after.transfers.has(kept) })
    and (every kept in after.transfers { kept.from == from or before.transfers.has(kept) })
}

// The day is that date or a later one, and comes before the person's next transfer.
pub spec fn is_in_stretch(day: Date, from: Date, person: Person) -> Bool {
  from <= day and every next in person.transfers { next.from <= from or day < next.from }
}

// What was changed on that date lasts until the next transfer, and reaches no other day.
pub spec fn lasts_one_stretch(from: Date, before: Person, after: Person, day: Date) -> Bool {
  if is_in_stretch(day, from, before) {
    after.supervisor_on(day) == after.supervisor_on(from)
  } else {
    after.supervisor_on(day) == before.supervisor_on(day)
  }
}

pub proof fn change_lasts_one_stretch(from: Date, before: Person, after: Person, day: Date) {
  require differ_only_on(from, before, after)
  claim lasts_one_stretch(from, before, after, day)

  if is_in_stretch(day, from, before) { return }

  // The transfer that was in force on that day is still there, and is still the latest.
  if before.transfers.last_where(transfer => transfer.from <= day) is some(latest) {
    prove every other in before.transfers { other.from <= latest.from or day < other.from }
    prove latest.from != from
    prove after.transfers.has(latest)
    prove every other in after.transfers { other.from <= latest.from or day < other.from }
    prove after.supervisor_on(day) == latest.to
  } else {
    prove every other in after.transfers { day < other.from }
  }
}

pub fn Person.without_transfer(self, from: Date) -> Person {
  claim differ_only_on(from, self, result)
  claim every transfer in result.transfers { transfer.from != from }

  Person { ..self, transfers: @transfers.filter(transfer => transfer.from != from) }
}

// This replaces any transfer on the same date, and leaves later ones in force. A transfer to whom
// they'd report to anyway isn't recorded.
pub fn Person.with_transfer(self, transfer: Transfer) -> Person {
  claim result.supervisor_on(transfer.from) == transfer.to
  claim differ_only_on(transfer.from, self, result)
  claim every day: Date {
    if day < transfer.from { result.supervisor_on(day) == @supervisor_on(day) }
  } by {
    change_lasts_one_stretch(transfer.from, self, result, day)
  }

  others = @without_transfer(transfer.from)
  if others.supervisor_on(transfer.from) == transfer.to { return others }

  earlier = @transfers.filter(other => other.from < transfer.from)
  later = @transfers.filter(other => other.from > transfer.from)
  Person { ..self, transfers: earlier + [transfer] + later }
}

pub fn Person.has_reported_to(self, id: Id) -> Bool {
  @first_supervisor == id or @transfers.any(transfer => transfer.to == id)
}
