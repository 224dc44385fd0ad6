// One member of the network, with everyone they have reported to.
import json { Json }
import time { Date }

pub type Id = Int

// A role is a title. It has no bearing on pay.
pub table Role | label: Str         | plural: Str {
  agent        | "Kiosk agent"      | "Kiosk agents"
  supervisor   | "Supervisor"       | "Supervisors"
  partner      | "Regional partner" | "Regional partners"
}

// Here and everywhere else, a supervisor of none is the company itself.
pub data Transfer { from: Date, to: Id? }

pub fn are_in_order(transfers: [Transfer]) -> Bool {
  every later in 0..transfers.size {
    every earlier in 0..later { transfers[earlier].from < transfers[later].from }
  }
}

pub data Person {
  name: Text,
  role: Role,
  place: Text = "",
  first_supervisor: Id? = none,
  transfers: List<Transfer> = [],
} where are_in_order(transfers)

pub Person is Json

// A transfer is in force from its own date until the day before the next one.
pub fn Person.supervisor_on(self, day: Date) -> Id? {
  claim if every transfer in @transfers { day < transfer.from } { result == @first_supervisor }
  claim every transfer in @transfers {
    is_latest = every other in @transfers { other.from <= transfer.from or day < other.from }
    if transfer.from <= day and is_latest { result == transfer.to }
  }

  latest = @transfers.last_where(transfer => transfer.from <= day) else return @first_supervisor
  latest.to
}

pub fn Person.without_transfer(self, from: Date) -> Person {
  Person { ..self, transfers: @transfers.filter(transfer => transfer.from != from) }
}

// This replaces any transfer on the same date, and leaves later ones in force. A transfer to whom
// they'd report to anyway isn't recorded.
pub fn Person.with_transfer(self, transfer: Transfer) -> Person {
  claim result.supervisor_on(transfer.from) == transfer.to
  claim every day: Date {
    if day < transfer.from { result.supervisor_on(day) == @supervisor_on(day) }
  }

  others = @without_transfer(transfer.from)
  if others.supervisor_on(transfer.from) == transfer.to { return others }

  earlier = @transfers.filter(other => other.from < transfer.from)
  later = @transfers.filter(other => other.from > transfer.from)
  Person { ..self, transfers: earlier + [transfer] + later }
}

pub fn Person.has_reported_to(self, id: Id) -> Bool {
  @first_supervisor == id or @transfers.any(transfer => transfer.to == id)
}
