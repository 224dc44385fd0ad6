// A made-up network and a month of its activity, for a first visit.
import random
import time { Date }
import ./rules/book { Book }
import ./rules/lines { People }
import ./rules/money { kobo_per_naira }
import ./rules/network { Move }
import ./rules/payout { Entry }
import ./rules/person { Id, Person, Role, Transfer }

// `daily` is the naira that they handle on a usual day.
data Member { id: Id, under: Id?, role: Role, name: Str, place: Str, daily: Int }

fn member(id: Id, under: Id?, role: Role, name: Str, place: Str, daily: Int = 0) -> Member {
  Member { id, under, role, name, place, daily }
}

const members = [
  member(1, none, :partner, "Folake Adeyemi", "South West"),
  member(2, 1, :supervisor, "Tunde Bakare", "Ikeja"),
  member(3, 2, :agent, "Emeka Obi", "Computer Village", daily: 470_000),
  member(4, 2, :agent, "Bisi Ojo", "Agege", daily: 330_000),
  member(5, 2, :agent, "Kemi Lawal", "Ojodu", daily: 140_000),
  member(6, 1, :supervisor, "Ngozi Eze", "Lekki"),
  member(7, 6, :agent, "Segun Alabi", "Ajah", daily: 220_000),
  member(8, 6, :agent, "Halima Yusuf", "Sangotedo", daily: 130_000),
  member(9, 1, :supervisor, "Yetunde Coker", "Ibadan", daily: 120_000),
  member(10, 9, :agent, "Dayo Akinola", "Dugbe Market", daily: 460_000),
  member(11, 9, :agent, "Ronke Salami", "Bodija", daily: 260_000),
  member(12, none, :partner, "Ibrahim Musa", "North"),
  member(13, 12, :supervisor, "Amina Bello", "Kano"),
  member(14, 13, :agent, "Sani Garba", "Sabon Gari", daily: 300_000),
  member(15, 13, :agent, "Hauwa Lawan", "Kurmi Market", daily: 200_000),
  member(16, 12, :supervisor, "Danjuma Audu", "Kaduna"),
  member(17, 13, :agent, "Zainab Umar", "Zaria", daily: 480_000),
  member(18, 16, :agent, "Yakubu Pam", "Barnawa", daily: 110_000),
  member(19, none, :partner, "Chinedu Okafor", "South East"),
  member(20, 19, :supervisor, "Adaeze Nwosu", "Onitsha"),
  member(21, 20, :agent, "Obinna Udeh", "Main Market", daily: 360_000),
  member(22, 20, :agent, "Chioma Anya", "Nkpor", daily: 240_000),
  member(23, 19, :agent, "Tamuno Briggs", "Aba", daily: 290_000),
]

// Zainab joins a small branch late in the month, so her rate is higher than her new supervisor's.
const past_move = Move { person: 17, to: 16 }

// This takes one supervisor down a tier, and another up.
pub const suggested_move = Move { person: 3, to: 6 }

fn december(day: Int) -> Date {
  Date.of(2026, 12, day) else panic("December has no such day")
}

// Kiosks are quiet on Sundays and Christmas Day, and busy in the week before it.
fn percent_of_usual(date: Date) -> Int {
  if date.day == 25 or date.weekday() == 7 { return 45 }
  if 18 <= date.day <= 24 { 135 } else { 100 }
}

fn activity() -> List<Entry> {
  var chance = random.new(2026)
  var entries = List<Entry>()
  for date in december(1).through(december(31)) {
    for seller in members.filter(it => it.daily > 0) {
      naira = seller.daily * percent_of_usual(date) * (80 + chance.below(41)) / 10_000 / 50 * 50
      amount = naira * kobo_per_naira
      entries.push(Entry {
        date,
        agent: seller.id,
        amount,
        fee: amount * (700 + chance.below(100)) / 100_000,
      })
    }
  }

  entries
}

pub fn book() -> Book {
  var people = People()
  for it in members {
    people[it.id] = Person {
      name: it.name,
      role: it.role,
      place: it.place,
      first_supervisor: it.under,
    }
  }

  nested = network.empty.with_people(people).with_moves([past_move], december(18)) catch _ {
    panic("the sample is a sound network")
  }

  Book { network: nested, entries: activity(), is_sample: true }
}
