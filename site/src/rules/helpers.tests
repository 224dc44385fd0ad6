import time { Date }
import ./lines { People }
import ./network { Move, Network }
import ./payout { Entry }
import ./person { Id, Person, Role }
import ./plan { Plan, Tier }

pub fn march(day: Int) -> Date { Date.of(2027, 3, day) else panic("March has no such day") }

pub const pat = 1
pub const sade = 2
pub const sani = 3
pub const ada = 4
pub const bayo = 5

// Pat is over Sade and Sani. Ada reports to Sade, and Bayo to Sani.
pub fn small_network() -> Network {
  var people = People()
  people[pat] = Person { name: "Pat", role: Role.partner }
  people[sade] = Person { name: "Sade", role: Role.supervisor, first_supervisor: pat }
  people[sani] = Person { name: "Sani", role: Role.supervisor, first_supervisor: pat }
  people[ada] = Person { name: "Ada", role: Role.agent, first_supervisor: sade }
  people[bayo] = Person { name: "Bayo", role: Role.agent, first_supervisor: sani }
  network.empty.with_people(people)
}

pub fn moved(before: Network, person: Id, to: Id?, day: Int) -> Network {
  before.with_moves([Move { person, to }], march(day))
}

// The rate is 40%, then 55% from 1,000 kobo, and 70% from 3,000.
pub const small_plan = Plan {
  tiers: [
    Tier { from: 0, rate: 4_000 },
    Tier { from: 1_000, rate: 5_500 },
    Tier { from: 3_000, rate: 7_000 },
  ],
}

pub const small_month: List<Entry> = [
  Entry { date: march(9), agent: ada, amount: 900, fee: 1_000 },
  Entry { date: march(10), agent: ada, amount: 300, fee: 200 },
  Entry { date: march(12), agent: bayo, amount: 600, fee: 400 },
  Entry { date: march(15), agent: sade, amount: 1_500, fee: 100 },
]
