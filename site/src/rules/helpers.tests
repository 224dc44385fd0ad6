import time { Date }
import ./lines { People }
import ./network { Move, Network }
import ./person { Id, Person, Role }

pub fn march(day: Int) -> Date { Date.of(2027, 3, day) else panic("March has no such day") }

pub const pat = 1
pub const sade = 2
pub const sani = 3
pub const ada = 4
pub const bayo = 5

// Pat is over Sade and Sani. Ada reports to Sade, and Bayo to Sani.
pub fn small_network() -> Network {
  var people = People()
  people[pat] = Person { name: "Pat", role: Role.partner }
  people[sade] = Person { name: "Sade", role: Role.supervisor, first_supervisor: pat }
  people[sani] = Person { name: "Sani", role: Role.supervisor, first_supervisor: pat }
  people[ada] = Person { name: "Ada", role: Role.agent, first_supervisor: sade }
  people[bayo] = Person { name: "Bayo", role: Role.agent, first_supervisor: sani }
  network.empty.with_people(people)
}

pub fn moved(before: Network, person: Id, to: Id?, day: Int) -> Network {
  before.with_moves([Move { person, to }], march(day))
}
