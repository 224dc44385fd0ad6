// Everyone in the network. No change is accepted that would cut someone off from the company.
import json { Json }
import time { Date, YearMonth }
import ./company
import ./directory { Directory, has_namesake, names_differ }
import ./lines { People }
import ./person { Id, Person, Transfer }
import ./refusal { Refusal }

pub data Move { person: Id, to: Id? }

pub type Network { pub readonly people: People = Map() } where lines.broken_day(people) is none
pub Network is Json

pub const empty = Network {}

pub fn Network.person(self, id: Id) -> read Person {
  @people.get(id) else panic("nobody has that id")
}

// Returns this person, their supervisor on that day, and so on to the top.
pub fn Network.line(self, id: Id, day: Date) -> List<Id> {
  require @people.has(id)
  claim lines.is_line(result, @people, id, day) and lines.has_no_repeats(result)

  found = lines.climb(@people, id, day)

  // A Network has no broken day, so the panic can't happen.
  prove found is not none
  found else panic("every line reaches the company")
}

pub fn Network.has_left_before(self, id: Id, month: YearMonth) -> Bool {
  @people.get(id) is some(member) and member.has_left_before(month)
}

pub fn Network.working(self, month: YearMonth) -> List<Id> {
  @people.keys().filter(id => not @has_left_before(id, month))
}

// These are the people whom the page offers as new supervisors.
pub fn Network.leaders(self, month: YearMonth) -> List<Id> {
  claim every id, member in @people {
    result.has(id) == (member.role != :agent and not member.has_left_before(month))
  }

  @working(month).filter(id => @people.get(id)?.role != some(:agent))
}

fn checked(take people: People) -> Network {
  if lines.broken_day(people) is some(day) { fail Refusal.loop_on(day) }
  Network { people }
}

// The company, which is none, is always there.
pub fn Network.knows(self, id: Id?) -> Bool { @people.has(id else return true) }

fn Network.check_known(self, id: Id?) {
  if not @knows(id) { fail Refusal.unknown_person }
}

pub fn Network.next_id(self) -> Id {
  claim every id, _ in @people { id < result }

  (@people.keys().max() else 0) + 1
}

// `people` is everyone, once the change is made.
fn Network.check_names(self, changed: People, people: People) {
  proved require every id, member in changed { people.get(id) == member }
  claim if succeeds {
    every id, member in changed { not has_namesake(people, id, member) }
  }

  claim if succeeds {
    every id, member in changed {
      if company.is_called(member.name) { @people.get(id) is some(was) and was.name == member.name }
    }
  }

  by_name = Directory(people)
  for id, person in changed {
    invariant every done, member in changed {
      _rest.has(done)
        or not company.is_called(member.name)
        or @people.get(done)?.name == member.name
    }

    if by_name.find(person.name) == :several { fail Refusal.name_taken(person.name) }

    prove people.get(id) is some(member)
      and member.name == person.name
      and not has_namesake(people, id, member)
    prove not has_namesake(people, id, person)

    // Someone in older data may keep the company's name, so their transfers can still be canceled.
    if company.is_called(person.name) and @people.get(id)?.name != person.name {
      fail Refusal.company_name
    }
  }
}

// Adds these people, or replaces those who have the same ids. The form, a pasted outline and a
// canceled transfer all come through here.
pub fn Network.with_people(self, changed: People) -> Network {
  claim if succeeds {
    every id: Id {
      result.people.get(id) == if changed.has(id) { changed.get(id) } else { @people.get(id) }
    }
  }

  // Namesakes who were already there don't stand in the way, so they can be renamed one at a time.
  claim if succeeds {
    every id, member in changed { not has_namesake(result.people, id, member) }
  }

  // Nobody comes to have the company's name. Older data may have someone who has it already.
  claim if succeeds {
    every id, member in result.people {
      if company.is_called(member.name) { @people.get(id) is some(was) and was.name == member.name }
    }
  }

  var people = @people
  for id, person in changed {
    invariant every other: Id {
      people.get(other)
        == if changed.has(other) and not _rest.has(other) {
          changed.get(other)
        } else {
          @people.get(other)
        }
    }

    people[id] = person
  }

  @check_names(changed, people)

  for _, person in people {
    if person.first_supervisor is some(id) and not people.has(id) { fail Refusal.unknown_person }
  }

  checked(people)
}

pub fn Network.with_person(self, id: Id, take person: Person) -> Network {
  var changed = People()
  changed[id] = person
  @with_people(changed)
}

// Saves the form. It adds someone if there's no id, and otherwise replaces all that's known of them
// but their transfers.
pub fn Network.with_details(self, id: Id?, details: Person) -> Network {
  claim if succeeds { not has_namesake(result.people, id else @next_id(), details) }
  claim if succeeds and names_differ(@people) { names_differ(result.people) }
  claim if succeeds { not company.is_called(details.name) }
  claim if succeeds and details.last_month is some(last) { last.year >= 2000 }

  // They get just the details that were given, and nobody else joins.
  claim if succeeds {
    subject = id else @next_id()
    (result.people.get(subject) is some(now)
        and (now.name, now.role, now.place, now.first_supervisor, now.last_month)
          == (
            details.name,
            details.role,
            details.place,
            details.first_supervisor,
            details.last_month,
          ))
      and every other, _ in result.people { other == subject or @people.has(other) }
  }

  // Nobody's transfers are lost, and nobody else is changed or written over.
  claim if succeeds {
    every other, was in @people {
      result.people.get(other) is some(now)
        and now.transfers == was.transfers
        and (id == other or now == was)
    }
  }

  @check_known(id)

  // This is stricter than `with_people`, which lets someone keep the name. The form is where they
  // can be renamed, so it doesn't.
  if company.is_called(details.name) { fail Refusal.company_name }

  // A browser's field takes a year of 27 for the first century.
  if details.last_month is some(last) and last.year < 2000 { fail Refusal.early_last_month }

  known = id else return @with_person(@next_id(), details)
  @with_person(known, Person { ..details, transfers: @person(known).transfers })
}

// A move counts unless a later one in the list is for the same person.
spec fn is_overruled(moves: [Move], at: Int) -> Bool {
  any later in at + 1..moves.size { moves[later].person == moves[at].person }
}

spec fn are_made(moves: [Move], people: People, from: Date) -> Bool {
  every at, move in moves {
    is_overruled(moves, at)
      or (people.get(move.person) is some(person) and person.supervisor_on(from) == move.to)
  }
}

// Nobody joins or leaves, those who are moved keep their transfers on other dates, and the rest
// don't change at all.
pub spec fn keeps_the_rest(moves: [Move], before: People, after: People, from: Date) -> Bool {
  after.keys() == before.keys() and every id, was in before {
    after.get(id) is some(now)
      and person.differ_only_on(from, was, now)
      and (now == was or any move in moves { move.person == id })
  }
}

fn after_moves(before: People, moves: [Move], from: Date) -> People {
  require every move in moves { before.has(move.person) }
  claim are_made(moves, result, from) and keeps_the_rest(moves, before, result, from)

  var people = before
  for done, move in moves {
    invariant keeps_the_rest(moves[..done], before, people, from)

    people[move.person] = people[move.person].with_transfer(Transfer { from, to: move.to })
  }

  people
}

// The moves are made together, so two people can trade places.
pub fn Network.with_moves(self, moves: [Move], from: Date) -> Network {
  // They're only refused if they name a stranger, or would cut someone off on some day.
  claim succeeds
    == ((every move in moves { @knows(move.person) and @knows(move.to) })
      and every day: Date { lines.is_whole_on(after_moves(@people, moves, from), day) })

  // What happened before that date is credited as it was.
  claim if succeeds {
    every id, before in @people {
      result.people.get(id) is some(after) and every day: Date {
        if day < from { after.supervisor_on(day) == before.supervisor_on(day) }
      }
    }
  }

  // Each move is in force on that date, and nothing else is touched.
  claim if succeeds {
    are_made(moves, result.people, from) and keeps_the_rest(moves, @people, result.people, from)
  }

  // It lasts until that person's next transfer. Every other day is credited as it was.
  claim if succeeds {
    every id, before in @people {
      result.people.get(id) is some(after)
        and every day: Date { person.lasts_one_stretch(from, before, after, day) }
    }
  }

  for move in moves {
    @check_known(move.person)
    @check_known(move.to)
  }

  moved = after_moves(@people, moves, from)
  prove every id, before in @people {
    every day: Date { person.lasts_one_stretch(from, before, moved[id], day) }
  } by {
    person.change_lasts_one_stretch(from, before, moved[id], day)
  }

  checked(moved)
}

pub fn Network.without_transfer(self, id: Id, from: Date) -> Network {
  claim if succeeds {
    every other, was in @people {
      result.people.get(other) is some(now)
        and if other == id {
          person.differ_only_on(from, was, now)
            and every kept in now.transfers { kept.from != from }
        } else {
          now == was
        }
    }
  }

  @check_known(id)
  @with_person(id, @person(id).without_transfer(from))
}

pub fn Network.without_person(self, id: Id) -> Network {
  claim if succeeds {
    every other: Id {
      result.people.get(other) == if other == id { none } else { @people.get(other) }
    }
  }

  @check_known(id)
  if @people.any((_, other) => other.has_reported_to(id)) {
    fail Refusal.has_team(@person(id).name)
  }

  checked(@people.filter((other, _) => other != id))
}
