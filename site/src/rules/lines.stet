// Follows reporting lines up to the company, and finds those that never get there.
//
// A transfer can be fine on its own date and still close a loop with one that's dated later. So the
// lines are checked on every date when one changes, and it's proved that this covers all the rest.
import time { Date }
import ./person { Id, Person }

pub type People = Map<Id, Person>

// The line runs from this person through each one's supervisor on that day, up to the company.
pub spec fn is_line(line: [Id], people: People, id: Id, day: Date) -> Bool {
  line.first() == id and every at in 0..line.size {
    people.get(line[at]) is some(person) and person.supervisor_on(day) == line.get(at + 1)
  }
}

pub spec fn agree_on(day: Date, before: People, after: People) -> Bool {
  every id, was in before {
    after.get(id) is some(now) and now.supervisor_on(day) == was.supervisor_on(day)
  }
}

// Someone's line is the same in two networks that have the same supervisors on that day.
pub proof fn only_one_line(was: [Id], now: [Id], before: People, after: People, id: Id, day: Date) {
  require is_line(was, before, id, day) and is_line(now, after, id, day)
  require agree_on(day, before, after)
  claim was == now

  if was.size > 1 {
    only_one_line(was[1..], now[1..], before, after, was[1], day)
  }
}

pub spec fn has_no_repeats(line: [Id]) -> Bool {
  every upper in 0..line.size {
    every lower in 0..upper { line[lower] != line[upper] }
  }
}

pub spec fn reaches_company(people: People, next: Id?, day: Date, steps: Size) -> Bool {
  id = next else return true
  person = people.get(id) else return false
  steps > 0 and reaches_company(people, person.supervisor_on(day), day, steps - 1)
}

// Returns none if the line goes round in a loop, or comes to someone who isn't there.
pub fn climb(people: People, id: Id, day: Date) -> List<Id>? {
  claim (result is not none) == reaches_company(people, id, day, people.size)
  claim if result is some(line) { is_line(line, people, id, day) }

  var line = List<Id>()
  var next: Id? = id
  while next is some(current) {
    invariant line.size <= people.size
      and (if line.is_empty() { next == id } else { line[0] == id })
    invariant every at in 0..line.size {
      people.get(line[at]) is some(member)
        and member.supervisor_on(day)
          == (if at + 1 < line.size { some(line[at + 1]) } else { next })
    }

    invariant reaches_company(people, id, day, people.size)
      == reaches_company(people, next, day, people.size - line.size)

    person = try people.get(current)
    if line.size == people.size { return none }
    line.push(current)
    next = person.supervisor_on(day)
  }

  line
}

// First supervisors are in force from this day.
pub const first_day = Date { year: 0, month: 1, day: 1 }

spec fn has_every_change(days: Set<Date>, people: People) -> Bool {
  days.has(first_day) and every _, person in people {
    every transfer in person.transfers { days.has(transfer.from) }
  }
}

fn change_days(people: People) -> Set<Date> {
  claim has_every_change(result, people)

  var days = Set<Date>()
  days.add(first_day)
  for _, person in people {
    for transfer in person.transfers { days.add(transfer.from) }
  }

  days
}

pub spec fn is_whole_on(people: People, day: Date) -> Bool {
  every id, _ in people { reaches_company(people, id, day, people.size) }
}

// Returns a day on which someone's line doesn't reach the company, if there's any such day.
pub fn broken_day(people: People) -> Date? {
  claim if result is none {
    every day: Date { is_whole_on(people, day) }
  }

  claim if result is some(day) { not is_whole_on(people, day) }

  days = change_days(people)
  for day in days {
    if people.any((id, _) => climb(people, id, day) is none) { return day }
  }

  prove every day: Date { is_whole_on(people, day) } by { whole_between(people, days, day) }
  none
}

fn latest_up_to(days: Set<Date>, limit: Date) -> Date {
  claim result <= limit and (result == first_day or days.has(result))
  claim every day in days { day <= result or limit < day }

  var latest = first_day
  for day in days {
    if latest < day <= limit { latest = day }
  }

  latest
}

proof fn same_lines(people: People, next: Id?, day: Date, other_day: Date, steps: Size) {
  require every _, person in people { person.supervisor_on(day) == person.supervisor_on(other_day) }
  claim reaches_company(people, next, day, steps) == reaches_company(people, next, other_day, steps)

  if steps > 0 and next is some(id) and people.get(id) is some(person) {
    same_lines(people, person.supervisor_on(day), day, other_day, steps - 1)
  }
}

proof fn whole_between(people: People, days: Set<Date>, day: Date) {
  require has_every_change(days, people) and every checked in days { is_whole_on(people, checked) }
  claim is_whole_on(people, day)

  // Nobody's supervisor has changed since the last of the days that were checked.
  last_change = latest_up_to(days, day)
  prove every id, _ in people { reaches_company(people, id, day, people.size) } by {
    same_lines(people, id, day, last_change, people.size)
  }
}
