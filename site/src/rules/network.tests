import json
import ../testing/builders { march, moved }
import ../testing/pats_cast { ada, bayo, pat, sade, sani, small_network }

test "a line follows each supervisor on that day" {
  after = moved(moved(small_network(), ada, sani, 10), sani, none, 20)
  expect after.line(ada, march(9)) == [ada, sade, pat]
  expect after.line(ada, march(10)) == [ada, sani, pat]
  expect after.line(ada, march(20)) == [ada, sani]
}

test "nobody can report to themselves, or to their own team" {
  expect moved(small_network(), sade, sade, 10) fails Refusal.loop_on(_)
  expect moved(small_network(), pat, ada, 10) fails Refusal.loop_on(_)
}

test "a transfer is refused if it would close a loop with a later one" {
  planned = moved(small_network(), sani, sade, 20)
  expect moved(planned, sade, sani, 10) fails Refusal.loop_on(Date { day: 20, .. })
}

test "a transfer can't be taken back if a later one depends on it" {
  swapped = moved(moved(small_network(), sade, none, 10), pat, sade, 20)
  expect swapped.without_transfer(sade, march(10)) fails Refusal.loop_on(Date { day: 20, .. })
}

test "two people can trade places on one day" {
  moves = [Move { person: pat, to: sade }, Move { person: sade, to: none }]
  expect small_network().with_moves(moves, march(5)).line(bayo, march(5)) == [bayo, sani, pat, sade]
}

test "a name can't be used twice, however it's typed" {
  first = small_network().with_person(6, Person { name: "Ngozi Eze", role: :agent })
  expect first.with_person(7, Person { name: "ngozi  EZE", role: :agent }) fails Refusal.name_taken(
    _
  )
}

test "nobody takes the company's name, and someone who has it can still be moved and moved back" {
  named = Person { name: each("The company", "the\u{a0} COMPANY"), role: :agent }
  expect small_network().with_person(each(ada, 6), named) fails Refusal.company_name

  var people = small_network().people
  people[ada] = named
  older = Network { people }
  expect older.with_details(each(some(ada), none), named) fails Refusal.company_name
  expect moved(older, ada, sani, 10).without_transfer(ada, march(10)) == older
}

test "someone who has ever had a team stays" {
  expect moved(small_network(), ada, sani, 1).without_person(sade) fails Refusal.has_team("Sade")
  expect moved(small_network(), bayo, ada, 20).without_person(ada) fails Refusal.has_team("Ada")
  expect small_network().without_person(ada).people.keys() == [pat, sade, sani, bayo]
}

test "a saved network with a loop in it isn't read" {
  text = json.encode(small_network())
  expect json.try_decode<Network>(text) == small_network()
  looped = text.replace(`"first_supervisor":1`, `"first_supervisor":4`)
  expect json.try_decode<Network>(looped) is none
}

test "a backdated transfer ends at the next one, and leaves everyone else as they were" {
  before = moved(moved(small_network(), ada, pat, 20), bayo, sade, 15)
  after = moved(before, ada, sani, 10)
  expect [9, 10, 19, 20].map(day => after.line(ada, march(day))[1]) == [sade, sani, sani, pat]
  expect after.without_transfer(ada, march(10)) == before
}

test "a transfer that names a stranger is refused" {
  expect moved(small_network(), 9, sade, 10) fails Refusal.unknown_person
  expect moved(small_network(), ada, 9, 10) fails Refusal.unknown_person
}

type Name = ade | bisi | chi | dayo
type Member = Int where 1 <= it <= 5

test "whatever names were saved, one is refused just if someone else has it" (
  names: (Name, Name, Name, Name, Name),
  id: Member?,
  typed: Name,
) {
  var people = small_network().people
  for at, name in [names.0, names.1, names.2, names.3, names.4] { people[at + 1].name = name.name }

  older = Network { people }
  details = Person { name: typed.name, role: :agent }
  if people.any((other, member) => other != id and member.name == typed.name) {
    expect older.with_details(id, details) fails Refusal.name_taken(_)
  } else {
    expect older.with_details(id, details).person(id else 6) == details
  }
}

test "a last month is refused just if it's before January 2000" (drawn: YearMonth, id: Member?) {
  last_month = each(drawn, YearMonth { year: 1999, month: 12 }, YearMonth { year: 2000, month: 1 })
  details = Person { name: "Femi", role: :agent, last_month }
  edited = small_network().with_details(id, details) catch reason {
    expect reason == :early_last_month and last_month.year < 2000
    return
  }

  expect last_month.year >= 2000 and edited.person(id else 6) == details
}
