import ../testing/builders { march }

const ada = Person { name: "Ada", role: :agent, first_supervisor: 1 }

fn moved(person: Person, day: Int, to: Id?) -> Person {
  person.with_transfer(Transfer { from: march(day), to })
}

test "a transfer is in force on its own date, and not the day before" {
  person = moved(ada, 10, 2)
  expect person.supervisor_on(march(9)) == 1
  expect person.supervisor_on(march(10)) == 2
}

test "a backdated transfer lasts until the next one" {
  person = moved(moved(ada, 20, none), 10, 2)
  expect person.supervisor_on(march(19)) == 2
  expect person.supervisor_on(march(20)) is none
}

test "a second transfer on the same date replaces the first" {
  expect moved(moved(ada, 10, 2), 10, 3) == moved(ada, 10, 3)
}

test "moving back on the same date leaves no trace" {
  expect moved(moved(ada, 10, 2), 10, 1) == ada
}
