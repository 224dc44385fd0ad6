import ../testing/builders { march, moved }
import ../testing/pats_cast { ada, bayo, pat, sade, sani, small_month, small_network, small_plan }

fn brief(items: [Item]) -> List<(Id, Int, Int, Int)> {
  items.map(item => (item.agent, Int(item.paid_below), item.fees, item.earned))
}

test "an agent's rows are added up into one item" {
  paid = payout.settle(small_network(), small_plan, small_month.reversed())
  expect for_person(paid, ada) == [
    Item {
      agent: ada,
      paid_below: 0,
      first: march(9),
      last: march(10),
      volume: 1_200,
      fees: 1_200,
      earned: 660,
    },
  ]
  expect brief(for_company(paid))
    == [(sade, 7_000, 100, 30), (bayo, 7_000, 400, 120), (ada, 7_000, 1_200, 360)]
}

test "a transfer divides an agent's item if it changes what was paid below" {
  paid = payout.settle(moved(small_network(), ada, none, 10), small_plan, small_month)
  expect brief(for_person(paid, pat))
    == [(ada, 5_500, 1_000, 150), (bayo, 4_000, 400, 120), (sade, 5_500, 100, 15)]
  expect brief(for_company(paid))[..2] == [(ada, 7_000, 1_000, 300), (ada, 5_500, 200, 90)]
}

test "stints cover the month" {
  member = moved(small_network(), ada, sani, 10).person(ada)
  expect stints(member, march(1).year_month()) == [
    Stint { supervisor: sade, first: march(1), last: march(9) },
    Stint { supervisor: sani, first: march(10), last: march(31) },
  ]
}

type Day = Int where 1 <= it <= 31
type Leader = Int where 1 <= it <= 3

test "stints give each day's supervisor, and a new one begins only with a change" (
  moves: List<(Day, Leader?)>,
) {
  var member = Person { name: "Ada", role: :agent, first_supervisor: sade }
  for (day, to) in moves {
    member = member.with_transfer(person.Transfer { from: march(day), to: to.map(it => Int(it)) })
  }

  found = stints(member, march(1).year_month())
  expect found.flat_map(
    stint => stint.first.through(stint.last).map(day => (day, stint.supervisor))
  ) == march(1).through(march(31)).map(day => (day, member.supervisor_on(day)))
  for at in 1..found.size { expect found[at].supervisor != found[at - 1].supervisor }
}
