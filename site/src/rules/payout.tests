import ../testing/builders { march, moved }
import ../testing/pats_cast { ada, bayo, pat, sade, sani, small_month, small_network, small_plan }

const everyone = [pat, sade, sani, ada, bayo]

test "a month with no transfers" {
  paid = settle(small_network(), small_plan, small_month)
  expect everyone.map(id => paid.volume(id)) == [3_300, 2_700, 600, 1_200, 600]
  expect everyone.map(id => Int(paid.rate(id))) == [7_000, 5_500, 4_000, 5_500, 4_000]
  expect everyone.map(id => paid.earned(id)) == [315, 55, 0, 660, 160]
  expect paid.company == 510 and paid.fees() == 1_700
}

test "an agent who outranks her new supervisor costs him nothing" {
  paid = settle(moved(small_network(), ada, sani, 10), small_plan, small_month)
  expect everyone.map(id => paid.volume(id)) == [3_300, 2_400, 900, 1_200, 600]
  expect paid.credits[1].line == [ada, sani, pat]
  expect paid.credits[1].split.shares.map(share => Int(share.kobo)) == [110, 0, 30]
}

test "a month with no activity pays nobody" {
  paid = settle(small_network(), small_plan, [])
  expect paid.earned(ada) == 0 and paid.rate(ada) == 4_000 and paid.company == 0
}

type Member = Int where 1 <= it <= 5
type Day = Int where 1 <= it <= 6
type Small = Int where 0 <= it <= 1_500
data Step { person: Member, to: Member?, day: Day }
data Sale { agent: Member, day: Day, amount: Small, fee: Small }

// This model has a table of everyone's supervisor on every day, and no list of transfers.
fn is_over(supervisors: Map<(Int, Int), Int?>, upper: Int, lower: Int, day: Int) -> Bool {
  if upper == lower { return true }
  next = (supervisors.get((lower, day)) else none) else return false
  is_over(supervisors, upper, next, day)
}

test "volumes and earnings match a plain model" (steps: List<Step>, sales: List<Sale>) {
  var network = small_network()
  var supervisors = Map<(Int, Int), Int?>()
  for id in everyone {
    for day in 1..=6 { supervisors[(id, day)] = network.person(id).first_supervisor }
  }

  for step in steps.sorted_by(it => it.day) {
    to = step.to.map(it => Int(it))
    network = moved(network, step.person, to, step.day) catch _ { continue }
    for day in step.day..=6 { supervisors[(step.person, day)] = to }
  }

  entries =
    sales.map(it => Entry { date: march(it.day), agent: it.agent, amount: it.amount, fee: it.fee })
  paid = settle(network, small_plan, entries)

  for id in everyone {
    branch = sales.filter(sale => is_over(supervisors, id, sale.agent, sale.day))
    volume = branch.sum(sale => Int(sale.amount))
    percent = if volume >= 3_000 { 70 } else if volume >= 1_000 { 55 } else { 40 }
    expect paid.volume(id) == volume and paid.rate(id) == percent * 100

    var earned = 0
    for sale in branch {
      below = everyone.filter(
        other => other != id
          and is_over(supervisors, id, other, sale.day)
          and is_over(supervisors, other, sale.agent, sale.day)
      )
      taken = below.map(other => sale.fee * paid.rate(other) / 10_000).max() else 0
      earned += max(sale.fee * percent / 100 - taken, 0)
    }

    expect paid.earned(id) == earned
  }
}
