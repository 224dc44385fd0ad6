import ../testing/builders { march }
import ../testing/pats_cast { ada, pat, sani, small_month, small_network, small_plan }
import ./payout { Entry }

// April has a row of its own, and still has the standard rates.
fn two_months() -> Book {
  april = Date { year: 2027, month: 4, day: 1 }
  Book {
    network: small_network(),
    entries: small_month + [Entry { ..small_month[0], date: april }],
  }
    .with_plan(march(1).year_month(), small_plan)
    .with_plan(april.year_month(), plan.standard)
}

test "a trial of moves pays its own month, by that month's tiers" {
  shown = network_after(two_months(), [Move { person: ada, to: sani }], march(9))
  paid = of_network(two_months(), shown, march(9).year_month())
  expect shown.line(ada, march(9)) == [ada, sani, pat]
  expect [pat, sani, ada].map(id => paid.earned(id)) == [255, 60, 660]
}

test "a trial of rates goes on top of a trial of moves" {
  shown = network_after(two_months(), [Move { person: ada, to: none }], march(1))
  paid = of_plan(two_months(), shown, march(1).year_month(), plan.standard)
  expect paid.volume(pat) == 2_100 and paid.earned(ada) == 480
}
