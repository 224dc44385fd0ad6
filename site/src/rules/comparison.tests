import ../testing/builders { moved }
import ../testing/pats_cast { ada, bayo, pat, sade, sani, small_month, small_network, small_plan }

fn after_moving(person: Id, to: Id?, day: Int) -> (List<Change>, Int) {
  before = payout.settle(small_network(), small_plan, small_month)
  after = payout.settle(moved(small_network(), person, to, day), small_plan, small_month)
  (changes([pat, sade, sani, ada, bayo], before, after), after.company - before.company)
}

test "a transfer that lifts a supervisor's rate is paid for by the partner" {
  (changed, company) = after_moving(ada, sani, 1)
  expect changed.map(it => (it.person, it.gain())) == [(sani, 60), (pat, -60)]
  expect changed[0].before.rate == 4_000 and changed[0].after.rate == 5_500
  expect company == 0
}

test "a transfer after the last sale changes nothing" {
  expect after_moving(ada, sani, 11).0.is_empty()
}

test "what some gain, others or the company lose" {
  (changed, company) =
    after_moving(each(sade, sani, ada, bayo), each(none, some(pat)), each(1..=16))
  expect changed.sum(it => it.gain()) + company == 0
}
