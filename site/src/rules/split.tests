fn amounts(fee: Kobo, rates: [Rate]) -> (List<Int>, Int) {
  split = divide(fee, rates)
  (split.shares.map(share => Int(share.kobo)), split.company)
}

test "each person earns the gap over those below, and the company keeps the rest" {
  expect amounts(10_000, [4_000, 5_500, 7_000]) == ([4_000, 1_500, 1_500], 3_000)
}

test "a supervisor who is outranked earns nothing, and the next gap starts from the higher rate" {
  expect amounts(10_000, [6_000, 4_000, 7_000]) == ([6_000, 0, 1_000], 3_000)
  expect divide(10_000, [6_000, 4_000, 7_000]).shares.map(share => share.gap()) == [6_000, 0, 1_000]
}

test "a supervisor with the same rate earns nothing" {
  expect amounts(10_000, [5_000, 5_000]) == ([5_000, 0], 5_000)
}

test "an odd kobo is neither lost nor made up" {
  expect amounts(101, [3_333, 6_666, 10_000]) == ([33, 34, 34], 0)
  expect amounts(1, [4_000, 9_999]) == ([0, 0], 1)
}

test "with nobody on the line, the company keeps the fee" { expect amounts(500, []) == ([], 500) }

test "the shares always add up" (fee: Kobo, rates: List<Rate>) {
  (shares, company) = amounts(fee, rates)
  expect shares.sum() + company == fee
}
