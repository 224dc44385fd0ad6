import json
import ../helpers { chidis_book, march_and_april }
import ./helpers as people { march }
import ./network { Move }
import ./payout

const february = YearMonth { year: 2027, month: 2 }
const in_march = YearMonth { year: 2027, month: 3 }
const april = YearMonth { year: 2027, month: 4 }

const chidi = 1
const ada = 3
const dayo = 4
const emeka = 5

fn march_closed() -> Book { close(chidis_book(march_and_april), in_march) }

// Returns the five figures, in naira.
fn figures(saved: Book, month: YearMonth, id: Id) -> List<Int> {
  run = saved.payroll.run_for(month) else panic("the month is closed")
  [run.earned(id), run.corrected(id), run.brought(id), run.payment(id), run.carried(id)].map(
    kobo => kobo / 100
  )
}

test "the earliest month with rows closes first, and then each calendar month" {
  expect next_month(chidis_book("")) is none
  expect close(chidis_book(march_and_april), april) fails Refusal.out_of_turn(_)
  expect close(march_closed(), in_march) fails Refusal.out_of_turn(_)
  expect next_month(close(chidis_book("1/12/2026,Ada,1,1\n1/3/2027,Ada,1,1"), YearMonth {
    year: 2026,
    month: 12,
  })) == YearMonth { year: 2027, month: 1 }
}

test "no month comes after the last one of the calendar" {
  last = YearMonth { year: 9999, month: 12 }
  sale = payout.Entry { date: last.first_day(), agent: ada, amount: 1, fee: 1 }
  expect next_month(close(chidis_book("").with_entries([sale]), last)) is none
}

test "months before the first count as closed, with nothing paid" {
  expect not chidis_book(march_and_april).payroll.is_closed(february)
  expect figures(march_closed(), february, ada) == [0, 0, 0, 0, 0]
  expect march_closed().payroll.run_for(april) is none
}

test "a backdated transfer goes through the next pay run, and leaves the last one alone" {
  after = close(march_closed().with_moves([Move { person: ada, to: dayo }], march(16)), april)
  expect figures(after, in_march, chidi) == [2_200, 0, 0, 2_200, 0]
  expect figures(after, april, chidi) == [0, -1_200, 0, 0, 1_200]
  expect figures(after, april, dayo) == [0, 1_200, 0, 1_200, 0]
  expect json.try_decode<Book>(json.encode(after)) == after
}

fn paid_and_reversed() -> Book {
  closed = close(chidis_book("5/3/2027,Ada,100000,1000"), in_march)
  closed.without_entry(closed.entries[0])
}

test "someone who has been paid can't be removed, even with no rows left" {
  expect paid_and_reversed().without_person(ada) fails Refusal.has_pay("Ada")
  expect paid_and_reversed().without_person(emeka) succeeds
}

test "a backup doesn't open if its pay runs skip a month, drop a debt or pay a stranger" {
  may = YearMonth { year: 2027, month: 5 }
  text = json.encode(close(close(paid_and_reversed(), april), may))
  (sound, damaged) = each(
    (`"month":"2027-05"`, `"month":"2027-06"`),
    (`"debts":[[3,40000]]`, `"debts":[]`),
    (`[3,{"name"`, `[9,{"name"`),
  )
  expect json.try_decode<Book>(text) is not none
  expect json.try_decode<Book>(text.replace(sound, damaged)) is none
}
