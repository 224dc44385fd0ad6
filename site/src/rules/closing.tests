import json
import ../testing/builders { march }
import ../testing/chidis_cast { ada, chidi, chidis_book, dayo, emeka, five_sales, march_closed }
import ../testing/pats_cast { small_plan }
import ./comparison
import ./network { Move }
import ./paste { Choice }
import ./payout

const february = YearMonth { year: 2027, month: 2 }
const in_march = YearMonth { year: 2027, month: 3 }
const april = YearMonth { year: 2027, month: 4 }

// Returns the five figures, in naira.
fn figures(book: Book, month: YearMonth, id: Id) -> List<Int> {
  run = book.payroll.run_for(month) else panic("the month is closed")
  [run.earned(id), run.corrected(id), run.brought(id), run.payment(id), run.carried(id)].map(
    kobo => kobo / 100
  )
}

test "the earliest month with rows closes first, and then each calendar month" {
  expect next_month(chidis_book("")) is none
  expect close(chidis_book(five_sales), april) fails Refusal.out_of_turn(_)
  expect close(march_closed(five_sales), in_march) fails Refusal.out_of_turn(_)
  expect next_month(close(chidis_book("1/12/2026,Ada,1,1\n1/3/2027,Ada,1,1"), YearMonth {
    year: 2026,
    month: 12,
  })) == YearMonth { year: 2027, month: 1 }
}

test "no month comes after the last one of the calendar" {
  last = YearMonth { year: 9999, month: 12 }
  sale = payout.Entry { date: last.first_day(), agent: ada, amount: 1, fee: 1 }
  expect next_month(close(chidis_book("").with_entries([sale]), last)) is none
}

test "months before the first count as closed, with nothing paid" {
  expect not chidis_book(five_sales).payroll.is_closed(february)
  expect figures(march_closed(five_sales), february, ada) == [0, 0, 0, 0, 0]
  expect march_closed(five_sales).payroll.run_for(april) is none
}

test "a backdated transfer goes through the next pay run, and leaves the last one alone" {
  after =
    close(march_closed(five_sales).with_moves([Move { person: ada, to: dayo }], march(16)), april)
  expect figures(after, in_march, chidi) == [2_200, 0, 0, 2_200, 0]
  expect figures(after, april, chidi) == [0, -1_200, 0, 0, 1_200]
  expect figures(after, april, dayo) == [0, 1_200, 0, 1_200, 0]
  expect json.try_decode<Book>(json.encode(after)) == after
}

fn paid_and_reversed() -> Book {
  closed = close(chidis_book("5/3/2027,Ada,100000,1000"), in_march)
  closed.without_entry(closed.entries[0])
}

test "someone who has been paid can't be removed, even with no rows left" {
  expect paid_and_reversed().without_person(ada) fails Refusal.has_pay("Ada")
  expect paid_and_reversed().without_person(emeka) succeeds
}

test "clearing a closed month keeps its figures through later transfers and rates" {
  kept = march_closed(five_sales).with_month_cleared(in_march)
  later =
    kept.with_moves([Move { person: ada, to: dayo }], march(1)).with_plan(february, small_plan)
  expect later.entries_in(in_march).is_empty()
  expect (later.settle(in_march).fees(), later.settle(in_march).company) == (2_200_000, 1_100_000)
  expect comparison.standing(later.settle(in_march), chidi)
    == comparison.Standing { volume: 800_000_000, rate: 5_000, earned: 220_000 }
  expect differences(march_closed(five_sales), later).is_empty()
  expect draft(later, april)?.corrections == []
  expect later.with_month_cleared(in_march) == later
}

test "clearing an open month keeps nothing, and it can be filled again" {
  emptied = march_closed(five_sales).with_month_cleared(april)
  expect emptied.settle(april).fees() == 0
  expect emptied.with_entries(march_closed(five_sales).entries_in(april))
    == march_closed(five_sales)
}

test "a cleared month's pasted rows can only be dropped" {
  kept = march_closed(five_sales).with_month_cleared(in_march)
  pasted = march_closed(five_sales).entries_in(in_march)
  expect paste.apply(kept, pasted, Map.of([in_march], it => (it, Choice.leave_alone))) == kept
  expect paste.apply(
    kept,
    pasted,
    Map.of([in_march], it => (it, each(Choice.add, :replace))),
  ) fails Refusal.no_choice
  expect kept.with_entries(pasted) fails Refusal.month_cleared
}

test "someone can't be removed if a cleared month has their earnings or volume, though no pay run does" {
  (amount, fee, is_removed) = each((0, 100, false), (100, 0, false), (0, 0, true))
  late = payout.Entry { date: march(9), agent: emeka, amount, fee }
  kept = paid_and_reversed().with_entries([late]).with_month_cleared(in_march)
  if is_removed {
    expect kept.without_person(emeka) succeeds
  } else {
    expect kept.without_person(emeka) fails Refusal.has_pay("Emeka")
  }
}

test "a backup doesn't open if a month that's cleared in it is open, or has rows" {
  text = json.encode(march_closed(five_sales).with_month_cleared(in_march))
  (sound, damaged) = each((`"2027-03":`, `"2027-05":`), ("2027-04-06", "2027-03-06"))
  expect json.try_decode<Book>(text) is not none
  expect json.try_decode<Book>(text.replace(sound, damaged)) is none
}

test "a backup doesn't open if its pay runs skip a month, drop a debt or pay a stranger" {
  may = YearMonth { year: 2027, month: 5 }
  text = json.encode(close(close(paid_and_reversed(), april), may))
  (sound, damaged) = each(
    (`"month":"2027-05"`, `"month":"2027-06"`),
    (`"debts":[[3,40000]]`, `"debts":[]`),
    (`[3,{"name"`, `[9,{"name"`),
  )
  expect json.try_decode<Book>(text) is not none
  expect json.try_decode<Book>(text.replace(sound, damaged)) is none
}
