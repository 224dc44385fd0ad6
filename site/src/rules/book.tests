import json
import time { Date }
import ../testing/pats_cast { ada, bayo, small_month, small_network, small_plan }
import ./paste { Choice, Choices }

const february = YearMonth { year: 2027, month: 2 }
const march = YearMonth { year: 2027, month: 3 }
const april = YearMonth { year: 2027, month: 4 }

const april_sale = Entry {
  date: Date { year: 2027, month: 4, day: 1 },
  agent: ada,
  amount: 50,
  fee: 10,
}

fn two_months() -> Book {
  empty.with_network(small_network()).with_entries([april_sale]).with_entries(small_month)
}

test "each month has its own volume" {
  expect months_of(two_months().entries) == [march, april]
  expect two_months().settle(march).volume(ada) == 1_200
  expect two_months().settle(april).volume(ada) == 50
  expect two_months().without_months([march]).entries == [april_sale]
}

test "new rates hold from their month until the next change" {
  expect empty.with_plan(march, small_plan).plan_for(february) == plan.standard
  expect empty.with_plan(march, small_plan).plan_for(april) == small_plan

  backdated = empty.with_plan(april, plan.standard).with_plan(february, small_plan)
  expect backdated.plan_for(march) == small_plan and backdated.plan_for(april) == plan.standard
}

test "every row belongs to someone in the network" {
  expect two_months().without_person(bayo) fails Refusal.has_activity("Bayo")
  expect empty.with_entries([april_sale]) fails Refusal.unknown_person
}

test "a book reads back as it was saved" {
  book = two_months().with_plan(march, small_plan)
  expect json.try_decode<Book>(json.encode(book)) == book
}

test "removing a row leaves its twin" {
  twins = two_months().with_entries([april_sale])
  expect twins.without_entry(april_sale) == two_months()
}

test "a month's rows aren't taken for those of the same month in another year" {
  next_year = Entry { ..april_sale, date: Date { year: 2028, month: 3, day: 9 } }
  book = paste.apply(two_months(), [next_year], Choices())
  expect book.settle(march) == two_months().settle(march)
  expect book.settle(YearMonth { year: 2028, month: 3 }).fees() == 10
}

fn for_both_months(choice: Choice) -> Choices { Map.of([march, april], month => (month, choice)) }

test "a paste does what was chosen, to just the months that it has rows for" {
  pasted = [Entry { ..april_sale, fee: 7 }]
  expect paste.apply(two_months(), pasted, for_both_months(:replace)).entries
    == small_month + pasted
  expect paste.apply(two_months(), pasted, for_both_months(:add)).entries
    == small_month + [april_sale] + pasted
  expect paste.apply(two_months(), pasted, for_both_months(:leave_alone)) == two_months()
  expect paste.apply(two_months(), pasted, Choices()) fails Refusal.no_choice
  expect paste.apply(two_months(), [], for_both_months(:replace)) == two_months()
}
