// How sums, rates and dates are written. They're the same on every device, so that a statement
// reads alike for the person who prints it and the person who is paid.
import time { Date, YearMonth }
import ../rules/company
import ../rules/lines
import ../rules/money { kobo_per_naira }
import ../rules/network { Network }
import ../rules/person { Id, Person }
import ../rules/refusal { Refusal }

pub fn naira(kobo: Int) -> Text {
  sign = if kobo < 0 { "−" } else { "" }
  size = kobo.abs()
  "{sign}₦{(size / kobo_per_naira).with_commas()}.{(size % kobo_per_naira).zero_pad(2)}"
}

pub fn gain(kobo: Int) -> Text {
  if kobo > 0 { "+{naira(kobo)}" } else { naira(kobo) }
}

pub fn hundredths(count: Int) -> Text {
  (ones, rest) = (count / 100, count % 100)
  if rest == 0 { return ones.with_commas() }
  if rest % 10 == 0 {
    "{ones.with_commas()}.{rest / 10}"
  } else {
    "{ones.with_commas()}.{rest.zero_pad(2)}"
  }
}

// It rounds down, so a branch never seems to have reached a tier that it has missed.
pub fn short_naira(kobo: Int) -> Text {
  whole_naira = kobo / kobo_per_naira
  if whole_naira >= 1_000_000_000 { return "₦{hundredths(whole_naira / 10_000_000)}bn" }
  if whole_naira >= 1_000_000 { return "₦{hundredths(whole_naira / 10_000)}m" }
  "₦{whole_naira.with_commas()}"
}

pub fn percent(rate: Int) -> Text { "{hundredths(rate)}%" }

pub fn month(it: YearMonth) -> Text { "{time.month_names[it.month - 1]} {it.year}" }

pub fn day(date: Date) -> Text { "{date.day} {time.month_names[date.month - 1][..3]}" }

pub fn date(it: Date) -> Text { "{day(it)} {it.year}" }

// Both dates are in one month.
pub fn days(first: Date, last: Date) -> Text {
  if first == last { day(first) } else { "{first.day}–{day(last)}" }
}

// Says what a share is for, given its owner's rate and the highest one below them.
pub fn gap(rate: Int, paid_below: Int) -> Text {
  if paid_below == 0 { return percent(rate) }
  if rate <= paid_below {
    return "{percent(rate)}, with {percent(paid_below)} already paid"
  }

  "{percent(rate)} − {percent(paid_below)} = {percent(rate - paid_below)}"
}

pub fn title(member: Person) -> Text {
  if member.place.is_empty() { member.role.label } else { "{member.role.label}, {member.place}" }
}

pub fn payee(network: Network, id: Id?) -> Text {
  if id is some(known) { network.person(known).name } else { company.name }
}

// A supervisor is named inside a sentence, where the company has no capital letter.
pub fn supervisor(network: Network, id: Id?) -> Text {
  if id is none { company.name_in_sentence } else { payee(network, id) }
}

// Says why a list of people has no rows.
pub fn nobody_listed(network: Network) -> Str {
  if network.people.is_empty() {
    "There’s nobody in the network yet."
  } else {
    "Everyone left before this month."
  }
}

pub fn pay_run_title(is_draft: Bool) -> Str {
  if is_draft { "Draft pay run" } else { "Pay run" }
}

// Says why an open month has no draft.
pub fn not_next(next: YearMonth?) -> Text {
  "{month(next else return "There’s no month to close yet.")} has to close first."
}

pub fn refusal(reason: Refusal) -> Text {
  match reason {
    :name_taken(name) =>
      "Two people would be called {name}. Add a town or a number to tell them apart."
    :company_name => "“{company.name}” means the company itself. Give them another name."
    :early_last_month => "A last month can’t be before January 2000. Write its year in four digits."
    :unknown_person => "Someone in this change is no longer in the network."
    :loop_on(from) if from == lines.first_day => "That would put someone under their own team."
    :loop_on(from) => "That would put someone under their own team on {date(from)}."
    :has_team(name) => "{name} can’t be removed, since others report to them on some date."
    :has_activity(name) => "{name} can’t be removed while they have activity."
    :has_pay(name) => "{name} can’t be removed, since they have figures in a closed month."
    :out_of_turn(it) => "{month(it)} isn’t the next month to close."
    :no_choice => "Choose what to do with each month that already has rows."
    :month_cleared => "A closed month that was cleared takes no more rows."
    :book_changed => "Another tab has just changed the data. Look this over, and try again."
  }
}

test "money keeps every kobo" {
  expect [0, 5, 123_456_789, -250].map(naira) == ["₦0.00", "₦0.05", "₦1,234,567.89", "−₦2.50"]
  expect [100, 0, -100].map(gain) == ["+₦1.00", "₦0.00", "−₦1.00"]
}

test "a short sum is never rounded up" {
  expect [99_999_999, 500_000_000, 1_199_999_999, 150_000_000_000].map(short_naira)
    == ["₦999,999", "₦5m", "₦11.99m", "₦1.5bn"]
}

expect [4_000, 5_750, 5, 10_000].map(percent) == ["40%", "57.5%", "0.05%", "100%"]
expect date(Date { year: 2026, month: 12, day: 5 }) == "5 Dec 2026"
