// A plan's tiers as the text of a form.
import ../rules/plan { Plan, Tier }
import ./cells
import ./words

pub data Typed { from: Text = "", rate: Text = "" }

pub type Reading = valid(Plan) | invalid(Text)

pub fn as_typed(plan: Plan) -> List<Typed> {
  plan.tiers.map(tier => Typed {
    from: words.hundredths(tier.from),
    rate: words.hundredths(tier.rate),
  })
}

pub fn read_typed(rows: [Typed]) -> Reading {
  var tiers = List<Tier>()
  for at, row in rows {
    name = "Tier {at + 1}"
    from = cells.kobo(row.from) else return :invalid("{name} needs a volume, such as 5,000,000.")
    rate = cells.rate(row.rate) else return :invalid("{name} needs a rate from 0 to 100.")
    if tiers.last() is some(below) {
      if from <= below.from { return :invalid("{name} has to start above tier {at}.") }
      if rate < below.rate { return :invalid("{name} can’t pay less than tier {at}.") }
    }

    tiers.push(Tier { from, rate })
  }

  if tiers.first()?.from != 0 { return :invalid("The first tier has to start at 0.") }
  :valid(Plan { tiers })
}

test "a plan reads back from its form" {
  expect read_typed(as_typed(plan.standard)) == :valid(plan.standard)
}

test "a form that isn't a plan says why" {
  first = Typed { from: "0", rate: "40" }
  second_rows = [("", "50"), ("5", "101"), ("0", "50"), ("5", "39.99")]
  expect second_rows.map(((from, rate)) => read_typed([first, Typed { from, rate }])) == [
    :invalid("Tier 2 needs a volume, such as 5,000,000."),
    :invalid("Tier 2 needs a rate from 0 to 100."),
    :invalid("Tier 2 has to start above tier 1."),
    :invalid("Tier 2 can’t pay less than tier 1."),
  ]
  expect read_typed([]) == :invalid("The first tier has to start at 0.")
}
