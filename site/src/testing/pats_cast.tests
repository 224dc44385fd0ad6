// Pat's people, whose figures are easy to work out by hand. They have one month, and tiers of their
// own. Chidi's cast has another Ada and Bayo, with other ids and supervisors.
//
// These are the figures of `small_book`:
//
//     Pat (₦3.3m, 70%)
//       Sade (₦2.7m, 55%) handled ₦1.5m on 15 March, for a fee of ₦100
//         Ada (₦1.2m, 55%) handled ₦900,000 on the 9th for ₦1,000, and ₦300,000 on the 10th for ₦200
//       Sani (₦600,000, 40%)
//         Bayo (₦600,000, 40%) handled ₦600,000 on the 12th, for ₦400
import ../rules/book { Book }
import ../rules/lines { People }
import ../rules/network { Network }
import ../rules/payout { Entry }
import ../rules/person { Person, Role }
import ../rules/plan { Plan, Tier }
import ./builders { march, moved }

pub const pat = 1
pub const sade = 2
pub const sani = 3
pub const ada = 4
pub const bayo = 5

pub fn small_network() -> Network {
  var people = People()
  people[pat] = Person { name: "Pat", role: Role.partner }
  people[sade] = Person { name: "Sade", role: Role.supervisor, first_supervisor: pat }
  people[sani] = Person { name: "Sani", role: Role.supervisor, first_supervisor: pat }
  people[ada] = Person { name: "Ada", role: Role.agent, first_supervisor: sade }
  people[bayo] = Person { name: "Bayo", role: Role.agent, first_supervisor: sani }
  network.empty.with_people(people)
}

// The rate is 40%, then 55% from 1,000 kobo, and 70% from 3,000.
pub const small_plan = Plan {
  tiers: [
    Tier { from: 0, rate: 4_000 },
    Tier { from: 1_000, rate: 5_500 },
    Tier { from: 3_000, rate: 7_000 },
  ],
}

pub const small_month: List<Entry> = [
  Entry { date: march(9), agent: ada, amount: 900, fee: 1_000 },
  Entry { date: march(10), agent: ada, amount: 300, fee: 200 },
  Entry { date: march(12), agent: bayo, amount: 600, fee: 400 },
  Entry { date: march(15), agent: sade, amount: 1_500, fee: 100 },
]

// Its amounts and tiers are in thousands of naira, and its fees in naira, where those above are in
// kobo. So the rate is 55% from ₦1m, and 70% from ₦3m.
pub fn small_book() -> Book {
  tiers = small_plan.tiers.map(tier => Tier { ..tier, from: tier.from * 100_000 })
  entries = small_month.map(it => Entry { ..it, amount: it.amount * 100_000, fee: it.fee * 100 })
  Book { network: small_network(), entries }.with_plan(march(1).year_month(), Plan { tiers })
}

// Bayo has joined Sade on 12 March, the day of his only sale.
pub fn book_with_transfer() -> Book {
  Book { ..small_book(), network: moved(small_network(), bayo, sade, 12) }
}
