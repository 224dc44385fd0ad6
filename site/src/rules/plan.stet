// The tiers that turn a month's branch volume into a rate.
import json { Json }
import ./money { Kobo, Rate, kobo_per_naira }

// `from` is the least branch volume that earns the rate.
pub data Tier { from: Kobo, rate: Rate }
pub Tier is Json

pub fn climbs(tiers: [Tier]) -> Bool {
  every later in 0..tiers.size {
    every earlier in 0..later {
      tiers[earlier].from < tiers[later].from and tiers[earlier].rate <= tiers[later].rate
    }
  }
}

pub data Plan { tiers: List<Tier> } where tiers.size > 0 and tiers[0].from == 0 and climbs(tiers)
pub Plan is Json

pub const standard = Plan {
  tiers: [
    Tier { from: 0, rate: 4_000 },
    Tier { from: 5_000_000 * kobo_per_naira, rate: 5_000 },
    Tier { from: 12_000_000 * kobo_per_naira, rate: 5_750 },
    Tier { from: 25_000_000 * kobo_per_naira, rate: 6_500 },
    Tier { from: 60_000_000 * kobo_per_naira, rate: 7_250 },
  ],
}

// Returns the position of the highest tier that the volume reaches.
pub fn Plan.level(self, volume: Int) -> Size {
  claim result < @tiers.size
  claim volume < 0 or every at, tier in @tiers { (tier.from <= volume) == (at <= result) }

  @tiers.find_last_where(tier => tier.from <= volume) else 0
}

pub fn Plan.rate(self, volume: Int) -> Rate {
  claim every tier in @tiers {
    is_highest = every other in @tiers { other.from <= tier.from or volume < other.from }
    if tier.from <= volume and is_highest { result == tier.rate }
  }

  @tiers[@level(volume)].rate
}

pub proof fn more_volume_never_lowers_a_rate(plan: Plan, less: Int, more: Int) {
  require 0 <= less <= more
  claim plan.rate(less) <= plan.rate(more)
}

test "a tier begins exactly at its volume" {
  expect standard.rate(0) == 4_000
  expect standard.rate(499_999_999) == 4_000
  expect standard.rate(500_000_000) == 5_000
  expect standard.rate(Int.max_value()) == 7_250
}

test "tiers have to climb" {
  expect climbs([Tier { from: 0, rate: 10 }, Tier { from: 1, rate: 10 }])
  expect not climbs([Tier { from: 0, rate: 10 }, Tier { from: 0, rate: 20 }])
  expect not climbs([Tier { from: 0, rate: 10 }, Tier { from: 1, rate: 9 }])
}
