// Money is counted in kobo and rates in hundredths of a percent, so that every sum is exact.

pub const kobo_per_naira = 100

// One row can hold up to ₦100 billion, which leaves room to multiply it by a rate.
pub const max_kobo = 100_000_000_000 * kobo_per_naira

pub type Kobo = Int where 0 <= it <= max_kobo

// The rate that takes all of a fee.
pub const whole = 10_000

pub type Rate = Int where 0 <= it <= whole

// Returns that much of a fee, rounded down to a kobo.
pub fn portion(fee: Kobo, rate: Rate) -> Kobo {
  claim result * whole <= fee * rate < (result + 1) * whole
  claim result <= fee

  fee * rate / whole
}

expect portion(10_000, 4_250) == 4_250
expect portion(199, 5_000) == 99
expect portion(max_kobo, whole) == max_kobo
