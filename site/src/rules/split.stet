// Divides one fee among the people on a reporting line and the company.
import ./money { Kobo, Rate, portion, whole }

// A Kobo can't be negative, so this also proves that no share ever comes out below zero.
must not panic

// `paid_below` is the highest rate of anyone lower on the line, or 0 for the one who made the sale.
pub data Share { rate: Rate, paid_below: Rate, kobo: Kobo }

// The part of a fee that a share is for. It's 0 if someone below has the same rate or a higher one.
pub fn Share.gap(self) -> Rate { max(@rate - @paid_below, 0) }

// The shares run up the line, from the person who made the sale.
pub type Split {
  pub readonly fee: Kobo,
  pub readonly shares: List<Share>,
  pub readonly company: Kobo,
}
  claim @shares.sum(share => share.kobo) + @company == @fee

pub fn Split.highest_rate(self) -> Rate { @shares.map(share => share.rate).max() else 0 }

pub spec fn is_highest(rate: Int, rates: [Rate]) -> Bool {
  (every other in rates { other <= rate }) and (rate == 0 or any other in rates { other == rate })
}

// A share is for its own rate's gap over the highest rate before it, to within a kobo.
pub spec fn is_fair(share: Share, fee: Kobo, rates: [Rate], at: Int) -> Bool {
  0 <= at < rates.size
    and share.rate == rates[at]
    and is_highest(share.paid_below, rates[..at])
    and (share.kobo * whole - fee * max(share.rate - share.paid_below, 0)).abs() < whole
}

// The company's share is for the gap between the highest rate and the whole fee, to within a kobo.
pub spec fn leaves_the_rest(divided: Split, rates: [Rate]) -> Bool {
  highest = divided.highest_rate()
  is_highest(highest, rates)
    and 0 <= divided.company * whole - divided.fee * (whole - highest) < whole
}

// It's the running total that's rounded and not each share, so the roundings can't pile up.
pub fn divide(fee: Kobo, rates: [Rate]) -> Split {
  claim result.fee == fee and result.shares.size == rates.size
  claim every at, share in result.shares { is_fair(share, fee, rates, at) }
  claim leaves_the_rest(result, rates)

  // Rounding gives nothing to someone who has no gap, and the company never pays out more than the
  // best rate on the line.
  claim every share in result.shares { share.rate > share.paid_below or share.kobo == 0 }
  claim any best in 0..=whole {
    is_highest(best, rates) and (fee - result.company) * whole <= fee * best
  }

  var shares = List<Share>()
  var highest: Rate = 0
  for rate in rates {
    paid_below = highest
    highest = max(highest, rate)
    shares.push(Share { rate, paid_below, kobo: portion(fee, highest) - portion(fee, paid_below) })
  }

  Split { fee, shares, company: fee - portion(fee, highest) }
}
