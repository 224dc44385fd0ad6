// What's kept of a closed month once its rows have gone.
import ./payout { Payout, Totals }
import ./person { Id }
import ./plan { Plan }

// Zeros are left out, as they are from a pay run.
pub data Cleared { plan: Plan, volumes: Totals, earnings: Totals, company: Int }
  where company >= 0 and (volumes.values() + earnings.values()).all(kobo => kobo > 0)

pub fn keep(paid: Payout) -> Cleared {
  claim result.plan == paid.plan and result.company == paid.company
  claim every id: Id {
    result.payout().volume(id) == paid.volume(id) and result.payout().earned(id) == paid.earned(id)
  }

  claim result.payout().fees() == paid.fees()

  Cleared {
    plan: paid.plan,
    volumes: paid.volumes.filter((_, kobo) => kobo != 0),
    earnings: paid.earnings.filter((_, kobo) => kobo != 0),
    company: paid.company,
  }
}

pub fn Cleared.payout(self) -> Payout {
  Payout {
    plan: @plan,
    credits: [],
    volumes: @volumes,
    earnings: @earnings,
    company: @company,
    is_cleared: true,
  }
}

pub fn Cleared.has_sum_for(self, id: Id) -> Bool { @volumes.has(id) or @earnings.has(id) }
