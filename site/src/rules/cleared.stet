// What's kept of a closed month once its rows have gone.
import ./payout { Payout, Totals }
import ./person { Id }
import ./plan { Plan }

// Zeros are left out, as they are from a pay run.
pub data Cleared { plan: Plan, volumes: Totals, earnings: Totals, company: Int }
  where company >= 0 and (volumes.values() + earnings.values()).all(kobo => kobo > 0)

pub fn keep(paid: Payout) -> Cleared {
  Cleared {
    plan: paid.plan,
    volumes: paid.volumes.filter((_, kobo) => kobo != 0),
    earnings: paid.earnings.filter((_, kobo) => kobo != 0),
    company: paid.company,
  }
}

pub fn Cleared.payout(self) -> Payout {
  Payout { plan: @plan, credits: [], volumes: @volumes, earnings: @earnings, company: @company }
}

pub fn Cleared.people(self) -> List<Id> { @volumes.keys() + @earnings.keys() }
