// What a change would pay, worked out without making it. The claims tie each preview to what the
// book pays once that change is saved, which spares copying all of its rows at every drag or key.
import time { Date, YearMonth }
import ./book { Book }
import ./network { Move, Network }
import ./payout { Payout }
import ./plan { Plan }

pub data Trial { network: Network, paid: Payout }

// The payout is for the month in which the moves begin.
pub fn of_moves(saved: Book, moves: [Move], from: Date) -> Trial {
  claim succeeds == saved.with_moves(moves, from) succeeds
  claim if succeeds {
    confirmed = saved.with_moves(moves, from)
    result.network == confirmed.network and result.paid == confirmed.settle(from.year_month())
  }

  proposed = saved.network.with_moves(moves, from)
  month = from.year_month()
  paid = payout.settle(proposed, saved.plan_for(month), saved.entries_in(month))
  Trial { network: proposed, paid }
}

// `shown` is the saved network, or the one from a trial of moves that's still open.
pub fn of_plan(saved: Book, shown: Network, from: YearMonth, plan: Plan) -> Payout {
  claim if saved.with_network(shown) returns moved {
    result == moved.with_plan(from, plan).settle(from)
  }

  payout.settle(shown, plan, saved.entries_in(from))
}
