// What a change would pay, worked out without making it. The claims tie each preview to what the
// book pays once that change is saved, which spares copying all of its rows at every drag or key.
import time { Date, YearMonth }
import ./book { Book }
import ./network { Move, Network }
import ./payout { Payout }
import ./plan { Plan }

pub fn network_after(saved: Book, moves: [Move], from: Date) -> Network {
  claim succeeds == saved.with_moves(moves, from) succeeds
  claim if succeeds {
    identical(saved.with_network(result), saved.with_moves(moves, from))
  }

  saved.network.with_moves(moves, from)
}

pub fn of_network(saved: Book, shown: Network, month: YearMonth) -> Payout {
  claim if saved.with_network(shown) returns moved { result == moved.settle(month) }

  if saved.cleared.has(month) { return saved.settle(month) }
  payout.settle(shown, saved.plan_for(month), saved.entries_in(month))
}

// `shown` is the saved network, or the one from a preview of transfers that's still open.
pub fn of_plan(saved: Book, shown: Network, from: YearMonth, plan: Plan) -> Payout {
  claim if saved.with_network(shown) returns moved {
    result == moved.with_plan(from, plan).settle(from)
  }

  if saved.cleared.has(from) { return saved.settle(from) }
  payout.settle(shown, plan, saved.entries_in(from))
}
