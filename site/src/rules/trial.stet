// What a change would pay, worked out without making it. The claims tie each preview to what the
// book pays once that change is saved, which spares copying all of its rows at every drag or key.
import time { Date, YearMonth }
import ./book { Book }
import ./network { Move, Network }
import ./payout { Payout }
import ./plan { Plan }

pub fn network_after(book: Book, moves: [Move], from: Date) -> Network {
  claim succeeds == book.with_moves(moves, from) succeeds
  claim if succeeds {
    identical(book.with_network(result), book.with_moves(moves, from))
  }

  book.network.with_moves(moves, from)
}

pub fn of_network(book: Book, shown: Network, month: YearMonth) -> Payout {
  claim if book.with_network(shown) returns moved { result == moved.settle(month) }

  if book.cleared.has(month) { return book.settle(month) }
  payout.settle(shown, book.plan_for(month), book.entries_in(month))
}

// `shown` is the saved network, or the one from a preview of transfers that's still open.
pub fn of_plan(book: Book, shown: Network, from: YearMonth, plan: Plan) -> Payout {
  claim if book.with_network(shown) returns moved {
    result == moved.with_plan(from, plan).settle(from)
  }

  if book.cleared.has(from) { return book.settle(from) }
  payout.settle(shown, plan, book.entries_in(from))
}
