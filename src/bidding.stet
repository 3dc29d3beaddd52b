// Making bids, and answering them.
import calls
import server/backend { Tx }
import ../share/terms { Price }
import ./access
import ./bids { Lot }
import ./market { Market, Refusal, Seat }
import ./rounds
import ./state { State }

export mutation place(edit db: State, edit tx: Tx, id: Text, lot: Lot, amount: Price) {
  change_bids(edit db, edit tx, id, (market, seat) => bids.place(edit market, seat, lot, amount))
}

export mutation withdraw(edit db: State, edit tx: Tx, id: Text, bid_id: Int) {
  change_bids(edit db, edit tx, id, (market, seat) => bids.withdraw(edit market, seat, bid_id))
}

export mutation decline(edit db: State, edit tx: Tx, id: Text, bid_id: Int) {
  change_bids(edit db, edit tx, id, (market, seat) => bids.decline(edit market, seat, bid_id))
}

export mutation accept(edit db: State, edit tx: Tx, id: Text, bid_id: Int) {
  (game, seat) = access.own_game(db, tx.user_id, id)
  rounds.accept_bid(edit db, id, game, seat, bid_id, tx.now) catch refusal {
    fail calls.invalid(refusal.message)
  }
}

fn change_bids(edit db: State, edit tx: Tx, id: Str, change: fn(edit Market, Seat) fails Refusal) {
  (game, seat) = access.own_game(db, tx.user_id, id)
  rounds.change_bids(edit db, id, game, tx.now, market => change(edit market, seat)) catch refusal {
    fail calls.invalid(refusal.message)
  }
}
