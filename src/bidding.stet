// Making bids, and answering them.
import calls
import server/backend { Tx }
import ../share/terms { Price }
import ./access
import ./bid_rules
import ./bids { Bid, Lot, Status }
import ./game { Game }
import ./game_rules
import ./market { Market, Seat }
import ./rounds
import ./state { State }
import ./refusals { Refusal }

export mutation place(edit db: State, edit tx: Tx, id: Text, lot: Lot, amount: Price) {
  // What's saved is the bid that was sent, in the round that it was meant for.
  claim if succeeds {
    old db.games.row(id)?.market is some(before)
      and db.games.row(id)?.market is some(after)
      and after.bids.get(before.bids.size) is some(saved)
      and saved == Bid {
        round: lot.round,
        bidder: saved.bidder,
        number: lot.number,
        seller: lot.seller,
        amount,
      }
      and bids.is_free(before, after)
  }

  // The game never refuses a bid that its rules allow, if it comes in time.
  claim if old db.games.row(id) is some(game)
      and game.market is some(market)
      and game_rules.are_distinct(game.players)
      and not game_rules.is_late(game, tx.now) {
    every seat, player in game.players {
      if player == :person(tx.user_id) and bids.is_allowed(market, seat, lot, amount) {
        never fails calls.CallError
      }
    }
  }

  change_bids(edit db, edit tx, id, (market, seat) => bids.place(edit market, seat, lot, amount))
}

export mutation withdraw(edit db: State, edit tx: Tx, id: Text, bid_id: Int) {
  claim if succeeds {
    ends_for_free(old db.games.row(id), db.games.row(id), bid_id, :withdrawn)
  }

  change_bids(edit db, edit tx, id, (market, seat) => bids.withdraw(edit market, seat, bid_id))
}

export mutation decline(edit db: State, edit tx: Tx, id: Text, bid_id: Int) {
  claim if succeeds {
    ends_for_free(old db.games.row(id), db.games.row(id), bid_id, :declined)
  }

  change_bids(edit db, edit tx, id, (market, seat) => bids.decline(edit market, seat, bid_id))
}

// The bid that was named has this status now, and no coin, mushroom or turn has changed.
spec fn ends_for_free(was: Game?, now: Game?, bid_id: Int, status: Status) -> Bool {
  was?.market is some(before)
    and now?.market is some(after)
    and after.bids.get(bid_id)?.status == status
    and bids.is_free(before, after)
}

export mutation accept(edit db: State, edit tx: Tx, id: Text, bid_id: Int) {
  // The sale is by the bid that was named, in its own round and for its amount, and by the owner.
  claim if succeeds {
    old db.games.row(id) is some(game)
      and game.market is some(before)
      and db.games.row(id)?.market is some(after)
      and before.bids.get(bid_id) is some(bid)
      and bid.status is :open
      and bid.round == before.round
      and game.players.get(before.specimens[bid.number].owner) == :person(tx.user_id)
      and after.specimens[bid.number].owner == bid.bidder
      and before.coins[bid.bidder] - after.coins[bid.bidder] == bid.amount
      and after.turns.get(before.turns.size)?.move == :accepted_bid(bid_id)
  }

  // The game never refuses an owner who accepts in time, even if they've had their turn. The saved
  // rules keep `could_be_accepted` true of every open bid.
  claim if old db.games.row(id) is some(game)
      and game.market is some(market)
      and game_rules.are_distinct(game.players)
      and not game_rules.is_late(game, tx.now)
      and market.bids.get(bid_id) is some(bid)
      and bid.status is :open
      and bid_rules.could_be_accepted(market, bid)
      and game.players.get(bid.seller) == :person(tx.user_id) {
    never fails calls.CallError
  }

  (game, seat) = access.own_game(db, tx.user_id, id)
  rounds.accept_bid(edit db, id, game, seat, bid_id, tx.now) catch refusal {
    fail calls.invalid(refusal.message)
  }
}

fn change_bids(edit db: State, edit tx: Tx, id: Str, change: fn(edit Market, Seat) fails Refusal) {
  (game, seat) = access.own_game(db, tx.user_id, id)
  rounds.change_bids(edit db, id, game, tx.now, market => change(edit market, seat)) catch refusal {
    fail calls.invalid(refusal.message)
  }
}
