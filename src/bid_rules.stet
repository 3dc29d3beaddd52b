// What any change has to keep true of a game's bids. Like game_rules.stet, which covers the sale,
// these don't call the code that plays the game.
import ./bids { Bid, Status }
import ./game { Game }
import ./game_rules { acts_for, added_turn, is_late }
import ./market { Market }

// A change adds at most one bid, which is the caller's own, and takes no turn.
pub fn bid_is_own(was: Game?, now: Game?, user_id: Str, time: Moment) -> Bool {
  game = was else return true
  before = game.market else return true
  after = now?.market else return false
  if after.bids.size == before.bids.size { return true }

  bid = after.bids.get(before.bids.size) else return false
  after.bids.size - before.bids.size == 1
    and game.players[bid.bidder] == :person(user_id)
    and not is_late(game, time)
    and may_bid(before, bid)
    and after.turns == before.turns
}

// The bids that the rules of the game allow.
pub fn may_bid(market: Market, bid: Bid) -> Bool {
  bid.status is :open
    and could_be_accepted(market, bid)
    and market.specimens[bid.number].price.map(asked => bid.amount < asked) != false
    and market.bids.count(it => it.round == bid.round and it.bidder == bid.bidder) < 3
}

// It's this round's bid for someone else's mushroom, and its bidder has the coins and the turn.
pub fn could_be_accepted(market: Market, bid: Bid) -> Bool {
  bid.round == market.round
    and market.round <= market.last_round
    and market.specimens.get(bid.number)?.owner == bid.seller
    and bid.seller != bid.bidder
    and (market.coins.get(bid.bidder) else 0) >= bid.amount
    and market.turns.all(turn => turn.round != bid.round or turn.seat != bid.bidder)
}

// Only a bid's status ever changes, and just once.
pub fn bids_end_when_due(was: Game?, now: Game?, user_id: Str, time: Moment) -> Bool {
  game = was else return true
  before = game.market else return true
  after = now?.market else return false
  every bid_id, bid in before.bids {
    after.bids.get(bid_id) is some(later)
      and later == Bid { ..bid, status: later.status }
      and match forced_status(before, after, bid_id, bid) {
        some(status) => later.status == status
        none => later.status is :open
          or (may_end(game, bid, later.status, user_id) and not is_late(game, time))
      }
  }
}

// The status that a change has to leave a bid with, or none if that's up to its bidder and the
// owner.
fn forced_status(before: Market, after: Market, bid_id: Int, bid: Bid) -> Status? {
  if bid.status is not :open { return bid.status }

  turn = added_turn(before, after)
  if turn?.move == :accepted_bid(bid_id) { return :accepted }

  if turn?.seat == bid.bidder
      or is_sold_or_sliced(before, after, bid.number)
      or after.round != before.round {
    return :dropped
  }

  if after.bids.get(before.bids.size)?.bidder == bid.bidder { :replaced } else { none }
}

pub fn is_sold_or_sliced(before: Market, after: Market, number: Int) -> Bool {
  (was, now) = (before.specimens.get(number), after.specimens.get(number))
  now?.owner != was?.owner or now?.slice != was?.slice
}

fn may_end(game: Game, bid: Bid, status: Status, user_id: Str) -> Bool {
  match status {
    :withdrawn => acts_for(game, bid.bidder, user_id)
    :declined => acts_for(game, bid.seller, user_id)
    else => false
  }
}

// Nobody is shown a bid that they couldn't accept, or has two that are open. A game is dealt with
// none.
pub fn open_bids_stay_good(was: Game?, now: Game?) -> Bool {
  before = was?.market else return true
  after = now?.market else return false
  are_good(after) or not are_good(before)
}

fn are_good(market: Market) -> Bool {
  every bid_id, bid in market.bids {
    bid.status is not :open
      or (could_be_accepted(market, bid) and every earlier in 0..bid_id {
        market.bids[earlier].status is not :open or market.bids[earlier].bidder != bid.bidder
      })
  }
}
