// Bids for other collectors' mushrooms. A bid's id is its place in `Market.bids`, and only its
// status ever changes, so an id always means the same offer.
import ../share/terms { Price, bids_a_round }
import ./bid_rules
import ./market { Market, Seat, Turn }
import ./refusals { Refusal }

pub type Status = open | accepted | declined | withdrawn | replaced | dropped

pub data Bid {
  round: Size,
  bidder: Seat,
  number: Int,
  seller: Seat,
  amount: Price,
  status: Status = :open,
}

// A mushroom as a bidder or a buyer saw it. A sale or a slice drops a bid, so it also stops one
// that's on its way.
pub data Lot { round: Size, number: Int, seller: Seat, is_sliced: Bool }

pub spec fn is_allowed(market: Market, bidder: Seat, lot: Lot, amount: Price) -> Bool {
  bid_rules.may_bid(market, Bid {
    round: lot.round,
    bidder,
    number: lot.number,
    seller: lot.seller,
    amount,
  }) and (market.specimens.get(lot.number)?.slice is not none) == lot.is_sliced
}

// Nothing but the bids has changed, so no coin, mushroom or turn has.
pub spec fn is_free(before: Market, after: Market) -> Bool {
  after == Market { ..before, bids: after.bids }
}

pub fn place(edit market: Market, bidder: Seat, lot: Lot, amount: Price) {
  claim succeeds == is_allowed(old market, bidder, lot, amount)
  claim is_free(old market, market)
  claim if fails { identical(market, old market) }

  market.check_may_move(bidder, lot.round)
  specimen = market.specimens.get(lot.number) else fail Refusal.no_such_mushroom
  if specimen.owner == bidder { fail Refusal.already_yours }
  if specimen.owner != lot.seller or (specimen.slice is not none) != lot.is_sliced {
    fail Refusal.lot_changed
  }

  if specimen.price is some(price) and amount >= price { fail Refusal.not_below_price }
  if market.coins[bidder] < amount { fail Refusal.too_few_coins }
  if market.bids.count(bid => bid.round == lot.round and bid.bidder == bidder) >= bids_a_round {
    fail Refusal.out_of_bids
  }

  market.bids = end_open(market.bids, :replaced, bid => bid.bidder == bidder)
  market.bids.push(Bid { round: lot.round, bidder, number: lot.number, seller: lot.seller, amount })
}

pub fn withdraw(edit market: Market, seat: Seat, bid_id: Int) {
  claim succeeds
    == ((old market.bids).get(bid_id) is some(bid)
      and bid.status is :open
      and bid.bidder == seat
      and not market.is_over())
  claim is_free(old market, market)

  if open_bid(market, bid_id).bidder != seat { fail Refusal.not_your_bid }
  market.bids[bid_id].status = :withdrawn
}

pub fn decline(edit market: Market, seat: Seat, bid_id: Int) {
  claim succeeds
    == ((old market.bids).get(bid_id) is some(bid)
      and bid.status is :open
      and bid.seller == seat
      and not market.is_over())
  claim is_free(old market, market)

  if open_bid(market, bid_id).seller != seat { fail Refusal.not_yours }
  market.bids[bid_id].status = :declined
}

pub fn accept(edit market: Market, seat: Seat, bid_id: Int) {
  claim succeeds
    == ((old market.bids).get(bid_id) is some(bid)
      and bid.status is :open
      and bid.seller == seat
      and bid_rules.could_be_accepted(old market, bid))
  claim if fails { identical(market, old market) }

  bid = open_bid(market, bid_id)
  if bid.seller != seat { fail Refusal.not_yours }

  // An open bid always passes these, since it would have been dropped otherwise.
  market.check_may_move(bid.bidder, bid.round)
  if market.specimens.get(bid.number)?.owner != seat or bid.bidder == seat { fail Refusal.bid_gone }

  market.hand_over(bid.number, bid.bidder, bid.amount)
  market.bids[bid_id].status = :accepted
  market.record(Turn { round: bid.round, seat: bid.bidder, move: :accepted_bid(bid_id) })
}

fn open_bid(market: Market, bid_id: Int) -> Bid {
  if market.is_over() { fail Refusal.game_over }
  bid = market.bids.get(bid_id) else fail Refusal.bid_gone
  if bid.status is not :open { fail Refusal.bid_gone }
  bid
}

// Gives this status to the open bids that `is_ended` picks.
pub fn end_open(all: [Bid], status: Status, is_ended: fn(Bid) -> Bool) -> List<Bid> {
  all.map(bid => if bid.status is :open and is_ended(bid) { Bid { ..bid, status } } else { bid })
}
