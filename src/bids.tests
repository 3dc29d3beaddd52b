// Ann, Bo and Cy have the seats 0, 1 and 2, and so the mushrooms 0 to 3, 4 to 7 and 8 to 11.
import ./fate { end_round, fates_of }
import ./market { Move, Slice, play_move }
import ./refusals { Refusal }

// Bids for a mushroom as it is now.
pub fn make_bid(edit market: Market, bidder: Seat, number: Int, amount: Price) {
  specimen = market.specimens[number]
  is_sliced = specimen.slice is not none
  place(
    edit market,
    bidder,
    Lot { round: market.round, number, seller: specimen.owner, is_sliced },
    amount,
  )
}

fn statuses(market: Market) -> List<Status> { market.bids.map(it => it.status) }

test "a bid can be for a whole, a pale or a blue mushroom, and replaces the one before" {
  var market = Market(3, 8)
  market.round = 3
  for number in [1, 2] {
    market.specimens[number].slice = Slice { round: 1, slicer: 0 }
  }

  market.specimens[2].blue_in = 2
  make_bid(edit market, 2, 0, 1)
  for number in [0, 1, 2] { make_bid(edit market, 1, number, 10) }
  expect statuses(market) == [:open, :replaced, :replaced, :open]
  expect market.coins == [10, 10, 10] and market.turns.is_empty()
}

test "each mistaken bid is refused with its own reason, and leaves the open one alone" {
  var market = Market(3, 8)
  market.coins = [16, 4, 10]
  play_move(edit market, 0, :ask(0, 3))
  make_bid(edit market, 1, 0, 2)
  before = copy market
  lot = Lot { round: 1, number: 1, seller: 0, is_sliced: false }
  expect make_bid(edit market, 0, 4, 1) fails Refusal.already_moved
  expect make_bid(edit market, 1, 4, 1) fails Refusal.already_yours
  expect make_bid(edit market, 1, 0, each(3, 4)) fails Refusal.not_below_price
  expect make_bid(edit market, 1, 1, 5) fails Refusal.too_few_coins
  expect place(
    edit market,
    1,
    Lot { ..lot, number: each(-1, 12) },
    1,
  ) fails Refusal.no_such_mushroom
  expect place(edit market, 1, Lot { ..lot, round: 2 }, 1) fails Refusal.round_over
  expect place(edit market, 1, Lot { ..lot, seller: 2 }, 1) fails Refusal.lot_changed
  expect place(edit market, 1, Lot { ..lot, is_sliced: true }, 1) fails Refusal.lot_changed
  expect market == before
  place(edit market, 1, lot, 4)
  market.round = 9
  expect make_bid(edit market, 1, 1, 1) fails Refusal.game_over
}

test "only its bidder withdraws a bid, and only the owner declines it, while it's open" {
  var market = Market(3, 8)
  for _ in 0..2 { make_bid(edit market, 1, 0, 3) }
  make_bid(edit market, 2, 0, 3)
  expect withdraw(edit market, each(0, 2), 1) fails Refusal.not_your_bid
  expect decline(edit market, each(1, 2), 1) fails Refusal.not_yours
  for gone in [-1, 0, 3] {
    expect withdraw(edit market, 1, gone) fails Refusal.bid_gone
    expect decline(edit market, 0, gone) fails Refusal.bid_gone
  }

  withdraw(edit market, 1, 1)
  decline(edit market, 0, 2)
  expect statuses(market) == [:replaced, :withdrawn, :declined]
}

test "a bid is dropped by its bidder's turn, a sale, a slice or the round's end, and by nothing else" {
  var market = Market(3, 8)
  for number in [0, 1] { market.specimens[number].price = 7 }
  make_bid(edit market, 1, 0, 5)
  cases: List<(Seat, Move, Status)> = [
    (1, :pass, :dropped),
    (1, :buy(1, 0, 7), :dropped),
    (2, :buy(0, 0, 7), :dropped),
    (0, :slice(0), :dropped),
    (0, :ask(0, 2), :open),
    (0, :withdraw(0), :open),
    (0, :slice(1), :open),
    (2, :buy(1, 0, 7), :open),
    (0, :pass, :open),
  ]

  (seat, move, status) = cases[each(0..9)]
  play_move(edit market, seat, move)
  expect statuses(market) == [status]
  end_round(edit market, fates_of([1, 1, 0, 0, 1, 1, 0, 0, 1, 1, 0, 0]))
  expect statuses(market) == [:dropped]
}
