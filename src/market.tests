// Ann, Bo and Cy have the seats 0, 1 and 2, and so the mushrooms 0 to 3, 4 to 7 and 8 to 11.
import ./refusals { Refusal }

pub fn play_move(edit market: Market, seat: Seat, move: Move) {
  market.take_turn(Turn { round: market.round, seat, move })
}

// It's round 3. Ann has sliced her first mushroom, and is asking 4 coins for it.
pub fn with_an_offer() -> Market {
  var market = Market(3, 8)
  play_move(edit market, 0, :slice(0))
  market.round = 2
  play_move(edit market, 0, :ask(0, 4))
  market.round = 3
  market
}

test "everyone starts with ten coins and four whole mushrooms" {
  market = Market(2, 8)
  expect market.coins == [10, 10]
  expect market.specimens.map(it => it.owner) == [0, 0, 0, 0, 1, 1, 1, 1]
  expect market.specimens.all(it => it.slice is none and it.price is none and it.blue_in is none)
}

test "of two buyers, the first pays and the second keeps their coins and their turn" {
  var market = with_an_offer()
  play_move(edit market, 1, :buy(0, 0, 4))
  expect play_move(edit market, 2, :buy(0, 0, 4)) fails Refusal.sold
  expect market.coins == [14, 6, 10]
  expect market.specimens[0] == Specimen { owner: 1, slice: Slice { round: 1, slicer: 0 } }
  expect market.has_moved(1) and not market.has_moved(2) and not market.has_moved(0)
}

test "each mistaken move is refused with its own reason" {
  var market = with_an_offer()
  expect play_move(edit market, 0, :slice(0)) fails Refusal.already_sliced
  expect play_move(edit market, 0, :slice(each(-1, 12))) fails Refusal.no_such_mushroom
  expect play_move(edit market, 0, :withdraw(1)) fails Refusal.not_for_sale
  expect play_move(edit market, 0, :buy(0, 0, 4)) fails Refusal.already_yours
  expect play_move(edit market, 1, :slice(1)) fails Refusal.not_yours
  expect play_move(edit market, 1, :ask(0, 1)) fails Refusal.not_yours
  expect play_move(edit market, 1, :withdraw(0)) fails Refusal.not_yours
  expect play_move(edit market, 1, :buy(1, 0, 4)) fails Refusal.not_for_sale
  expect play_move(edit market, 1, :buy(0, 0, each(3, 5))) fails Refusal.price_changed
  expect market == with_an_offer()
}

test "a buyer can spend their last coin, but no more" {
  var market = with_an_offer()
  market.coins = [10, 3, 4]
  expect play_move(edit market, 1, :buy(0, 0, 4)) fails Refusal.too_few_coins
  play_move(edit market, 2, :buy(0, 0, 4))
  expect market.coins == [14, 3, 0]
}

test "a mushroom that has been taken off sale can't be bought" {
  var market = with_an_offer()
  play_move(edit market, 0, :withdraw(0))
  expect play_move(edit market, 1, :buy(0, 0, 4)) fails Refusal.not_for_sale
}

test "a turn is taken once, in its own round, while the game lasts" {
  var market = with_an_offer()
  expect market.take_turn(Turn { round: each(2, 4), seat: 1, move: :pass }) fails Refusal.round_over
  play_move(edit market, 1, :pass)
  expect play_move(edit market, 1, :slice(4)) fails Refusal.already_moved
  market.round = 8
  play_move(edit market, 1, :slice(4))
  market.round = 9
  expect play_move(edit market, 1, :pass) fails Refusal.game_over
}
