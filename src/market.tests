// Ann, Bo and Cy have the seats 0, 1 and 2, and so the mushrooms 0 to 3, 4 to 7 and 8 to 11.
import ./game { Settings }

pub fn play_move(edit market: Market, seat: Seat, move: Move) {
  market.take_turn(Turn { round: market.round, seat, move })
}

// It's round 3. Ann has sliced her first mushroom, and is asking 4 coins for it.
fn with_an_offer() -> Market {
  var market = Market(3, 8)
  play_move(edit market, 0, :slice(0))
  market.round = 2
  play_move(edit market, 0, :ask(0, 4))
  market.round = 3
  market
}

test "everyone starts with ten coins and four whole mushrooms" {
  market = Market(2, 8)
  expect market.coins == [10, 10]
  expect market.specimens.map(it => it.owner) == [0, 0, 0, 0, 1, 1, 1, 1]
  expect market.specimens.all(it => it.slice is none and it.price is none and it.blue_in is none)
}

test "of two buyers, the first pays and the second keeps their coins and their turn" {
  var market = with_an_offer()
  play_move(edit market, 1, :buy(0, 0, 4))
  expect play_move(edit market, 2, :buy(0, 0, 4)) fails Refusal.sold
  expect market.coins == [14, 6, 10]
  expect market.specimens[0] == Specimen { owner: 1, slice: Slice { round: 1, slicer: 0 } }
  expect market.has_moved(1) and not market.has_moved(2) and not market.has_moved(0)
}

test "each mistaken move is refused with its own reason" {
  var market = with_an_offer()
  expect play_move(edit market, 0, :slice(0)) fails Refusal.already_sliced
  expect play_move(edit market, 0, :slice(each(-1, 12))) fails Refusal.no_such_mushroom
  expect play_move(edit market, 0, :withdraw(1)) fails Refusal.not_for_sale
  expect play_move(edit market, 0, :buy(0, 0, 4)) fails Refusal.already_yours
  expect play_move(edit market, 1, :slice(1)) fails Refusal.not_yours
  expect play_move(edit market, 1, :ask(0, 1)) fails Refusal.not_yours
  expect play_move(edit market, 1, :withdraw(0)) fails Refusal.not_yours
  expect play_move(edit market, 1, :buy(1, 0, 4)) fails Refusal.not_for_sale
  expect play_move(edit market, 1, :buy(0, 0, each(3, 5))) fails Refusal.price_changed
  expect market == with_an_offer()
}

test "a buyer can spend their last coin, but no more" {
  var market = with_an_offer()
  market.coins = [10, 3, 4]
  expect play_move(edit market, 1, :buy(0, 0, 4)) fails Refusal.too_few_coins
  play_move(edit market, 2, :buy(0, 0, 4))
  expect market.coins == [14, 3, 0]
}

test "a mushroom that has been taken off sale can't be bought" {
  var market = with_an_offer()
  play_move(edit market, 0, :withdraw(0))
  expect play_move(edit market, 1, :buy(0, 0, 4)) fails Refusal.not_for_sale
}

test "a turn is taken once, in its own round, while the game lasts" {
  var market = with_an_offer()
  expect market.take_turn(Turn { round: each(2, 4), seat: 1, move: :pass }) fails Refusal.round_over
  play_move(edit market, 1, :pass)
  expect play_move(edit market, 1, :slice(4)) fails Refusal.already_moved
  market.round = 8
  play_move(edit market, 1, :slice(4))
  market.round = 9
  expect play_move(edit market, 1, :pass) fails Refusal.game_over
}

test "a blue mushroom is worth ten coins to whoever holds it" {
  var market = with_an_offer()
  play_move(edit market, 1, :buy(0, 0, 4))
  market.specimens[0].blue_in = 3
  expect [market.worth(0), market.worth(1), market.worth(2)] == [14, 16, 10]
}

test "places go by coins and blue mushrooms together, and a tie shares one" {
  var market = Market(4, 8)
  market.coins = [15, 5, 2, 18]
  market.specimens[4].blue_in = 3
  expect List.filled_by(4, seat => market.place(seat)) == [2, 2, 4, 1]
}

// Ann holds two blue Plumbells and a blue Mossgill, Bo two blue Foxcaps and a pale Mossgill, and Cy
// a blue Mossgill.
fn after_trading(has_bonus: Bool) -> Market {
  var market = Market(3, 8, has_bonus)
  market.coins = [4, 17, 9]
  for (number, owner) in [(4, 0), (5, 0), (8, 0), (0, 1), (1, 1), (10, 2)] {
    market.specimens[number] = Specimen { owner: Size(owner), blue_in: 3 }
  }

  market.specimens[9] = Specimen { owner: 1, slice: Slice { round: 1, slicer: 2 } }
  market
}

// Each collector's bonus, total and place.
fn standings(market: Market) -> List<(Int, Int, Int)> {
  List.filled_by(3, seat => (market.bonus(seat), market.worth(seat), market.place(seat)))
}

test "the bonus is five for each blue species but one's own, and can change who wins" {
  expect standings(after_trading(true)) == [(10, 44, 1), (5, 42, 2), (0, 19, 3)]
  expect standings(after_trading(false)) == [(0, 34, 2), (0, 37, 1), (0, 19, 3)]
}

// `stet accept` records the defaults with which older rows are read.
test "a game that was saved before there was a bonus keeps its totals and places" {
  Market { last_round, coins, specimens, .. } = after_trading(true)
  saved = Market { last_round, round: 9, coins, specimens }
  expect standings(saved) == [(0, 34, 2), (0, 37, 1), (0, 19, 3)]
  expect not Settings { title: "Foray", last_round, pace: :daily }.has_bonus
}

fn could_add(market: Market, seat: Seat) -> List<Size> {
  List
    .filled_by(12, number => Size(number))
    .filter(number => market.could_add_to_bonus(seat, number))
}

test "a mushroom could add to a bonus unless it's of one's own species, or of one that's counted" {
  market = after_trading(true)
  expect could_add(market, 0) == [8]  // her only blue Mossgill
  expect could_add(market, 1) == [8, 9, 10, 11]
  expect could_add(market, 2) == [0, 1, 2, 3, 4, 5, 6, 7]
  expect could_add(after_trading(false), each(0, 1, 2)).is_empty()
}

type Trader = Int where 0 <= it <= 2
type Number = Int where 0 <= it <= 11

test "a mushroom that could add to a bonus adds just five by ending blue, and any other adds nothing" (
  holdings: [(Trader, Bool); 12],
  seat: Trader,
  number: Number,
  has_bonus: Bool,
) {
  var market = Market(3, 8, has_bonus)
  for at, (owner, is_blue) in holdings {
    market.specimens[at] = Specimen { owner, blue_in: if is_blue { some(3) } else { none } }
  }

  promised = if market.could_add_to_bonus(seat, number) { 5 } else { 0 }
  market.specimens[number] = Specimen { owner: seat }
  without = market.bonus(seat)
  market.specimens[number].blue_in = 3
  expect market.bonus(seat) - without == promised
}
