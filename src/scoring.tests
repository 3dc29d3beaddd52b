// Ann, Bo and Cy have the seats 0, 1 and 2, and so the mushrooms 0 to 3, 4 to 7 and 8 to 11.
import ./game { Settings }
import ./market { Slice, Specimen, play_move, with_an_offer }

test "a blue mushroom is worth ten coins to whoever holds it" {
  var market = with_an_offer()
  play_move(edit market, 1, :buy(0, 0, 4))
  market.specimens[0].blue_in = 3
  expect [worth(market, 0), worth(market, 1), worth(market, 2)] == [14, 16, 10]
}

test "places go by coins and blue mushrooms together, and a tie shares one" {
  var market = Market(4, 8)
  market.coins = [15, 5, 2, 18]
  market.specimens[4].blue_in = 3
  expect List.filled_by(4, seat => place(market, seat)) == [2, 2, 4, 1]
}

// Ann holds two blue Plumbells and a blue Mossgill, Bo two blue Foxcaps and a pale Mossgill, and Cy
// a blue Mossgill.
fn after_trading(has_bonus: Bool) -> Market {
  var market = Market(3, 8, has_bonus)
  market.coins = [4, 17, 9]
  for (number, owner) in [(4, 0), (5, 0), (8, 0), (0, 1), (1, 1), (10, 2)] {
    market.specimens[number] = Specimen { owner: Size(owner), blue_in: 3 }
  }

  market.specimens[9] = Specimen { owner: 1, slice: Slice { round: 1, slicer: 2 } }
  market
}

// Each collector's bonus, total and place.
fn standings(market: Market) -> List<(Int, Int, Int)> {
  List.filled_by(3, seat => (bonus(market, seat), worth(market, seat), place(market, seat)))
}

test "the bonus is five for each blue species but one's own, and can change who wins" {
  expect standings(after_trading(true)) == [(10, 44, 1), (5, 42, 2), (0, 19, 3)]
  expect standings(after_trading(false)) == [(0, 34, 2), (0, 37, 1), (0, 19, 3)]
}

// `stet accept` records the defaults with which older rows are read.
test "a game that was saved before there was a bonus keeps its totals and places" {
  Market { last_round, coins, specimens, .. } = after_trading(true)
  saved = Market { last_round, round: 9, coins, specimens }
  expect standings(saved) == [(0, 34, 2), (0, 37, 1), (0, 19, 3)]
  expect not Settings { title: "Foray", last_round, pace: :daily }.has_bonus
}

fn could_add(market: Market, seat: Seat) -> List<Size> {
  List
    .filled_by(12, number => Size(number))
    .filter(number => could_add_to_bonus(market, seat, number))
}

test "a mushroom could add to a bonus unless it's of one's own species, or of one that's counted" {
  market = after_trading(true)
  expect could_add(market, 0) == [8]  // her only blue Mossgill
  expect could_add(market, 1) == [8, 9, 10, 11]
  expect could_add(market, 2) == [0, 1, 2, 3, 4, 5, 6, 7]
  expect could_add(after_trading(false), each(0, 1, 2)).is_empty()
}

type Trader = Int where 0 <= it <= 2
type Number = Int where 0 <= it <= 11

test "a mushroom that could add to a bonus adds just five by ending blue, and any other adds nothing" (
  holdings: [(Trader, Bool); 12],
  seat: Trader,
  number: Number,
  has_bonus: Bool,
) {
  var market = Market(3, 8, has_bonus)
  for at, (owner, is_blue) in holdings {
    market.specimens[at] = Specimen { owner, blue_in: if is_blue { some(3) } else { none } }
  }

  promised = if could_add_to_bonus(market, seat, number) { 5 } else { 0 }
  market.specimens[number] = Specimen { owner: seat }
  without = bonus(market, seat)
  market.specimens[number].blue_in = 3
  expect bonus(market, seat) - without == promised
}
