// How a computer collector plays. It's given only the public facts, so it can't cheat, and a
// person who makes good use of their hints can beat it.
import ../share/terms { Price, blue_payout, variety_bonus }
import ./bids { Bid }
import ./market { Market, Move, Seat, Specimen }
import ./odds
import ./scoring

// `gain` is a rough guess at what a move is worth, in tenths of a coin.
data Idea { move: Move, gain: Int }

pub fn choose_move(market: Market, seat: Seat) -> Move {
  var best = Idea { move: :pass, gain: 0 }
  for number, specimen in market.specimens {
    value = odds.for_specimen(market, number).blue_by_end.times(10 * payout(market, seat, number))
    found = if specimen.owner == seat {
      as_owner(specimen, number, value)
    } else {
      as_buyer(specimen, number, value, market.coins[seat])
    }

    if found is some(idea) and idea.gain > best.gain { best = idea }
  }

  best.move
}

// It accepts just when the bid is more than the mushroom is worth to it.
pub fn accepts(market: Market, bid: Bid) -> Bool {
  chance = odds.for_specimen(market, bid.number).blue_by_end
  bid.amount * chance.out_of > payout(market, bid.seller, bid.number) * chance.ways
}

// What a mushroom brings this collector if it ends blue.
fn payout(market: Market, seat: Seat, number: Size) -> Int {
  blue_payout + (if scoring.could_add_to_bonus(market, seat, number) { variety_bonus } else { 0 })
}

fn as_owner(specimen: Specimen, number: Int, value: Int) -> Idea? {
  if value == 0 { return none }
  if specimen.slice is none { return Idea { move: :slice(number), gain: 15 } }

  // No price could bring in more than it's worth.
  if value >= 10 * blue_payout {
    return Idea { move: :withdraw(number), gain: value - 10 * (try specimen.price) }
  }

  // It moves late in a round, and a mushroom that stays pale is worth about a coin less in the
  // next.
  price = try Price.of((value - 5) / 10)
  gain = match specimen.price {
    none => 3
    some(asked) if asked > price => 2
    some(asked) => 10 * (price - asked)
  }

  Idea { move: :ask(number, price), gain }
}

// It leaves whole mushrooms alone, since their odds suppose an earlier slice than it could make.
fn as_buyer(specimen: Specimen, number: Int, value: Int, coins: Int) -> Idea? {
  price = try specimen.price
  if specimen.slice is none or price > coins { return none }

  // It likes to trade, so it pays a fair price, or a shade more.
  Idea { move: :buy(number, specimen.owner, price), gain: value - 10 * price + 4 }
}
