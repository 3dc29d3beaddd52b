// What the screen shows of a game in play. It's made from the public facts alone, so it's the same
// for every collector.
import ../share/terms { Price }
import ./market { Market, Seat, Slice, Specimen, Turn }
import ./odds { Odds }

// `worth` counts what their blue mushrooms will pay, and `place` goes by that.
pub data Collector {
  key seat: Seat,
  name: Text,
  coins: Int,
  blue_count: Int,
  worth: Int,
  place: Int,
  has_moved: Bool,
}

pub data Exhibit {
  key number: Int,
  owner: Seat,
  slice: Slice?,
  blue_in: Size?,
  price: Price?,
  odds: Odds,
}

pub data Board {
  round: Size,
  last_round: Int,
  is_over: Bool,
  collectors: List<Collector>,  // by seat
  exhibits: List<Exhibit>,      // by number
  turns: List<Turn>,
}

pub fn Board.new(market: Market, names: [Text]) -> Board {
  Board {
    round: market.round,
    last_round: market.last_round,
    is_over: market.is_over(),
    collectors: List.filled_by(names.size, seat => Collector(market, seat, names[seat])),
    exhibits: List.filled_by(market.specimens.size, number => Exhibit(market, number)),
    turns: market.turns,
  }
}

fn Collector.new(market: Market, seat: Seat, name: Str) -> Collector {
  Collector {
    seat,
    name,
    coins: market.coins[seat],
    blue_count: market.blue_count(seat),
    worth: market.worth(seat),
    place: market.place(seat),
    has_moved: market.has_moved(seat),
  }
}

fn Exhibit.new(market: Market, number: Size) -> Exhibit {
  Specimen { owner, slice, blue_in, price } = market.specimens[number]
  Exhibit { number, owner, slice, blue_in, price, odds: odds.for_specimen(market, number) }
}
