// What the screen shows of a game in play. It's made from the public facts alone, so it's the same
// for every collector.
import ../share/naming { ShownText }
import ../share/terms { Price }
import ./bids { Bid }
import ./market { Market, Seat, Slice, Specimen, Turn }
import ./odds { Odds }
import ./scoring
import ./true_odds

// `worth` counts what their blue mushrooms will pay and their bonus, and `place` goes by that.
pub data Collector {
  key seat: Seat,
  name: ShownText,
  coins: Int,
  blue_count: Int,
  bonus: Int,
  worth: Int,
  place: Int,
  has_moved: Bool,
}

pub data Exhibit {
  key number: Int,
  owner: Seat,
  slice: Slice?,
  blue_in: Size?,
  price: Price?,
  odds: Odds,
  could_add_to_bonus: List<Bool>,  // by seat
}

pub data Board {
  round: Size,
  last_round: Int,
  is_over: Bool,
  has_bonus: Bool,
  collectors: List<Collector>,  // by seat
  exhibits: List<Exhibit>,      // by number
  turns: List<Turn>,
  bids: List<Bid>,  // by id
}

// Each collector is shown with the coins that they have, the total and place that they're due, and
// whether they've had their turn.
pub spec fn Board.has_standings_of(self, market: Market) -> Bool {
  every seat, shown in @collectors {
    shown.seat == seat
      and shown.coins == (market.coins.get(seat) else 0)
      and shown.worth == scoring.due_total(market, seat)
      and shown.bonus == scoring.due_bonus(market, seat)
      and shown.worth == shown.coins + 10 * shown.blue_count + shown.bonus
      and shown.place == scoring.due_place(market, seat)
      and shown.has_moved
        == any turn in market.turns { turn.round == market.round and turn.seat == seat }
  }
}

pub spec fn Board.has_exhibits_of(self, market: Market) -> Bool {
  @exhibits.size == market.specimens.size and every number, shown in @exhibits {
    shown.number == number
      and market.specimens[number] == Specimen {
        owner: shown.owner,
        slice: shown.slice,
        blue_in: shown.blue_in,
        price: shown.price,
      }
      and true_odds.are_right(shown.odds, market, number)
      and shown.could_add_to_bonus.size == market.coins.size
      and every seat, could_add in shown.could_add_to_bonus {
        could_add == scoring.is_new_variety(market, seat, number)
      }
  }
}

pub fn Board.new(market: Market, names: [ShownText]) -> Board {
  claim result.has_standings_of(market)

  // Nobody is placed behind someone who has less, or apart from someone who has the same. That
  // follows from the claim above only if `due_place` is right, so this stays as a check on it.
  claim every one in result.collectors {
    every another in result.collectors {
      (one.worth > another.worth) == (one.place < another.place)
    }
  }

  Board {
    round: market.round,
    last_round: market.last_round,
    is_over: market.is_over(),
    has_bonus: market.has_bonus,
    collectors: List.filled_by(names.size, seat => Collector(market, seat, names[seat])),
    exhibits: List.filled_by(market.specimens.size, number => Exhibit(market, number)),
    turns: market.turns,
    bids: market.bids,
  }
}

fn Collector.new(market: Market, seat: Seat, name: Str) -> Collector {
  Collector {
    seat,
    name,
    coins: market.coins[seat],
    blue_count: scoring.blue_count(market, seat),
    bonus: scoring.bonus(market, seat),
    worth: scoring.worth(market, seat),
    place: scoring.place(market, seat),
    has_moved: market.has_moved(seat),
  }
}

fn Exhibit.new(market: Market, number: Size) -> Exhibit {
  Specimen { owner, slice, blue_in, price } = market.specimens[number]
  could_add_to_bonus =
    List.filled_by(market.coins.size, seat => scoring.could_add_to_bonus(market, seat, number))
  Exhibit {
    number,
    owner,
    slice,
    blue_in,
    price,
    odds: odds.for_specimen(market, number),
    could_add_to_bonus,
  }
}
