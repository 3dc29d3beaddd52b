// When the dealer finishes a game early, for any deal and any way of slicing it.
import ../share/terms { LastRound }
import ./fate { possible_baskets }
import ./game { Settings }
import ./market { Market, play_move }
import ./odds

type Basket = Int where 0 <= it <= 95
type Place = Int where 0 <= it <= 4  // 4 is a pass.

fn waits_of(basket: Basket) -> List<Int> { possible_baskets[basket].map(wait => Int(wait else 0)) }

// Two collectors play a game to its end. In each round, each slices the mushroom that the plan
// names if it's whole, and they start the plan again when it runs out. Returns the market as each
// round begins, and then the result.
fn history(settings: Settings, waits: [Int], plan: [(Place, Place)]) -> List<Market> {
  var db = State {}, markets = List<Market>()
  seal(edit db, "game", fate.fates_of(waits))
  var game = Game {
    host_id: "ann",
    settings,
    code: "AAAAAA",
    players: [:person("ann"), :person("bo")],
    market: Market(2, settings.last_round),
  }

  loop {
    edit market = game.market else panic("it has been dealt")
    markets.push(market)
    if market.is_over() { return markets }

    (anns, bos) = plan[(market.round - 1) % plan.size]
    for seat, place in [anns, bos] {
      if place < 4 and market.specimens[4 * seat + place].slice is none {
        play_move(edit market, seat, :slice(4 * seat + place))
      }
    }

    end_round(db, "game", edit game, Moment.epoch())
  }
}

fn settings_for(last_round: LastRound, finishes_early: Bool) -> Settings {
  Settings { title: "Foray", last_round, pace: :daily, finishes_early }
}

// This goes by the board's odds, so that it's independent of the code, which counts the blue ones.
fn can_more_turn(market: Market) -> Bool {
  any number, specimen in market.specimens {
    specimen.blue_in is none and odds.for_specimen(market, number).blue_by_end.ways > 0
  }
}

test "the last round is the first in which the odds give nothing a chance, and costs no blue one" (
  last_round: LastRound,
  baskets: (Basket, Basket),
  plan: [(Place, Place); 12],
) {
  set_time_limit(2m)
  waits = waits_of(baskets.0) + waits_of(baskets.1)
  full = history(settings_for(last_round, false), waits, plan)
  expect full.size == last_round + 1 and full.all(market => market.last_round == last_round)

  due = full.first_where(market => not can_more_turn(market))?.round else panic("it has ended")
  due_last = min(Int(due), Int(last_round))
  early = history(settings_for(last_round, true), waits, plan)
  expect early.size == due_last + 1
  for market in early {
    expect market.last_round == if market.round < due_last { Int(last_round) } else { due_last }
  }

  expect early[due_last].specimens.map(it => it.blue_in)
    == full[last_round].specimens.map(it => it.blue_in)
}

fn rounds_played(last_round: LastRound, waits: [Int], plan: [(Place, Place)]) -> Int {
  history(settings_for(last_round, true), waits, plan).size - 1
}

test "the quickest game has four rounds" {
  expect rounds_played(each(4, 5, 16), [1, 1, 0, 0, 1, 1, 0, 0], [(0, 0), (1, 1)]) == 4
}

test "a game goes on while a mushroom that's whole or pale might turn, even if it's fated not to" {
  // Bo's second needs four rounds, so from round 5 it can't turn in time. He leaves it whole, or
  // slices it then.
  plan: List<(Place, Place)> = [(0, 0), (1, 2), (2, 3), (3, 4), (4, each(4, 1))]
  expect rounds_played(8, [1, 1, 0, 0, 1, 4, 0, 0], plan + List.filled(3, (4, 4))) == 8
}
