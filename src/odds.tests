import ../share/terms { LastRound }
import ./fate { end_round, fates_of }
import ./market { play_move }

// One collector slices their first `slice_count` mushrooms, one in each round, until `round`
// begins.
fn played_to(round: Int, waits: [Int], slice_count: Int, last_round: LastRound = 12) -> Market {
  var market = Market(1, last_round)
  for number in 0..round - 1 {
    if number < slice_count { play_move(edit market, 0, :slice(number)) }
    end_round(edit market, fates_of(waits))
  }

  market
}

fn percents(market: Market) -> List<Text> {
  List.filled_by(
    market.specimens.size,
    number => for_specimen(market, number).blue_by_end.percent(),
  )
}

test "each uneventful round lowers a pale mushroom's odds, and raises its basket's others" {
  // The pale one has 4/8, 3/7, 2/6, 1/5 and then 0. The other three share what's left of 2.
  by_round = [2, 3, 4, 5, 6].map(round => percents(played_to(round, [0, 1, 1, 0], 1)))
  expect by_round.map(it => it[0]) == ["50%", "43%", "33%", "20%", "0%"]
  expect by_round.map(it => it[3]) == ["50%", "52%", "56%", "60%", "67%"]
}

test "one blue mushroom leaves a third for each of the others, and two leave nothing" {
  expect percents(played_to(3, [1, 1, 0, 0], 2)) == ["100%", "33%", "33%", "33%"]
  expect percents(played_to(4, [1, 1, 0, 0], 2)) == ["100%", "100%", "0%", "0%"]
}

test "two that stay pale make the others certain" {
  expect percents(played_to(7, [0, 0, 1, 1], 2)) == ["0%", "0%", "100%", "100%"]
}

test "only a change by the end of the last round counts" {
  var market = played_to(3, [1, 1, 0, 0], 0, last_round: 5)
  expect percents(market)[0] == "25%" and for_specimen(market, 0).blue_if_bought.percent() == "13%"
  play_move(edit market, 0, :slice(0))
  expect for_specimen(market, 0).blue_if_bought.percent() == "25%"
  expect percents(market) == ["25%", "13%", "13%", "13%"]  // The others now wait for round 4.
  expect for_specimen(market, 0).rounds.map(it => it.prospect is :after_the_game)
    == [false, false, true, true]
}

test "a basket's odds don't depend on another basket" {
  var market = Market(2, 12)
  play_move(edit market, 1, :slice(5))
  for _ in 0..2 { end_round(edit market, fates_of([1, 1, 0, 0, 0, 1, 2, 0])) }
  expect percents(market) == ["50%", "50%", "50%", "50%", "33%", "100%", "33%", "33%"]
}

type Place = Int where 0 <= it <= 5  // 4 and 5 are a pass.

// This knows nothing of how the odds are worked out. It plays the same turns with every deal, and
// counts how often a mushroom really paid in the games that looked alike.
test "the odds are the share of lookalike games in which a mushroom ends up blue" (
  plan: [Place; 7],
) {
  set_time_limit(2m)
  games = possible_baskets.map(basket => history(basket, plan))
  for round in 0..plan.size {
    var endings = Map<Market, List<Market>>()
    for game in games {
      endings.get_or_insert(game[round], []).push(game[plan.size - 1])
    }

    for market, ends in endings {
      for number, specimen in market.specimens {
        // A whole mushroom's odds suppose that it's sliced next.
        if specimen.slice is none and Int(plan.get(round + 1) else 5) != number { continue }
        paid = ends.count(end => end.specimens[number].blue_in is not none)
        odds = for_specimen(market, number)
        expect odds.blue_by_end.ways * ends.size == paid * odds.blue_by_end.out_of
        for entry in odds.rounds {
          :may_turn(chance) = entry.prospect else continue
          turned = ends.count(end => (end.specimens[number].blue_in else 0) == entry.round)
          expect chance.ways * ends.size == turned * chance.out_of
        }
      }
    }
  }
}

// The market after each round.
fn history(basket: BasketWaits, plan: [Place]) -> List<Market> {
  var market = Market(1, 7), markets = List<Market>()
  for place in plan {
    if place < 4 and market.specimens[place].slice is none {
      play_move(edit market, 0, :slice(place))
    }

    end_round(edit market, fates_of(basket.map(wait => Int(wait else 0))))
    markets.push(market)
  }

  markets
}
