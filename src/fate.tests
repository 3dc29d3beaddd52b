import ./market { play_move }
import ./scoring

// Fates with these waits, where 0 stands for never.
pub fn fates_of(waits: [Int]) -> List<Fate> {
  waits.map(wait => Fate { wait: Wait.of(wait), quiet_wait: if wait == 1 { 2 } else { 1 } })
}

test "there are 96 different baskets, and half of each turns blue" {
  expect possible_baskets.size == 96 and Set.of(possible_baskets).size == 96
  expect possible_baskets.all(
    basket => basket.size == 4 and basket.count(wait => wait is none) == 2
  )
}

test "a deal gives every basket, and every true hint, about as often as the others" {
  fates = draw_fates(9_600)
  var baskets = Map<BasketWaits, Int>(), hints = Map<Fate, Int>()
  for basket in fates.chunks(4) { baskets.get_or_insert(basket.map(fate => fate.wait), 0) += 1 }
  for fate in fates { hints.get_or_insert(fate, 0) += 1 }

  // Each margin is about six standard deviations.
  expect baskets.size == 96
    and baskets.all((basket, count) => possible_baskets.has(basket) and 40 < count < 160)
  expect hints.size == 16
  expect hints.all(
    (fate, count) => (count - (if fate.wait is none { 4_800 } else { 1_600 })).abs() < 400
  )
}

test "a mushroom turns as many rounds after its slicing as its fate says, or never" {
  wait = each(0, 1, 2, 3, 4)
  var market = Market(1, 10)
  for round in 1..=10 {
    if round == 3 { play_move(edit market, 0, :slice(0)) }
    end_round(edit market, fates_of([wait, 1, 0, 0]))
    expect (market.specimens[0].blue_in is not none) == (wait > 0 and round >= 3 + wait)
  }

  expect market.specimens[1].blue_in is none  // It would have turned, but nobody sliced it.
}

test "a change at the end of the last round pays, and a later one doesn't" {
  var market = Market(2, 4)
  for round in 1..=4 {
    if round == 2 {
      play_move(edit market, 0, :slice(0))
      play_move(edit market, 1, :slice(4))
    }

    end_round(edit market, fates_of([2, 1, 0, 0, 3, 1, 0, 0]))
  }

  expect market.is_over() and scoring.worth(market, 0) == 20 and scoring.worth(market, 1) == 10
}

test "an asking price stands while a mushroom is pale, and goes when it turns" {
  fates = fates_of([2, 1, 0, 0])
  var market = Market(1, 8)
  play_move(edit market, 0, :slice(0))
  end_round(edit market, fates)
  play_move(edit market, 0, :ask(0, 3))
  end_round(edit market, fates)
  expect market.specimens[0].price == 3
  end_round(edit market, fates)
  expect market.specimens[0].blue_in == 3 and market.specimens[0].price is none
}
