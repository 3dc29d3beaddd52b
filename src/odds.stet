// The public odds. Every basket was as likely as any other at the deal, so a chance is a count of
// the baskets that still fit what everyone has seen. These functions are given only the Market.
import ../share/chance { Chance }
import ../share/terms { basket_size, longest_wait }
import ./fate { BasketWaits, Wait, possible_baskets }
import ./market { Market, Specimen }
import ./true_odds

// What's known about the end of one round.
pub type Prospect = stayed_pale | turned | may_turn(Chance) | already_blue | after_the_game

pub data RoundOdds { key round: Int, prospect: Prospect }

// `blue_by_end` is the chance that a mushroom pays, and `rounds` are the four that follow its
// slicing. A whole one is taken to be sliced at its owner's next turn. A buyer couldn't slice it
// until the next round, so late in a game `blue_if_bought` is lower.
pub data Odds { blue_by_end: Chance, blue_if_bought: Chance, rounds: List<RoundOdds> }

pub fn for_specimen(market: Market, number: Size) -> Odds {
  claim if true_odds.has_possible_colors(market) { true_odds.are_right(result, market, number) }

  // A buyer is never promised more than the seller has.
  claim result.blue_if_bought.ways <= result.blue_by_end.ways

  specimen = market.specimens[number]
  next_turn = market.round + (if market.has_moved(specimen.owner) { 1 } else { 0 })
  sliced_in = specimen.slice?.round else next_turn
  waits = possible_waits(market, number)

  var rounds = List<RoundOdds>()
  for wait in 1..=longest_wait {
    chance = Chance {
      ways: waits.count(it => it is some(other) and other == wait),
      out_of: waits.size,
    }

    round = sliced_in + wait
    rounds.push(RoundOdds { round, prospect: prospect(market, specimen, round, chance) })
  }

  sliced_by_buyer = specimen.slice?.round else (market.round + 1)
  Odds {
    blue_by_end: chance_within(waits, market.last_round - sliced_in),
    blue_if_bought: chance_within(waits, market.last_round - sliced_by_buyer),
    rounds,
  }
}

fn chance_within(waits: [Wait?], rounds: Int) -> Chance {
  Chance { ways: waits.count(it => it is some(wait) and wait <= rounds), out_of: waits.size }
}

fn prospect(market: Market, specimen: Specimen, round: Int, chance: Chance) -> Prospect {
  if specimen.blue_in is some(blue_in) and round >= blue_in {
    return if round == blue_in { :turned } else { :already_blue }
  }

  if round > market.last_round { return :after_the_game }
  if round < market.round { :stayed_pale } else { :may_turn(chance) }
}

// This mushroom's wait in each basket that fits all four of the mushrooms that it was dealt among.
fn possible_waits(market: Market, number: Size) -> List<Wait?> {
  claim if true_odds.has_possible_colors(market) {
    result == true_odds.lookalikes(market, number).map(basket => basket.get(number % 4) else none)
  }

  place = number % basket_size
  dealt_together = market.specimens[number - place..number - place + basket_size]
  fitting = possible_baskets.filter(basket => basket_fits(basket, dealt_together, market.round))

  prove every basket in possible_baskets { basket.size == 4 }
  prove every basket in possible_baskets {
    if true_odds.has_possible_colors(market) {
      basket_fits(basket, dealt_together, market.round)
        == true_odds.looks_alike(basket, market, number - place)
    }
  }

  prove if true_odds.has_possible_colors(market) { fitting == true_odds.lookalikes(market, number) }

  fitting.map(basket => basket[place])
}

fn basket_fits(basket: BasketWaits, specimens: [Specimen], round: Size) -> Bool {
  claim if basket.size == specimens.size {
    result == every place, specimen in specimens { wait_fits(basket[place], specimen, round) }
  }

  for place, specimen in specimens {
    if not wait_fits(basket[place], specimen, round) { return false }
  }

  true
}

// Whether a mushroom with this wait would look as this one does, during `round`.
fn wait_fits(wait: Wait?, specimen: Specimen, round: Size) -> Bool {
  slice = specimen.slice else return true
  match (wait, specimen.blue_in) {
    (some(rounds), some(blue_in)) => slice.round + rounds == blue_in
    (some(rounds), none) => slice.round + rounds >= round
    (none, blue_in) => blue_in is none
  }
}
