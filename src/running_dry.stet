// Proofs that two blue mushrooms of each species, which the saved rules count, is what it means for
// nothing more to be able to turn. Nothing calls them.
import ./fate { BasketWaits, Fate, Wait, possible_baskets }
import ./game { Game }
import ./game_rules { colors_follow_fates, half_are_blue, half_turn_blue }
import ./market { Market, Specimen }
import ./odds { Odds }
import ./true_odds

// If a change that keeps the saved rules moves the last round, every mushroom that was fated to
// turn is already blue.
pub proof fn finishing_early_costs_no_blue(was: Game, now: Game, fates: List<Fate>, number: Size) {
  require game_rules.last_round_moves_when_due(was, now) and half_turn_blue(fates)
  require now.market is some(after) and colors_follow_fates(after, fates)
  require number < fates.size

  claim if was.market is some(before)
      and now.market is some(after)
      and after.last_round != before.last_round {
    fates[number].wait is none or after.specimens[number].blue_in is not none
  }

  if now.market is some(after) and half_are_blue(after.specimens) {
    first = 4 * (number / 4)
    two_are_blue(after.specimens, number / 4)
    two_are_fated(fates, number / 4)
    prove every at in first..first + 4 {
      after.specimens[at].blue_in is none or fates[at].wait is not none
    }
  }
}

proof fn two_are_blue(specimens: List<Specimen>, basket: Int) {
  require half_are_blue(specimens) and 0 <= basket < specimens.size / 4

  claim Int(specimens[4 * basket].blue_in is none)
      + Int(specimens[4 * basket + 1].blue_in is none)
      + Int(specimens[4 * basket + 2].blue_in is none)
      + Int(specimens[4 * basket + 3].blue_in is none)
    == 2

  prove specimens[4 * basket..4 * basket + 4].count(specimen => specimen.blue_in is not none) == 2
}

proof fn two_are_fated(fates: List<Fate>, basket: Int) {
  require half_turn_blue(fates) and 0 <= basket < fates.size / 4

  claim true_odds.is_half_blue(
    fates[4 * basket].wait,
    fates[4 * basket + 1].wait,
    fates[4 * basket + 2].wait,
    fates[4 * basket + 3].wait,
  )

  true_odds.basket_is_half_blue(fates, basket)
}

// Once two of each species are blue, the board gives none of the others a chance.
pub proof fn dry_leaves_no_chance(odds: Odds, market: Market, number: Size) {
  require half_are_blue(market.specimens) and market.specimens.size % 4 == 0
  require true_odds.are_right(odds, market, number)

  claim market.specimens[number].blue_in is not none or odds.blue_by_end.ways == 0

  if market.specimens[number].blue_in is none {
    two_are_blue(market.specimens, number / 4)
    prove every basket in possible_baskets { basket.size == 4 }
    prove every basket in possible_baskets { basket.count(wait => wait is not none) == 2 }
    prove every basket in true_odds.lookalikes(market, number) { basket[number % 4] is none } by {
      others_never_turn(basket, market, number)
    }
  }
}

proof fn others_never_turn(basket: BasketWaits, market: Market, number: Size) {
  require half_are_blue(market.specimens) and number / 4 < market.specimens.size / 4
  require basket.size == 4 and basket.count(wait => wait is not none) == 2
  require true_odds.looks_alike(basket, market, number - number % 4)

  claim market.specimens[number].blue_in is not none or basket[number % 4] is none

  two_are_blue(market.specimens, number / 4)
  prove true_odds.is_half_blue(basket[0], basket[1], basket[2], basket[3])
  prove every place in 0..4 {
    market.specimens[4 * (number / 4) + place].blue_in is none or basket[place] is not none
  }
}

// Until then, some mushroom that's fated to turn has yet to do so.
pub proof fn dry_once_all_have_turned(market: Market, fates: List<Fate>) {
  require half_turn_blue(fates) and colors_follow_fates(market, fates)
  require every number, dealt in fates {
    dealt.wait is none or market.specimens[number].blue_in is not none
  }

  claim half_are_blue(market.specimens)

  prove every basket in 0..fates.size / 4 {
    market.specimens[4 * basket..4 * basket + 4].count(it => it.blue_in is not none) == 2
  } by {
    two_are_fated(fates, basket)
  }
}

// The board gives such a mushroom a chance as each round before the last begins, even if it's
// really too late. So a game never plays on when the odds say that nothing can turn.
pub proof fn fated_keeps_a_chance(odds: Odds, market: Market, fates: List<Fate>, number: Size) {
  require half_turn_blue(fates) and colors_follow_fates(market, fates)
  require true_odds.are_right(odds, market, number) and market.round < market.last_round

  // The round has just begun.
  require every turn in market.turns { turn.round != market.round }
  require every specimen in market.specimens { (specimen.slice?.round else 0) < market.round }

  claim if fates[number].wait is not none and market.specimens[number].blue_in is none {
    odds.blue_by_end.ways > 0
  }

  if fates[number].wait is not none and market.specimens[number].blue_in is none {
    // The true deal would look the same if this one turned as soon as it could.
    soonest = Wait.of(
      if market.specimens[number].slice is some(slice) { market.round - slice.round } else { 1 }
    )
    prove soonest is not none
    first = 4 * (number / 4)
    a = if number == first { soonest } else { fates[first].wait }
    b = if number == first + 1 { soonest } else { fates[first + 1].wait }
    c = if number == first + 2 { soonest } else { fates[first + 2].wait }
    d = if number == first + 3 { soonest } else { fates[first + 3].wait }
    two_are_fated(fates, number / 4)
    true_odds.no_basket_is_left_out(a, b, c, d)
    prove true_odds.looks_alike([a, b, c, d], market, first)
    prove true_odds.lookalikes(market, number).has([a, b, c, d])
  }
}
