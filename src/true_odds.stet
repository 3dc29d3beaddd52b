// What the odds mean. This is only for proofs, and calls nothing in odds.stet. A chance is a share
// of the deals that would have given a mushroom's basket the colors that everyone has seen.
import ../share/chance { Chance }
import ./fate { BasketWaits, Fate, Wait, possible_baskets }
import ./game_rules
import ./market { Market }
import ./odds { Odds, RoundOdds }

pub spec fn are_right(odds: Odds, market: Market, number: Int) -> Bool {
  specimen = market.specimens.get(number) else return false
  owner_has_moved = any turn in market.turns {
    turn.round == market.round and turn.seat == specimen.owner
  }

  // A whole mushroom is taken to be sliced as soon as its owner, or a buyer, could do that.
  by_buyer = if specimen.slice is some(slice) { slice.round } else { market.round + 1 }
  by_owner = if specimen.slice is none and not owner_has_moved { market.round } else { by_buyer }

  is_chance_of_wait(odds.blue_by_end, market, number, 1, market.last_round - by_owner)
    and is_chance_of_wait(odds.blue_if_bought, market, number, 1, market.last_round - by_buyer)
    and odds.rounds.size == 4
    and every at, entry in odds.rounds {
      entry.round == by_owner + at + 1 and is_right_for_round(entry, market, number, at + 1)
    }
}

spec fn is_right_for_round(entry: RoundOdds, market: Market, number: Int, wait: Int) -> Bool {
  blue_in = market.specimens.get(number)?.blue_in
  is_pale = if blue_in is some(round) { entry.round < round }
  match entry.prospect {
    :turned => blue_in is some(round) and round == entry.round
    :already_blue => blue_in is some(round) and round < entry.round
    :after_the_game => is_pale and entry.round > market.last_round
    :stayed_pale => is_pale and entry.round < market.round
    :may_turn(chance) => is_pale
      and market.round <= entry.round <= market.last_round
      and is_chance_of_wait(chance, market, number, wait, wait)
  }
}

// Whether this is the chance that a mushroom turns from `least` to `most` rounds after its slicing.
spec fn is_chance_of_wait(
  chance: Chance,
  market: Market,
  number: Int,
  least: Int,
  most: Int,
) -> Bool {
  alike = lookalikes(market, number)
  chance.out_of == alike.size
    and chance.ways
      == alike.count(basket => basket.get(number % 4) is some(some(wait)) and least <= wait <= most)
}

pub spec fn lookalikes(market: Market, number: Int) -> [BasketWaits] {
  possible_baskets.filter(basket => looks_alike(basket, market, number - number % 4))
}

// `color_follows` is the rule that every saved color keeps.
pub spec fn looks_alike(basket: BasketWaits, market: Market, first_number: Int) -> Bool {
  every place, wait in basket {
    market.specimens.get(first_number + place) is some(specimen)
      and game_rules.color_follows(specimen, wait, market.round)
  }
}

// Nothing is blue that's whole, or whose round has yet to end. That's so in every saved game.
pub spec fn has_possible_colors(market: Market) -> Bool {
  every specimen in market.specimens {
    if specimen.blue_in is some(round) { specimen.slice is not none and round < market.round }
  }
}

// The odds never rule out the truth. A mushroom that's given no chance isn't fated to turn in time,
// and one that's called certain is.
pub proof fn certainty_is_never_wrong(odds: Odds, market: Market, fates: List<Fate>, number: Size) {
  require game_rules.half_turn_blue(fates) and game_rules.colors_follow_fates(market, fates)
  require are_right(odds, market, number)

  claim if market.specimens[number].slice is some(slice) {
    if fates[number].wait is some(wait) and slice.round + wait <= market.last_round {
      odds.blue_by_end.ways > 0
    } else {
      odds.blue_by_end.ways < odds.blue_by_end.out_of
    }
  }

  basket = fates[4 * (number / 4)..4 * (number / 4) + 4]
  (a, b, c, d) = (basket[0].wait, basket[1].wait, basket[2].wait, basket[3].wait)
  basket_is_half_blue(fates, number / 4)
  no_basket_is_left_out(a, b, c, d)
  prove lookalikes(market, number).has([a, b, c, d])
}

pub proof fn basket_is_half_blue(fates: List<Fate>, basket: Int) {
  require game_rules.half_turn_blue(fates) and 0 <= basket < fates.size / 4

  claim fates[4 * basket..4 * basket + 4].count(fate => fate.wait is not none) == 2
}

pub proof fn no_basket_is_left_out(a: Wait?, b: Wait?, c: Wait?, d: Wait?) {
  require is_half_blue(a, b, c, d)

  claim possible_baskets.has([a, b, c, d])

  prove is_complete
  prove has_every_basket(possible_baskets, any_wait)
  prove any_wait[Int(a else 0)] == a and any_wait[Int(b else 0)] == b
  prove any_wait[Int(c else 0)] == c and any_wait[Int(d else 0)] == d
}

const any_wait: List<Wait?> = [none, 1, 2, 3, 4]

// The build tries all 625 lists of four waits, which are too many for the prover.
const is_complete: Bool = has_every_basket(possible_baskets, any_wait)

fn has_every_basket(baskets: [BasketWaits], waits: [Wait?]) -> Bool {
  waits.all(
    a => waits.all(
      b => waits.all(c => waits.all(d => not is_half_blue(a, b, c, d) or baskets.has([a, b, c, d])))
    )
  )
}

pub fn is_half_blue(a: Wait?, b: Wait?, c: Wait?, d: Wait?) -> Bool {
  Int(a is none) + Int(b is none) + Int(c is none) + Int(d is none) == 2
}
