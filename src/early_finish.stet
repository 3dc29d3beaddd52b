// Ending a game early, once nothing more can turn blue. This goes by the colors, and not the fates.
import ../share/terms { LastRound, basket_size }
import ./game_rules
import ./market { Market }

// Call this as a round begins, to make it the last if nothing more can turn blue.
pub fn finish_if_dry(edit market: Market) {
  claim identical(market, Market { ..old market, last_round: market.last_round })
  claim if market.round < old market.last_round and game_rules.half_are_blue(market.specimens) {
    market.last_round == market.round
  } else {
    market.last_round == old market.last_round
  }

  // The round that has begun is always played.
  claim market.is_over() == (old market).is_over()

  if market.round < market.last_round and is_dry(market) {
    market.last_round =
      LastRound.of(market.round) else panic("two slices each and a wait take three rounds")
  }
}

// Two of each species are blue. Until then, one is whole or within its four rounds, and for all
// that anyone may know, it could turn in time.
fn is_dry(market: Market) -> Bool {
  claim result == game_rules.half_are_blue(market.specimens)

  every species in 0..market.specimens.size / basket_size {
    basket = market.specimens[species * basket_size..(species + 1) * basket_size]
    basket.count(specimen => specimen.blue_in is not none) == basket_size / 2
  }
}
