// Totals, the variety bonus and places.
import ../share/terms { basket_size, blue_payout, variety_bonus }
import ./market { Market, Seat }

pub fn blue_count(market: Market, seat: Seat) -> Int {
  market.specimens.count(specimen => specimen.owner == seat and specimen.blue_in is not none)
}

// The variety bonus. A species is known by the seat that it was dealt to.
pub fn bonus(market: Market, seat: Seat) -> Int {
  claim result == due_bonus(market, seat)

  if not market.has_bonus { return 0 }
  all_species = List.filled_by(market.specimens.size / basket_size, species => Int(species))
  variety_bonus
    * all_species.count(species => species != seat and holds_blue(market, seat, species))
}

pub fn could_add_to_bonus(market: Market, seat: Seat, number: Size) -> Bool {
  claim result == is_new_variety(market, seat, number)

  species = number / basket_size
  market.has_bonus and species != seat and not holds_blue(market, seat, species, apart_from: number)
}

fn holds_blue(market: Market, seat: Seat, species: Int, apart_from: Int? = none) -> Bool {
  any number in species * basket_size..(species + 1) * basket_size {
    number != apart_from
      and market.specimens.get(number) is some(specimen)
      and specimen.owner == seat
      and specimen.blue_in is not none
  }
}

// The coins that a collector would end with if the game stopped now.
pub fn worth(market: Market, seat: Seat) -> Int {
  claim result == due_total(market, seat)

  market.coins[seat] + blue_payout * blue_count(market, seat) + bonus(market, seat)
}

// Collectors who are worth the same share a place.
pub fn place(market: Market, seat: Seat) -> Int {
  claim result == due_place(market, seat)

  worths = List.filled_by(market.coins.size, other => worth(market, other))
  1 + worths.count(it => it > worths[seat])
}

// Whether another collector shares their place.
pub fn is_tied(market: Market, seat: Seat) -> Bool {
  for other in 0..market.coins.size {
    if other != seat and worth(market, other) == worth(market, seat) { return true }
  }

  false
}

// ## What the rules say
// The claims judge the code above by these, so they call none of it, and spell out their numbers.

// What a collector is due by the rules: their coins, ten for each blue mushroom that they hold, and
// their bonus.
pub spec fn due_total(market: Market, seat: Int) -> Int {
  (market.coins.get(seat) else 0)
    + 10 * market.specimens.count(it => it.owner == seat and it.blue_in is not none)
    + due_bonus(market, seat)
}

// Five for each species of which they hold a blue mushroom, except the one that they were dealt.
pub spec fn due_bonus(market: Market, seat: Int) -> Int {
  varieties = range_list(0, market.specimens.size / 4).count(species => {
    species != seat and any number, it in market.specimens {
      number / 4 == species and it.owner == seat and it.blue_in is not none
    }
  })

  if market.has_bonus { 5 * varieties } else { 0 }
}

// The game has the bonus, this mushroom isn't of their dealt species, and they hold no other blue
// one of its species.
pub spec fn is_new_variety(market: Market, seat: Int, number: Int) -> Bool {
  market.has_bonus and number / 4 != seat and every other, it in market.specimens {
    other == number or other / 4 != number / 4 or it.owner != seat or it.blue_in is none
  }
}

// One more than the number of collectors who are due more.
pub spec fn due_place(market: Market, seat: Int) -> Int {
  1 + range_list(0, market.coins.size)
    .count(other => due_total(market, other) > due_total(market, seat))
}
