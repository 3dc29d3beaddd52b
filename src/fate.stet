// What the deal decides about each mushroom, and how that shows as the rounds end.
import ../share/terms { basket_size, longest_wait }
import ./bids { Bid }
import ./market { Market, Seat, Specimen }

// A number of rounds after slicing.
pub type Wait = Int where 1 <= it <= longest_wait

// `wait` is none for a mushroom that never turns. Its slicer is told `quiet_wait`, which the
// `where` keeps true.
pub data Fate { wait: Wait?, quiet_wait: Wait } where wait != quiet_wait

// The waits of a basket's mushrooms, in order.
pub type BasketWaits = List<Wait?>

// The 96 ways to deal a basket: two of its four mushrooms turn, each after any of the four waits.
// The deal picks one of these, and the odds count them.
pub const possible_baskets: List<BasketWaits> = list_baskets()

const all_waits: List<Wait> = [1, 2, 3, 4]

fn list_baskets() -> List<BasketWaits> {
  var baskets: List<BasketWaits> = [[]]
  for _ in 0..basket_size { baskets = baskets.flat_map(with_one_more) }
  baskets.filter(basket => basket.count(wait => wait is not none) * 2 == basket_size)
}

// Each way to add a mushroom to a basket.
fn with_one_more(basket: BasketWaits) -> List<BasketWaits> {
  [basket + [none]] + all_waits.map(wait => basket + [some(wait)])
}

// Returns the fates of a new game's mushrooms, by number.
pub fn draw_fates(basket_count: Size) -> List<Fate> {
  claim result.size == 4 * basket_count
  claim every basket in 0..basket_count {
    result[4 * basket..4 * basket + 4].count(fate => fate.wait is not none) == 2
  }

  var fates = List<Fate>()
  for _ in 0..basket_count { fates.append(draw_basket()) }
  fates
}

fn draw_basket() -> List<Fate> {
  claim result.size == 4 and result.count(fate => fate.wait is not none) == 2

  var fates = List<Fate>()
  waits = draw(possible_baskets)
  prove waits.size == 4
  prove waits.count(wait => wait is not none) == 2
  for wait in waits {
    fates.push(Fate { wait, quiet_wait: draw(all_waits.filter(other => wait != other)) })
  }

  fates
}

fn draw<T: Copy>(choices: [T]) -> T { choices[Random.below(choices.size)] }

// Turns blue the mushrooms whose time has come, drops the open bids, and moves on to the next
// round.
pub fn end_round(edit market: Market, fates: [Fate]) {
  claim identical(market, Market {
    ..old market,
    round: market.round,
    specimens: market.specimens,
    bids: market.bids,
  })

  claim market.round == old market.round + 1 and market.specimens.size == old market.specimens.size

  // A mushroom turns just when its fate says, and nothing else about it changes but its price.
  claim every number, was in old market.specimens {
    if was.slice is some(slice)
        and fates[number].wait is some(wait)
        and old market.round - slice.round == wait {
      market.specimens[number] == Specimen { ..was, blue_in: old market.round, price: none }
    } else {
      market.specimens[number] == was
    }
  }

  // No bid outlasts its round.
  claim market.bids.size == old market.bids.size and every bid_id, bid in old market.bids {
    market.bids[bid_id] == if bid.status is :open { Bid { ..bid, status: :dropped } } else { bid }
  }

  market.specimens = List.filled_by(market.specimens.size, number => {
    after_round(market.specimens[number], fates[number], market.round)
  })

  market.bids = bids.end_open(market.bids, :dropped, _ => true)
  market.round += 1
}

// The price goes, or the quickest buyer would get a blue mushroom for the price of a pale one.
fn after_round(specimen: Specimen, fate: Fate, round: Size) -> Specimen {
  if specimen.slice is some(slice) and fate.wait is some(wait) and slice.round + wait == round {
    return Specimen { ..specimen, blue_in: round, price: none }
  }

  specimen
}

// A round at whose end a mushroom won't change.
pub data Hint { number: Int, quiet_round: Int }

// What a collector has learned by slicing.
pub fn hints(market: Market, fates: [Fate], seat: Seat) -> List<Hint> {
  // A collector is only told about what they sliced, and it's one of its four rounds, and true.
  claim every hint in result { is_fair(hint, market, fates, seat) }

  // They're told about everything that they sliced.
  claim every number, specimen in market.specimens {
    if specimen.slice?.slicer == seat {
      any hint in result { hint.number == number }
    }
  }

  numbers = List.filled_by(market.specimens.size, number => Int(number))
  sliced = numbers.filter(number => market.specimens[number].slice?.slicer == seat)

  sliced.map(number => {
    slice = market.specimens[number].slice else panic("these were sliced")
    Hint { number, quiet_round: slice.round + fates[number].quiet_wait }
  })
}

spec fn is_fair(hint: Hint, market: Market, fates: [Fate], seat: Seat) -> Bool {
  slice = market.specimens.get(hint.number)?.slice else return false
  dealt = fates.get(hint.number) else return false
  slice.slicer == seat
    and slice.round < hint.quiet_round <= slice.round + 4
    and hint.quiet_round == slice.round + dealt.quiet_wait
    and if dealt.wait is some(wait) { hint.quiet_round != slice.round + wait }
}
