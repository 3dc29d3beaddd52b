// What any change to a saved game has to keep true. `State.rules` applies these, in the same
// groups. They don't call the code that plays the game, so that they don't share its mistakes.
//
// `was` is none for a game that's being added, and `now` for one that's being removed.
import ../share/terms { Price }
import ./bids { Bid }
import ./fate { Fate, Wait }
import ./game { Game, Player }
import ./market { Market, Seat, Slice, Specimen, Turn }

// ## Hosting

pub fn keeps_host(was: Game?, now: Game?) -> Bool {
  was is none or now is none or now?.host_id == was?.host_id
}

// ## Seating

pub fn seats_are_chosen(was: Game?, now: Game?, user_id: Str) -> Bool {
  after = now else return true
  seated = was?.players else []
  nobody_dragged_in = after.players.all(
    player => player is not :person(_) or player == :person(user_id) or seated.has(player)
  )
  nobody_pushed_out = seated.all(player => player == :person(user_id) or after.players.has(player))
  nobody_dragged_in and (nobody_pushed_out or was?.host_id == user_id)
}

// `seats_are_chosen` covers people, and who may remove a computer.
pub fn only_host_arranges(was: Game?, now: Game?, user_id: Str) -> Bool {
  before = was else return true
  after = now else return true
  before.host_id == user_id
    or (after.settings == before.settings
      and after.code == before.code
      and after.players.all(player => player is :person(_) or before.players.has(player)))
}

// A second seat would be a second turn in each round.
pub fn nobody_gains_a_second_seat(was: Game?, now: Game?) -> Bool {
  after = now else return true
  are_distinct(after.players) or (was is some(before) and not are_distinct(before.players))
}

pub fn are_distinct(players: [Player]) -> Bool {
  every seat, player in players {
    every earlier in 0..seat { players[earlier] != player }
  }
}

// ## The deal

pub fn only_host_decides(was: Game?, now: Game?, user_id: Str) -> Bool {
  before = was else return now?.market is none
  is_still_waiting = now is some(after) and after.market is none
  before.market is not none or is_still_waiting or before.host_id == user_id
}

// Two to six collectors begin round 1 with ten coins and four whole mushrooms each.
pub fn deal_is_equal(was: Game?, now: Game?) -> Bool {
  if was?.market is not none { return true }
  game = now else return true
  market = game.market else return true
  2 <= game.players.size <= 6
    and market.last_round == game.settings.last_round
    and market.has_bonus == game.settings.has_bonus
    and market.round == 1
    and market.turns.is_empty()
    and market.bids.is_empty()
    and market.coins.size == game.players.size
    and market.coins.all(coins => coins == 10)
    and market.specimens.size == 4 * game.players.size
    and every number, specimen in market.specimens { specimen == Specimen { owner: number / 4 } }
}

// `last_round_moves_when_due` covers the last round.
pub fn deal_is_final(was: Game?, now: Game?) -> Bool {
  before = was else return true
  market = before.market else return true
  now is some(after)
    and after.market?.has_bonus == market.has_bonus
    and after.market?.coins.size == market.coins.size
    and after.market?.specimens.size == market.specimens.size
    and after.players == before.players
    and after.settings == before.settings
}

// ## The result

pub fn result_is_final(was: Game?, now: Game?) -> Bool {
  before = was?.market else return true
  before.round <= before.last_round or now?.market == before
}

// ## Turns

// A change adds at most one turn, which is that collector's first in the round. It's the caller's
// own, unless they're accepting a bid.
pub fn turn_is_own(was: Game?, now: Game?, user_id: Str) -> Bool {
  game = was else return true
  before = game.market else return true
  after = now?.market else return false
  if after.turns == before.turns { return true }

  turn = after.turns.last() else return false
  after.turns[..after.turns.size - 1] == before.turns
    and turn.round == before.round
    and may_take(game, before, turn, user_id)
    and before.turns.all(earlier => earlier.round != turn.round or earlier.seat != turn.seat)
}

// Both sides have to agree to a sale by a bid. Its bidder offered it in this round, and it's still
// open, and it's the mushroom's owner who accepts.
fn may_take(game: Game, market: Market, turn: Turn, user_id: Str) -> Bool {
  :accepted_bid(bid_id) = turn.move else return acts_for(game, turn.seat, user_id)
  market.bids.get(bid_id) is some(bid)
    and bid.status is :open
    and bid.round == turn.round
    and bid.bidder == turn.seat
    and market.specimens.get(bid.number) is some(specimen)
    and acts_for(game, specimen.owner, user_id)
}

// The server moves for a computer, and it has no user id.
pub fn acts_for(game: Game, seat: Seat, user_id: Str) -> Bool {
  match game.players[seat] {
    :person(id) => id == user_id
    :computer(_) => user_id == ""
  }
}

pub fn turn_is_in_time(was: Game?, now: Game?, time: Moment) -> Bool {
  game = was else return true
  before = game.market else return true
  now?.market?.turns == before.turns or not is_late(game, time)
}

pub fn is_late(game: Game, time: Moment) -> Bool { game.round_ends is some(end) and end <= time }

// The turn that a change records, if any. `turn_is_own` says whose that can be.
pub fn added_turn(before: Market, after: Market) -> Turn? { after.turns.get(before.turns.size) }

// A price is just what the mushroom's owner asked in a turn. It stands until they take it back in
// another, or the mushroom is sold or turns blue.
pub fn owners_set_prices(was: Game?, now: Game?) -> Bool {
  before = was?.market else return true
  after = now?.market else return false
  turn = added_turn(before, after)
  every number, specimen in before.specimens {
    price_follows(turn, before.round, number, specimen, after.specimens[number])
  }
}

fn price_follows(turn: Turn?, round: Size, number: Int, before: Specimen, after: Specimen) -> Bool {
  is_repriced = turn?.move is some(:ask(named, _) | :withdraw(named)) and named == number
  if is_repriced and turn?.seat != before.owner { return false }

  asked = match turn?.move {
    some(:ask(_, price)) if is_repriced => some(price)
    some(:withdraw(_)) if is_repriced => none
    else => before.price
  }

  stands = after.price == asked and after.blue_in == before.blue_in
  is_dropped = after.price is none and (after.owner != before.owner or after.blue_in == round)
  stands or is_dropped
}

// A mushroom is sliced just when its owner spends a turn on that. Its slicer, who gets the hint,
// and the round, from which its wait counts, never change afterward.
pub fn owners_slice_once(was: Game?, now: Game?) -> Bool {
  before = was?.market else return true
  after = now?.market else return false
  turn = added_turn(before, after)
  every number, specimen in before.specimens {
    slice_follows(turn, number, specimen, after.specimens[number])
  }
}

fn slice_follows(added: Turn?, number: Int, before: Specimen, after: Specimen) -> Bool {
  if added is some(turn) and turn.move == :slice(number) {
    return before.owner == turn.seat
      and before.slice is none
      and after.slice == Slice { round: turn.round, slicer: turn.seat }
  }

  after.slice == before.slice
}

// ## Trading
// `trades_are_turns` says exactly what a purchase does, so it covers nearly all of the three rules
// before it. They stay because each forbids one harm directly, and would catch a slip in it.

// This reads only the coins, so it doesn't rely on a turn being recorded or read rightly.
pub fn keeps_coins(was: Game?, now: Game?) -> Bool {
  before = was?.market else return true
  now?.market is some(after) and total_coins(after) == total_coins(before)
}

fn total_coins(market: Market) -> Int { market.coins.sum() }

// Nobody loses a coin by another's request, except what they bid. `trades_are_turns` doesn't know
// who is asking, and only gives this together with `turn_is_own`.
pub fn spends_only_own(was: Game?, now: Game?, user_id: Str) -> Bool {
  game = was else return true
  before = game.market else return true
  after = now?.market else return false
  accepted = accepted_bid(before, after)
  for seat, coins in before.coins {
    offered = if accepted is some(bid) and bid.bidder == seat { Int(bid.amount) } else { 0 }
    if after.coins[seat] < coins - offered and not acts_for(game, seat, user_id) { return false }
  }

  true
}

// A mushroom only changes hands for its asking price or an accepted bid, which goes from its buyer
// to its seller. The sale ends the price, which no other rule requires.
pub fn sales_are_paid(was: Game?, now: Game?) -> Bool {
  before = was?.market else return true
  after = now?.market else return false
  for number, offered in before.specimens {
    (seller, buyer) = (offered.owner, after.specimens[number].owner)
    if buyer == seller { continue }

    agreed = if accepted_bid(before, after) is some(bid) and bid.number == number {
      some(bid.amount)
    } else {
      offered.price
    }

    is_paid = agreed is some(price)
      and after.coins[seller] - before.coins[seller] == price
      and before.coins[buyer] - after.coins[buyer] == price
    if not is_paid or after.specimens[number].price is not none { return false }
  }

  true
}

// Coins and mushrooms change hands just as the recorded turn says. So each sale uses up its buyer's
// turn, and one payment buys one mushroom.
pub fn trades_are_turns(was: Game?, now: Game?) -> Bool {
  before = was?.market else return true
  after = now?.market else return false
  if added_turn(before, after) is some(turn) and turn.move is :buy(bought, seller, price) {
    return before.specimens.get(bought)?.price == price
      and is_purchase(before, after, turn.seat, bought, seller, price)
  }

  if accepted_bid(before, after) is some(bid) {
    return is_purchase(before, after, bid.bidder, bid.number, bid.seller, bid.amount)
  }

  after.coins == before.coins and every number, specimen in before.specimens {
    after.specimens[number].owner == specimen.owner
  }
}

fn is_purchase(
  before: Market,
  after: Market,
  buyer: Seat,
  bought: Int,
  seller: Seat,
  price: Price,
) -> Bool {
  offered = before.specimens.get(bought) else return false
  is_handed_over = every number, specimen in before.specimens {
    after.specimens[number].owner == if number == bought { buyer } else { specimen.owner }
  }

  is_paid = every seat, coins in before.coins {
    after.coins[seat] - coins
      == if seat == buyer { -price } else if seat == seller { Int(price) } else { 0 }
  }

  offered.owner == seller and buyer != seller and is_handed_over and is_paid
}

// The bid that a change records as accepted, if any. `turn_is_own` says who can do that.
fn accepted_bid(before: Market, after: Market) -> Bid? {
  :accepted_bid(bid_id) = (try added_turn(before, after)).move else return none
  before.bids.get(bid_id)
}

// ## Rounds

// The round only goes forward, by one, when everyone has moved or its time is up. The last turn of
// a round always ends it.
pub fn rounds_end_when_due(was: Game?, now: Game?, time: Moment) -> Bool {
  game = was else return true
  before = game.market else return true
  after = now?.market else return false
  all_moved = all_have_turns(before.coins.size, before.round, after.turns)
  if after.round == before.round { return added_turn(before, after) is none or not all_moved }
  after.round - before.round == 1 and (all_moved or is_late(game, time))
}

fn all_have_turns(seat_count: Size, round: Size, turns: [Turn]) -> Bool {
  every seat in 0..seat_count { has_turn(seat, round, turns) }
}

fn has_turn(seat: Seat, round: Size, turns: [Turn]) -> Bool {
  claim result == any turn in turns { turn.round == round and turn.seat == seat }

  turns.any(turn => turn.round == round and turn.seat == seat)
}

// A round's deadline is set as it begins, and never moved. A game that's over has none.
pub fn rounds_get_full_time(was: Game?, now: Game?, time: Moment) -> Bool {
  game = now else return true
  market = game.market else return true
  if was?.market?.round == market.round { return game.round_ends == was?.round_ends }
  if market.round > market.last_round { return game.round_ends is none }
  game.round_ends == time + game.settings.pace.round_time
}

// The last round only moves in a game that finishes early, and then just to the first round that
// begins with nothing left to turn. It's never put back, so it moves once at most.
pub fn last_round_moves_when_due(was: Game?, now: Game?) -> Bool {
  game = was else return true
  before = game.market else return true
  after = now?.market else return false
  if game.settings.finishes_early
      and before.round < after.round < before.last_round
      and half_are_blue(after.specimens) {
    return after.last_round == after.round
  }

  after.last_round == before.last_round
}

pub fn half_are_blue(specimens: [Specimen]) -> Bool {
  every basket in 0..specimens.size / 4 {
    specimens[4 * basket..4 * basket + 4].count(specimen => specimen.blue_in is not none) == 2
  }
}

// ## Fates

pub fn colors_follow_fates(market: Market, fates: [Fate]) -> Bool {
  fates.size == market.specimens.size and every number, specimen in market.specimens {
    color_follows(specimen, fates[number].wait, market.round)
  }
}

// Whether this is how a mushroom with that wait has to look during `round`.
pub fn color_follows(specimen: Specimen, fated: Wait?, round: Size) -> Bool {
  if specimen.slice is some(slice) and fated is some(wait) and slice.round + wait < round {
    return specimen.blue_in is some(blue_in) and blue_in == slice.round + wait
  }

  specimen.blue_in is none
}

pub fn half_turn_blue(fates: [Fate]) -> Bool {
  fates.size % 4 == 0 and every basket in 0..fates.size / 4 {
    fates[4 * basket..4 * basket + 4].count(fate => fate.wait is not none) == 2
  }
}
