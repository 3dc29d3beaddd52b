// A game in play: the coins, the mushrooms and the turns that have been taken. These are the public
// facts. Fates and hints are kept elsewhere, and nothing in this file can reach them.
import ../share/terms { LastRound, Price, basket_size, starting_coins }
import ./bid_rules
import ./bids { Bid }
import ./refusals { Refusal }

// A collector is known by their seat, and a mushroom by its number. Both count from 0.
pub type Seat = Size

pub data Slice { round: Size, slicer: Seat }

pub data Specimen {
  owner: Seat,
  slice: Slice? = none,
  blue_in: Size? = none,  // the round at whose end it turned
  price: Price? = none,   // what its owner is asking
}

// A purchase names the seller and the price that the buyer saw. Nobody can choose `accepted_bid`,
// which is recorded as a bidder's turn when the owner accepts.
pub type Move =
  | slice(number: Int)
  | ask(number: Int, price: Price)
  | withdraw(number: Int)
  | buy(number: Int, seller: Seat, price: Price)
  | pass
  | accepted_bid(bid_id: Int)

pub data Turn { round: Size, seat: Seat, move: Move }

pub data Market {
  last_round: LastRound,  // the host's choice, unless the game is finishing early
  round: Size = 1,
  coins: List<Size>,          // by seat
  specimens: List<Specimen>,  // by number, so the first four were dealt to seat 0
  turns: List<Turn> = [],
  has_bonus: Bool = false,
  bids: List<Bid> = [],  // by id, including those that have ended
}

pub fn Market.new(collector_count: Size, last_round: LastRound, has_bonus: Bool = false) -> Market {
  Market {
    last_round,
    has_bonus,
    coins: List.filled(collector_count, Size(starting_coins)),
    specimens: List.filled_by(collector_count * basket_size, number => Specimen {
      owner: number / basket_size,
    }),
  }
}

pub fn Market.is_over(self) -> Bool { @round > @last_round }

pub fn Market.has_moved(self, seat: Seat) -> Bool {
  @turns.any(turn => turn.round == @round and turn.seat == seat)
}

pub fn Market.has_everyone_moved(self) -> Bool {
  claim result == every seat in 0..@coins.size {
    any turn in @turns { turn.round == @round and turn.seat == seat }
  }

  every seat in 0..@coins.size { @has_moved(seat) }
}

// The turns that the rules of the game allow.
pub spec fn Market.allows(self, turn: Turn) -> Bool {
  is_open = turn.round == @round
    and @round <= @last_round
    and every earlier in @turns { earlier.round != turn.round or earlier.seat != turn.seat }

  is_open and match turn.move {
    :slice(number) =>
      @specimens.get(number) is some(own) and own.owner == turn.seat and own.slice is none
    :ask(number, _) => @specimens.get(number)?.owner == turn.seat
    :withdraw(number) =>
      @specimens.get(number) is some(own) and own.owner == turn.seat and own.price is not none
    :buy(number, seller, price) => @specimens.get(number) is some(offered)
      and offered.owner == seller
      and offered.price == price
      and seller != turn.seat
      and (@coins.get(turn.seat) else 0) >= price
    :pass => true
    :accepted_bid(_) => false
  }
}

pub fn Market.take_turn(edit self, turn: Turn) {
  claim succeeds == (old self).allows(turn)

  // A turn that's refused costs nothing, and isn't used up.
  claim if fails { identical(self, old self) } else { @turns == old @turns + [turn] }

  // A turn only counts in the round that it was meant for, and nobody gets two in a round.
  claim if succeeds {
    turn.round == @round
      and @round <= @last_round
      and every earlier in old @turns { earlier.round != turn.round or earlier.seat != turn.seat }
  }

  // No coin is made or lost, and nobody's turn spends anyone else's.
  claim @coins.sum() == (old @coins).sum()
  claim every seat, coins in old @coins { seat == turn.seat or @coins[seat] >= coins }

  // No color changes, and a slice is only ever added, in this round.
  claim @specimens.size == (old @specimens).size and every number, was in old @specimens {
    @specimens[number].blue_in == was.blue_in
      and (@specimens[number].slice == was.slice
        or (was.slice is none and @specimens[number].slice?.round == @round))
  }

  // It drops just its collector's bid, and those for a mushroom that it sells or slices.
  claim @bids.size == (old @bids).size and every bid_id, bid in old @bids {
    if succeeds
        and bid.status is :open
        and (bid.bidder == turn.seat or bid_rules.is_sold_or_sliced(old self, self, bid.number)) {
      @bids[bid_id] == Bid { ..bid, status: :dropped }
    } else {
      @bids[bid_id] == bid
    }
  }

  @check_may_move(turn.seat, turn.round)
  match turn.move {
    :slice(number) => @slice(turn.seat, number)
    :ask(number, price) => @ask(turn.seat, number, price)
    :withdraw(number) => @withdraw(turn.seat, number)
    :buy(number, seller, price) => @buy(turn.seat, number, seller, price)
    :pass => {}
    :accepted_bid(_) => fail Refusal.not_accepted
  }

  @record(turn)
}

pub fn Market.check_may_move(self, seat: Seat, round: Size) {
  if @is_over() { fail Refusal.game_over }
  if round != @round { fail Refusal.round_over }
  if @has_moved(seat) { fail Refusal.already_moved }
}

// A turn drops its collector's bid, and every bid for a mushroom that it sells or slices.
pub fn Market.record(edit self, turn: Turn) {
  changed: Int? = match turn.move {
    :slice(number) | :buy(number, _, _) => number
    :accepted_bid(bid_id) => @bids[bid_id].number
    :ask(_, _) | :withdraw(_) | :pass => none
  }

  @bids = bids.end_open(@bids, :dropped, bid => bid.bidder == turn.seat or bid.number == changed)
  @turns.push(turn)
}

fn Market.own_specimen(self, seat: Seat, number: Int) -> Specimen {
  specimen = @specimens.get(number) else fail Refusal.no_such_mushroom
  if specimen.owner != seat { fail Refusal.not_yours }
  specimen
}

fn Market.slice(edit self, seat: Seat, number: Int) {
  if @own_specimen(seat, number).slice is not none { fail Refusal.already_sliced }
  @specimens[number].slice = Slice { round: @round, slicer: seat }
}

fn Market.ask(edit self, seat: Seat, number: Int, price: Price) {
  _ = @own_specimen(seat, number)
  @specimens[number].price = price
}

fn Market.withdraw(edit self, seat: Seat, number: Int) {
  if @own_specimen(seat, number).price is none { fail Refusal.not_for_sale }
  @specimens[number].price = none
}

fn Market.buy(edit self, buyer: Seat, number: Int, seller: Seat, price: Price) {
  // A purchase goes through just when that offer still stands, and the buyer can afford it.
  claim succeeds
    == ((old @specimens).get(number) is some(offered)
      and offered.owner == seller
      and offered.price == price
      and buyer != seller
      and old @coins[buyer] >= price)

  // The buyer pays the seller, and the offer is gone, so nobody else can take it up too.
  claim if succeeds {
    @coins[buyer] == old @coins[buyer] - price
      and @coins[seller] == old @coins[seller] + price
      and @specimens[number].owner == buyer
      and @specimens[number].price is none
  }

  specimen = @specimens.get(number) else fail Refusal.no_such_mushroom
  if specimen.owner == buyer { fail Refusal.already_yours }
  if specimen.owner != seller { fail Refusal.sold }
  if specimen.price is none { fail Refusal.not_for_sale }
  if specimen.price != price { fail Refusal.price_changed }
  @hand_over(number, buyer, price)
}

pub fn Market.hand_over(edit self, number: Int, buyer: Seat, price: Price) {
  if @coins[buyer] < price { fail Refusal.too_few_coins }

  specimen = @specimens[number]
  @coins[buyer] -= price
  @coins[specimen.owner] += price
  @specimens[number] = Specimen { ..specimen, owner: buyer, price: none }
}
