// A game in play, from one collector's seat. The board's views all draw from this.
import ../../share/naming { ShownText }
import ../../share/terms { bids_a_round }
import ../../src/bids { Bid, Lot }
import ../../src/board { Board, Collector, Exhibit }
import ../../src/fate { Hint }
import ../../src/market { Seat }

pub data Play {
  id: Text,
  board: Board,
  own_seat: Seat,
  hints: List<Hint>,
  round_ends: Moment?,
  chosen_rounds: Int,  // by the host
  is_cut_short: Bool,  // in an early last round, and after it
}

pub fn Play.me(self) -> Collector { @board.collectors[@own_seat] }

pub fn Play.name_of(self, seat: Seat) -> ShownText { @board.collectors[seat].name }

pub fn Play.may_move(self) -> Bool { not @board.is_over and not @me().has_moved }

pub fn Play.basket_of(self, seat: Seat) -> List<Exhibit> {
  @board.exhibits.filter(exhibit => exhibit.owner == seat)
}

// A mushroom as this collector sees it now.
pub fn Play.lot_of(self, exhibit: Exhibit) -> Lot {
  Lot {
    round: @board.round,
    number: exhibit.number,
    seller: exhibit.owner,
    is_sliced: exhibit.slice is not none,
  }
}

// The ids of the bids that are picked, oldest first.
pub fn Play.bid_ids(self, is_picked: fn(Bid) -> Bool) -> List<Int> {
  List
    .filled_by(@board.bids.size, bid_id => Int(bid_id))
    .filter(bid_id => is_picked(@board.bids[bid_id]))
}

pub fn Play.bids_to_answer(self) -> List<Int> {
  @bid_ids(bid => bid.status is :open and bid.seller == @own_seat)
}

pub fn Play.own_bids_in(self, round: Int) -> List<Int> {
  @bid_ids(bid => bid.round == round and bid.bidder == @own_seat)
}

pub fn Play.bids_left(self) -> Int { bids_a_round - @own_bids_in(@board.round).size }

// The round in which this collector knows that a mushroom won't change.
pub fn Play.quiet_round(self, number: Int) -> Int? {
  @hints.first_where(hint => hint.number == number)?.quiet_round
}
