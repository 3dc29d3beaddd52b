// A game in play, from one collector's seat. The board's views all draw from this.
import ../../src/board { Board, Collector, Exhibit }
import ../../src/fate { Hint }
import ../../src/market { Seat }

pub data Play { id: Text, board: Board, own_seat: Seat, hints: List<Hint>, round_ends: Moment? }

pub fn Play.me(self) -> Collector { @board.collectors[@own_seat] }

pub fn Play.name_of(self, seat: Seat) -> Text { @board.collectors[seat].name }

pub fn Play.may_move(self) -> Bool { not @board.is_over and not @me().has_moved }

pub fn Play.basket_of(self, seat: Seat) -> List<Exhibit> {
  @board.exhibits.filter(exhibit => exhibit.owner == seat)
}

// The round in which this collector knows that a mushroom won't change.
pub fn Play.quiet_round(self, number: Int) -> Int? {
  @hints.first_where(hint => hint.number == number)?.quiet_round
}
