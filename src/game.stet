// A game as it's saved. All of its collectors may know everything that's here.
import ../share/terms { LastRound, Title }
import ./market { Market, Seat }

// What the host chooses.
pub data Settings { title: Title, last_round: LastRound }

pub data Game {
  host_id: Text,
  settings: Settings,
  code: Text,
  players: List<Text>,     // by seat, with the host first
  market: Market? = none,  // none until the deal
}

pub fn Game.seat_of(self, user_id: Str) -> Seat? { @players.find_where(id => id == user_id) }

pub fn Game.is_over(self) -> Bool { @market is some(market) and market.is_over() }
