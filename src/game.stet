// A game as it's saved. All of its collectors may know everything that's here.
import ../share/terms { LastRound, Title }
import ./market { Seat }

// What the host chooses.
pub data Settings { title: Title, last_round: LastRound }

pub data Game {
  host_id: Text,
  settings: Settings,
  code: Text,
  players: List<Text>,  // by seat, with the host first
}

pub fn Game.seat_of(self, user_id: Str) -> Seat? { @players.find_where(id => id == user_id) }
