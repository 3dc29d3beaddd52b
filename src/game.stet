// A game as it's saved. All of its collectors may know everything that's here.
import ../share/terms { LastRound, Title }

// What the host chooses.
pub data Settings { title: Title, last_round: LastRound }

pub data Game {
  host_id: Text,
  settings: Settings,
  players: List<Text>,  // their user ids, by seat
}

pub fn Game.seat_of(self, user_id: Str) -> Int? { @players.find_where(id => id == user_id) }
