// A game as it's saved. All of its collectors may know everything that's here.
import ../share/terms { LastRound, Pace, Title }
import ./market { Market, Seat }

// What the host chooses.
pub data Settings { title: Title, last_round: LastRound, pace: Pace }

pub data Game {
  host_id: Text,
  settings: Settings,
  code: Text,
  players: List<Text>,         // by seat, with the host first
  market: Market? = none,      // none until the deal
  round_ends: Moment? = none,  // none unless it's being played
  rematch_id: Text? = none,
}

pub fn Game.seat_of(self, user_id: Str) -> Seat? { @players.find_where(id => id == user_id) }

pub fn Game.is_over(self) -> Bool { @market is some(market) and market.is_over() }

pub fn Game.is_out_of_time(self, now: Moment) -> Bool { @round_ends is some(end) and now >= end }

// This counts from now, and not from the last deadline, so that an outage doesn't use up the game.
pub fn Game.restart_clock(edit self, now: Moment) {
  @round_ends = if @is_over() { none } else { now + @settings.pace.round_time }
}
