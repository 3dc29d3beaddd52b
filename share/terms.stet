// The numbers and choices of the game, which the server enforces and the page explains.

pub const blue_payout = 10
pub const variety_bonus = 5
pub const starting_coins = 10
pub const basket_size = 4
pub const longest_wait = 4
pub const fewest_collectors = 2
pub const most_collectors = 6
pub const bids_a_round = 3

// A form shows the message that follows each `where`.
pub type LastRound = Int where 4 <= it <= 16, "Choose from 4 to 16 rounds."

// A price or a bid stops at what a blue one pays, though the bonus can make one worth 15.
pub type Price = Int where 1 <= it <= blue_payout, "Ask for 1 to 10 coins."

// Every round has a time limit, so that nobody can hold a game up by leaving.
pub table Pace | round_time: Duration | label: Str {
  brisk        | 45s                  | "45 seconds"
  relaxed      | 3m                   | "3 minutes"
  daily        | 24h                  | "1 day"
}

// Both the server and the page refuse a host's press with this.
pub const seats_changed = "The seats have changed since you saw them. Have another look."
