// A game as it's saved. All of its collectors may know everything that's here.
import time
import ../share/naming { TypedTitle }
import ../share/terms { LastRound, Pace }
import ./market { Market, Seat }

// What the host chooses. Games that were saved before a setting existed get its default here. The
// host's form has its own.
pub data Settings {
  title: TypedTitle,
  last_round: LastRound,
  pace: Pace,
  has_bonus: Bool = false,
  finishes_early: Bool = false,
}

pub type Player = person(user_id: Text) | computer(name: Text)

pub data Game {
  host_id: Text,
  settings: Settings,
  code: Text,
  players: List<Player>,             // by seat, with the host first
  market: Market? = none,            // none until the deal
  round_ends: Moment? = none,        // none unless it's being played
  computer_wakes: Moment? = none,    // none unless a computer has yet to move in this round
  computer_answers: Moment? = none,  // none unless a computer has a bid to answer
  rematch_id: Text? = none,
  hosted_on: time.Date = time.date(Moment.epoch()),  // in UTC
}

pub fn Game.seat_of(self, user_id: Str) -> Seat? {
  @players.find_where(player => player is :person(id) and id == user_id)
}

pub fn Game.is_over(self) -> Bool { @market is some(market) and market.is_over() }

// Whether it's in an early last round, or has ended with one.
pub fn Game.is_cut_short(self) -> Bool {
  @market is some(market) and market.last_round < @settings.last_round
}

pub fn Game.is_out_of_time(self, now: Moment) -> Bool { @round_ends is some(end) and now >= end }

// This counts from now, and not from the last deadline, so that an outage doesn't use up the game.
pub fn Game.restart_clock(edit self, now: Moment) {
  @round_ends = if @is_over() { none } else { now + @settings.pace.round_time }
  @computer_answers = none
  @computer_wakes = if @next_computer() is none {
    none
  } else {
    @round_ends.map(end => end - last_call)
  }
}

// Computers let people have the first pick of the offers, until this long before a round's end.
const last_call = 10s

// Call this after a turn that leaves others to come, or a change to the bids. The pause before a
// turn lets people follow what's happening. A bid is answered at once, since the round may be about
// to end.
pub fn Game.wake_computers(edit self, now: Moment) {
  // The timekeeper has to leave a later time than the one that woke it.
  @computer_answers = if @bid_for_computer() is none { none } else { now + 1ms }

  if @next_computer() is none {
    @computer_wakes = none
  } else if @seats_to_move().all(seat => @players[seat] is :computer(_))
      or (@computer_wakes else now) <= now {
    @computer_wakes = now + 700ms
  }
}

pub fn Game.next_computer(self) -> Seat? {
  claim if result is some(seat) { @players[seat] is :computer(_) }

  @seats_to_move().first_where(seat => @players[seat] is :computer(_))
}

// The id of the oldest bid that a computer has yet to answer.
pub fn Game.bid_for_computer(self) -> Size? {
  market = try @market
  market.bids.find_where(bid => bid.status is :open and @players[bid.seller] is :computer(_))
}

fn Game.seats_to_move(self) -> List<Seat> {
  market = @market else return []
  List.filled_by(@players.size, seat => Size(seat)).filter(seat => not market.has_moved(seat))
}
