// How a game moves on. A round ends when everyone has moved, or else when its time runs out.
import server/backend { Now, Tx, User }
import server/jobs
import ./bids
import ./computer
import ./dealer
import ./game { Game }
import ./market { Market, Seat, Turn }
import ./state { State, database }
import ./refusals { Refusal }

pub fn play_turn(edit db: State, id: Str, take game: Game, turn: Turn, now: Moment) {
  // The job that ends a round may run late.
  if game.is_out_of_time(now) { fail Refusal.round_over }

  edit market = game.market else fail Refusal.not_dealt
  market.take_turn(turn)
  finish_turn(edit db, id, game, now)
}

// `seat` is the owner's, though the turn that this takes is the bidder's.
pub fn accept_bid(edit db: State, id: Str, take game: Game, seat: Seat, bid_id: Int, now: Moment) {
  if game.is_out_of_time(now) { fail Refusal.round_over }

  edit market = game.market else fail Refusal.not_dealt
  bids.accept(edit market, seat, bid_id)
  finish_turn(edit db, id, game, now)
}

fn finish_turn(edit db: State, id: Str, take game: Game, now: Moment) {
  if game.market is some(market) and market.has_everyone_moved() {
    dealer.end_round(db, id, edit game, now)
  } else {
    game.wake_computers(now)
  }

  db.games.put(id, game)
}

// Makes, withdraws or declines a bid, which takes no turn.
pub fn change_bids(
  edit db: State,
  id: Str,
  take game: Game,
  now: Moment,
  change: fn(edit Market) fails Refusal,
) {
  if game.is_out_of_time(now) { fail Refusal.round_over }

  edit market = game.market else fail Refusal.not_dealt
  change(edit market)
  game.wake_computers(now)
  db.games.put(id, game)
}

// Runs until the server stops.
pub fn keep_time() {
  jobs.when_due(database, db => db.games.times(it => it.due), move_on)
}

pub fn move_on(edit db: State, edit tx: Tx, id: Str) {
  var game = db.games.get(id) else panic("a row that's due is there")
  if game.is_out_of_time(tx.now) {
    dealer.end_round(db, id, edit game, tx.now)
    db.games.put(id, game)
  } else if game.market is some(market) and game.bid_for_computer() is some(bid_id) {
    bid = market.bids[bid_id]
    (if computer.accepts(market, bid) {
      accept_bid(edit db, id, game, bid.seller, bid_id, tx.now)
    } else {
      change_bids(
        edit db,
        id,
        game,
        tx.now,
        changed => bids.decline(edit changed, bid.seller, bid_id),
      )
    }) catch refusal {
      panic("a computer's answer was refused: {refusal.message}")
    }
  } else if game.market is some(market) and game.next_computer() is some(seat) {
    turn = Turn { round: market.round, seat, move: computer.choose_move(market, seat) }
    play_turn(edit db, id, game, turn, tx.now) catch refusal {
      panic("a computer's move was refused: {refusal.message}")
    }
  }
}

// The page counts down by this, since a device's own clock may be wrong.
export query server_time(_user: User, now: Now) -> Moment { now }
