// How a game moves on. A round ends when everyone has moved, or else when its time runs out.
import calls
import server/backend { Now, Tx, User }
import server/jobs
import ./dealer
import ./game { Game }
import ./market { Refusal, Turn }
import ./state { State, database }

pub fn play_turn(edit db: State, id: Str, take game: Game, turn: Turn, now: Moment) {
  // The job that ends a round may run late.
  if game.is_out_of_time(now) { fail calls.invalid(Refusal.round_over.message) }

  edit market = game.market else fail calls.invalid("The host hasn't dealt yet.")
  market.take_turn(turn) catch refusal { fail calls.invalid(refusal.message) }
  if market.has_everyone_moved() { dealer.end_round(db, id, edit game, now) }
  db.games.put(id, game)
}

// Runs until the server stops.
pub fn keep_time() {
  jobs.when_due(database, db => db.games.times(it => it.due), move_on)
}

fn move_on(edit db: State, edit tx: Tx, id: Str) {
  var game = db.games.get(id) else panic("a row that's due is there")
  dealer.end_round(db, id, edit game, tx.now)
  db.games.put(id, game)
}

// The page counts down by this, since a device's own clock may be wrong.
export query server_time(_user: User, now: Now) -> Moment { now }
