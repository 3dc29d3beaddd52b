// Playing again with the same settings. Whoever asks first is the host, and the rest join them.
import calls
import server/backend { After, Tx, User }
import ./access
import ./game { Game }
import ./game_code
import ./lobby
import ./state { State }

// Returns the id of the game in which the caller now has a seat.
export mutation play_again(_user: User, id: Text) -> After<Rematch, Text> {
  After(Rematch { id, code: game_code.draw() })
}

data Rematch { id: Text, code: Text }

Rematch is backend.Change {
  fn save(self, _user: User, edit db: State, edit tx: Tx) -> Text {
    (game, _) = access.own_game(db, tx.user_id, @id)
    if not game.is_over() { fail calls.invalid("This game isn't over yet.") }
    if gathering_after(db, game) is some(next) {
      return lobby.seat_by_code(edit db, tx.user_id, next.code)
    }

    rematch_id = lobby.add_game(edit db, edit tx, game.settings, @code)
    db.games.put(@id, Game { ..game, rematch_id })
    rematch_id
  }
}

// A game's rematch, unless that has been dealt or called off.
pub fn gathering_after(db: State, game: Game) -> Game? {
  next = try db.games.get(try game.rematch_id)
  if next.market is none { next } else { none }
}
