// Gathering collectors for a game.
import server/backend { Tx, User }
import ./game { Game, Settings }
import ./state { State }

// Returns the new game's id.
export mutation host(edit db: State, edit tx: Tx, settings: Settings) -> Text {
  id = tx.new_id()
  db.games.insert(id, Game { host_id: tx.user_id, settings, players: [tx.user_id] })
  id
}
