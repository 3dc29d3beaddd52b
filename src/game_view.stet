// What a collector sees when they open a game.
import server/backend { User }
import ./access
import ./game { Settings }
import ./market { Seat }
import ./seating
import ./state { State }

pub data GameView {
  id: Text,
  settings: Settings,
  code: Text,
  names: List<Text>,  // by seat
  own_seat: Seat,
  is_host: Bool,
}

export query show(user: User, db: State, id: Text) -> GameView {
  (game, own_seat) = access.own_game(db, user.id, id)
  GameView {
    id,
    settings: game.settings,
    code: game.code,
    names: seating.names(db.names, game),
    own_seat,
    is_host: game.host_id == user.id,
  }
}
