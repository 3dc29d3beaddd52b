// The list of a person's games.
import server/backend { User }
import ./access
import ./market { Seat }
import ./seating
import ./state { State }

pub data ListedGame { key id: Text, title: Text, names: List<Text>, own_seat: Seat }

export query my_games(user: User, db: State) -> List<ListedGame> {
  access.own_games(db, user.id).map(((id, game)) => ListedGame {
    id,
    title: game.settings.title,
    names: seating.names(db.names, game),
    own_seat: game.seat_of(user.id) else panic("the index has only their games"),
  })
}
