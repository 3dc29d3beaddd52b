// The list of a person's games.
import server/backend { User }
import ./access
import ./account
import ./state { State }

pub data ListedGame { key id: Text, title: Text, names: List<Text> }

export query my_games(user: User, db: State) -> List<ListedGame> {
  access.own_games(db, user).map(((id, game)) => ListedGame {
    id,
    title: game.settings.title,
    names: game.players.map(player => account.name_of(db, player)),
  })
}
