// Gathering collectors for a game, before the deal.
import calls
import time
import server/backend { After, Tx, User }
import ../share/naming { NewTitle, ShownText }
import ../share/terms { LastRound, Pace, most_collectors }
import ./access
import ./game { Game, Player, Settings }
import ./game_code
import ./seating
import ./state { State }

// Settings as the host's form sends them. A rematch doesn't come this way, so it keeps any title.
pub data NewSettings {
  title: NewTitle,
  last_round: LastRound,
  pace: Pace,
  has_bonus: Bool = false,
  finishes_early: Bool = false,
}

// Returns the new game's id.
export mutation host(_user: User, settings: NewSettings) -> After<NewGame, Text> {
  NewSettings { title, last_round, pace, has_bonus, finishes_early } = settings
  After(NewGame {
    settings: Settings { title, last_round, pace, has_bonus, finishes_early },
    code: game_code.draw(),
  })
}

data NewGame { settings: Settings, code: Text }

NewGame is backend.Change {
  fn save(self, _user: User, edit db: State, edit tx: Tx) -> Text {
    add_game(edit db, edit tx, @settings, @code)
  }
}

// At two minutes a game, these take nearly seven hours to play.
const most_games_a_day = 200

// Returns the id of a new game, which the caller hosts.
pub fn add_game(edit db: State, edit tx: Tx, settings: Settings, code: Str) -> Text {
  today = time.date(tx.now)
  if db.games.count_by(it => it.hosting, (tx.user_id, today)) >= most_games_a_day {
    fail calls.invalid(
      "You've hosted {most_games_a_day} games today. You can still join a friend's."
    )
  }

  if db.games.find(it => it.code, code) is not none {
    fail calls.invalid("We drew a code that another game has. Please try again.")
  }

  id = tx.new_id()
  db.games.insert(id, Game {
    host_id: tx.user_id,
    settings,
    code,
    players: [:person(tx.user_id)],
    hosted_on: today,
  })

  id
}

// What a code shows. `own_game_id` is only there for someone who already has a seat.
pub data Invitation {
  title: ShownText,
  settings: Settings,
  names: List<ShownText>,
  own_game_id: Text?,
}

export query invitation(user: User, db: State, code: Text) -> Invitation {
  (id, game) = access.invited_game(db, user.id, code)
  Invitation {
    title: naming.shown(game.settings.title),
    settings: game.settings,
    names: seating.names(db.names, game),
    own_game_id: if game.seat_of(user.id) is none { none } else { id },
  }
}

// Returns the game's id.
export mutation take_seat(edit db: State, edit tx: Tx, code: Text) -> Text {
  seat_by_code(edit db, tx.user_id, code)
}

// Someone who has a seat keeps it.
pub fn seat_by_code(edit db: State, user_id: Str, code: Str) -> Text {
  (id, game) = access.invited_game(db, user_id, code)
  if game.seat_of(user_id) is none { add_player(edit db, id, game, :person(user_id)) }
  id
}

const animals: List<Text> = ["Badger", "Hedgehog", "Magpie", "Toad", "Snail", "Vole"]

export mutation add_computer(edit db: State, edit tx: Tx, id: Text) {
  game = access.game_to_arrange(db, tx.user_id, id)
  name = animals.first_where(animal => not game.players.has(:computer(animal)))
    else panic("there are more animals than seats for them")
  add_player(edit db, id, game, :computer(name))
}

fn add_player(edit db: State, id: Str, take game: Game, player: Player) {
  if game.players.size >= most_collectors { fail calls.invalid("All six seats have been taken.") }
  game.players.push(player)
  db.games.put(id, game)
}

export mutation leave(edit db: State, edit tx: Tx, id: Text) {
  var game = access.waiting_game(db, tx.user_id, id)
  if game.host_id == tx.user_id {
    fail calls.invalid("You're the host, so call the game off instead.")
  }

  game.players.retain(player => player != :person(tx.user_id))
  db.games.put(id, game)
}

// Seats move up as people leave, and names can be shared, so this is told who it is.
export mutation remove(edit db: State, edit tx: Tx, id: Text, seen: Player) {
  // That collector loses their seat, and nobody else does.
  claim if succeeds {
    old db.games.row(id) is some(before)
      and db.games.row(id)?.players == before.players.filter(player => player != seen)
  }

  var game = access.game_to_arrange(db, tx.user_id, id)
  if seen == :person(game.host_id) {
    fail calls.invalid("You're the host, so call the game off instead.")
  }

  if not game.players.has(seen) { fail seating.changed() }

  game.players.retain(player => player != seen)
  db.games.put(id, game)
}

export mutation call_off(edit db: State, edit tx: Tx, id: Text) {
  _ = access.game_to_arrange(db, tx.user_id, id)
  db.games.remove(id)
}
