// Who may see and do what. Queries and mutations get their rows from these functions.
import calls
import ../share/typed_code
import ./game { Game }
import ./market { Seat }
import ./state { State }

// The games in which the user has a seat, with their ids, newest first.
pub fn own_games(db: State, user_id: Str) -> List<(Text, Game)> {
  db.games.all_with_key(it => it.player, user_id).reversed().to_list()
}

pub spec fn has_seat(db: State, user_id: Str, id: Str) -> Bool {
  db.games.row(id) is some(game)
    and any player in game.players { player is :person(seated) and seated == user_id }
}

// Returns a game and the user's seat in it. A stranger can't tell whether it exists.
pub fn own_game(db: State, user_id: Str, id: Str) -> (Game, Seat) {
  claim if succeeds {
    db.games.row(id) == result.0
      and result.0.players[result.1] is :person(seated)
      and seated == user_id
  }

  if db.games.get(id) is some(game) and game.seat_of(user_id) is some(seat) { return (game, seat) }
  fail calls.not_found("You don't have a seat in that game, or it has been called off.")
}

// One of the user's games, whose seats can still change.
pub fn waiting_game(db: State, user_id: Str, id: Str) -> Game {
  (game, _) = own_game(db, user_id, id)
  if game.market is not none { fail already_dealt() }
  game
}

// A waiting game that the user hosts.
pub fn game_to_arrange(db: State, user_id: Str, id: Str) -> Game {
  game = waiting_game(db, user_id, id)
  if game.host_id != user_id { fail calls.forbidden("Only the host can do that.") }
  game
}

// Returns the game that a code is for, and its id. After the deal, a code is no use to a newcomer.
pub fn invited_game(db: State, user_id: Str, code: Str) -> (Text, Game) {
  (id, game) = db.games.find(it => it.code, typed_code.tidy(code))
    else fail calls.not_found("No game has that code. Check it with your host.")
  if game.market is not none and game.seat_of(user_id) is none { fail already_dealt() }
  (id, game)
}

fn already_dealt() -> calls.CallError { calls.forbidden("That game has already been dealt.") }
