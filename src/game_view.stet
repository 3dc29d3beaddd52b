// What a collector sees when they open a game.
import server/backend { User }
import ../share/naming { ShownText }
import ./access
import ./board { Board }
import ./game { Player, Settings }
import ./market { Seat }
import ./rematch
import ./seating
import ./state { State }

pub data GameView {
  id: Text,
  title: ShownText,  // The one in `settings` is as it was typed.
  settings: Settings,
  code: Text,
  players: List<Player>,   // by seat
  names: List<ShownText>,  // by seat
  own_seat: Seat,
  is_host: Bool,
  board: Board?,  // none until the deal
  round_ends: Moment?,
  is_cut_short: Bool,
  has_rematch: Bool,
}

export query show(user: User, db: State, id: Text) -> GameView {
  // A game is shown to its collectors, and to nobody else.
  claim succeeds == access.has_seat(db, user.id, id)

  // Each of them is shown their own seat, and the real settings, collectors and deadline.
  claim if succeeds and db.games.row(id) is some(saved) {
    saved.players.get(result.own_seat) == :person(user.id)
      and result.settings == saved.settings
      and result.players == saved.players
      and result.round_ends == saved.round_ends
  }

  // Once it's dealt, they see how every collector really stands.
  claim if succeeds and db.games.row(id) is some(saved) and saved.market is some(market) {
    result.board is some(shown)
      and shown.is_over == (market.round > market.last_round)
      and shown.round == market.round
      and shown.last_round == market.last_round
      and result.is_cut_short == (market.last_round < saved.settings.last_round)
      and shown.has_bonus == market.has_bonus
      and shown.turns == market.turns
      and shown.bids == market.bids
      and shown.collectors.size == saved.players.size
      and shown.has_standings_of(market)
  }

  // Each mushroom is shown with its real owner, slice, color and price, and its true odds.
  claim if succeeds and db.is_valid() and db.games.row(id)?.market is some(market) {
    result.board is some(shown) and shown.has_exhibits_of(market)
  }

  (game, own_seat) = access.own_game(db, user.id, id)
  names = seating.names(db.names, game)
  GameView {
    id,
    title: naming.shown(game.settings.title),
    settings: game.settings,
    code: game.code,
    players: game.players,
    names,
    own_seat,
    is_host: game.host_id == user.id,
    board: game.market.map(market => Board(market, names)),
    round_ends: game.round_ends,
    is_cut_short: game.is_cut_short(),
    has_rematch: rematch.gathering_after(db, game) is not none,
  }
}
