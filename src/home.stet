// The list of a person's games.
import server/backend { User }
import ../share/naming { ShownText }
import ./access
import ./game { Game }
import ./market { Seat }
import ./scoring
import ./seating
import ./state { State }

pub type Progress =
  | gathering
  | playing(round: Int, last_round: Int, has_moved: Bool, is_cut_short: Bool)
  | finished(place: Int, worth: Int, is_shared: Bool)

pub data ListedGame {
  key id: Text,
  title: ShownText,
  names: List<ShownText>,
  own_seat: Seat,
  progress: Progress,
}

export query my_games(user: User, db: State) -> List<ListedGame> {
  access.own_games(db, user.id).map(((id, game)) => {
    own_seat = game.seat_of(user.id) else panic("the index has only their games")
    ListedGame {
      id,
      title: naming.shown(game.settings.title),
      names: seating.names(db.names, game),
      own_seat,
      progress: progress(game, own_seat),
    }
  })
}

fn progress(game: Game, seat: Seat) -> Progress {
  // The list gives the same result as the board does, and says whether it was a tie.
  claim if game.market is some(final) and final.round > final.last_round {
    result is :finished(place, worth, is_shared)
      and place == scoring.due_place(final, seat)
      and worth == scoring.due_total(final, seat)
      and is_shared == any other in 0..final.coins.size {
        other != seat and scoring.due_total(final, other) == worth
      }
  } else {
    result is not :finished(_, _, _)
  }

  // It counts to the real last round, and says whether that's sooner than the host chose.
  claim if game.market is some(market) and market.round <= market.last_round {
    result is :playing(round, last_round, _, is_cut_short)
      and round == market.round
      and last_round == market.last_round
      and is_cut_short == (last_round < game.settings.last_round)
  }

  market = game.market else return :gathering
  if market.is_over() {
    return :finished(
      place: scoring.place(market, seat),
      worth: scoring.worth(market, seat),
      is_shared: scoring.is_tied(market, seat),
    )
  }

  :playing(
    round: market.round,
    last_round: market.last_round,
    has_moved: market.has_moved(seat),
    is_cut_short: game.is_cut_short(),
  )
}
