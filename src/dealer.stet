// The dealer keeps the fates. Apart from the saved rules, only this file can look at one, and it
// lets them out in just these ways: as colors when a round ends, as a hint to a slicer, and in full
// once the game is over.
import calls
import server/private_rows { Private }
import ./access
import ./early_finish
import ./fate { Fate, Hint, Wait }
import ./game { Game }
import ./game_rules
import ./state { State }

pub fn seal(edit db: State, id: Str, fates: List<Fate>) {
  proved require game_rules.half_turn_blue(fates)

  db.fates.insert(id, state.fates_row(fates))
}

fn fates_of(db: State, id: Str) -> List<Fate> {
  sealed = db.fates.get(id) else panic("the deal saves the fates")
  sealed.read(private_rows.read_as(state.fates_owner)) else panic("they're the dealer's")
}

pub fn end_round(db: State, id: Str, edit game: Game, now: Moment) {
  if edit game.market is some(market) and not market.is_over() {
    fate.end_round(edit market, fates_of(db, id))
    if game.settings.finishes_early { early_finish.finish_if_dry(edit market) }
    game.restart_clock(now)
  }
}

pub fn hints_for(db: State, user_id: Str, id: Str) -> List<Hint> {
  (game, seat) = access.own_game(db, user_id, id)
  market = game.market else return []
  fate.hints(market, fates_of(db, id), seat)
}

// Every mushroom's wait, by number.
pub fn waits_for(db: State, user_id: Str, id: Str) -> List<Wait?> {
  claim if succeeds {
    db.games.row(id)?.market is some(final) and final.round > final.last_round
  }

  (game, _) = access.own_game(db, user_id, id)
  if not game.is_over() {
    fail calls.forbidden("The fates are sealed until the game is over.")
  }

  fates_of(db, id).map(it => it.wait)
}
