// Dealing a game, and playing it.
import calls
import server/backend { After, Tx, User }
import ../share/terms { basket_size, fewest_collectors, most_collectors }
import ./access
import ./dealer
import ./fate { Fate, Hint, Wait }
import ./game { Game, Player }
import ./game_rules
import ./market { Market, Move, Turn }
import ./rounds
import ./seating
import ./state { State }

// `seen` are the collectors that the host saw, so nobody slips in as they press the button.
// A transaction can't draw random numbers, so this draws enough for a full table.
export mutation deal(_user: User, id: Text, seen: List<Player>) -> After<Deal, ()> {
  After(Deal { id, seen, fates: fate.draw_fates(most_collectors) })
}

pub type Deal { pub readonly id: Text, pub readonly seen: List<Player>, fates: List<Fate> }
  claim @fates.size == most_collectors * basket_size and game_rules.half_turn_blue(@fates)

pub Deal is backend.Change {
  fn save(self, _user: User, edit db: State, edit tx: Tx) {
    claim if succeeds { db.games.row(@id)?.players == @seen }

    var game = access.game_to_arrange(db, tx.user_id, @id)
    count = game.players.size
    if game.players != @seen { fail seating.changed() }
    if count < fewest_collectors { fail calls.invalid("It takes two collectors to trade.") }

    game.market = Market(count, game.settings.last_round, game.settings.has_bonus)
    game.restart_clock(tx.now)
    dealer.seal(edit db, @id, @fates[..count * basket_size])
    db.games.put(@id, game)
  }
}

// `round` is the one that the collector was looking at.
export mutation take_turn(edit db: State, edit tx: Tx, id: Text, round: Size, move: Move) {
  // What's saved is the move that was sent, with its price, in the round that it was meant for.
  claim if succeeds {
    old db.games.row(id)?.market is some(before)
      and db.games.row(id)?.market is some(after)
      and after.turns.get(before.turns.size) is some(turn)
      and turn.round == round
      and turn.move == move
  }

  // The game never refuses a turn that its rules allow, if it comes in time.
  claim if old db.games.row(id) is some(game)
      and game.market is some(market)
      and game_rules.are_distinct(game.players)
      and game.round_ends is some(deadline)
      and tx.now < deadline {
    every seat, player in game.players {
      if player == :person(tx.user_id) and market.allows(Turn { round, seat, move }) {
        never fails calls.CallError
      }
    }
  }

  (game, seat) = access.own_game(db, tx.user_id, id)
  rounds.play_turn(edit db, id, game, Turn { round, seat, move }, tx.now) catch refusal {
    fail calls.invalid(refusal.message)
  }
}

export query my_hints(user: User, db: State, id: Text) -> List<Hint> {
  // A collector is never refused, and gets a hint for just those mushrooms that they sliced.
  claim succeeds == access.has_seat(db, user.id, id)
  claim if succeeds and db.games.row(id) is some(game) {
    every hint in result { sliced_by(game, hint.number) == :person(user.id) }
  }

  claim if succeeds and db.games.row(id) is some(game) and game_rules.are_distinct(game.players) {
    every number: Int {
      if sliced_by(game, number) == :person(user.id) {
        any hint in result { hint.number == number }
      }
    }
  }

  // No mushroom is ever seen to turn in the round that its hint ruled out.
  claim if succeeds and db.is_valid() and db.games.row(id)?.market is some(market) {
    every hint in result {
      (market.specimens[hint.number].blue_in else 0) != hint.quiet_round
    }
  }

  dealer.hints_for(db, user.id, id)
}

pub spec fn sliced_by(game: Game, number: Int) -> Player? {
  market = try game.market
  slice = try market.specimens.get(number)?.slice
  game.players.get(slice.slicer)
}

export query final_waits(user: User, db: State, id: Text) -> List<Wait?> {
  // A game's collectors get its fates once it's over, and nobody else ever does.
  claim succeeds
    == (access.has_seat(db, user.id, id)
      and db.games.row(id)?.market is some(final)
      and final.round > final.last_round)

  dealer.waits_for(db, user.id, id)
}
