// Proofs that the secrets are kept. Each makes a reply, changes a secret, and makes the reply
// again. Nothing calls them.
import server/backend { User }
import server/private_rows { Private }
import ./fate { Fate }
import ./game_view
import ./home
import ./lobby
import ./playing { sliced_by }
import ./state { State }

type Outcome<T, E> = replied(T) | refused(E)

// A refusal could give a secret away too.
fn outcome<T, E>(call: fn() -> T fails E) -> Outcome<T, E> {
  :replied(call() catch failure { return :refused(failure) })
}

// Whatever a game's fates and hints are, everyone is shown the same board and the same odds.
pub fn board_hides_fates(
  edit db: State,
  user: User,
  asked_id: Text,
  id: Text,
  other: Private<List<Fate>>,
) -> ProofOnly<Bool> fails nothing {
  claim result

  before = outcome(() => game_view.show(user, db, asked_id))
  db.fates.put(id, other)
  after = outcome(() => game_view.show(user, db, asked_id))
  proof_only(identical(before, after))
}

// The same goes for the list of games, and for an invitation.
pub fn lists_hide_fates(
  edit db: State,
  user: User,
  code: Text,
  id: Text,
  other: Private<List<Fate>>,
) -> ProofOnly<Bool> fails nothing {
  claim result

  before = (outcome(() => home.my_games(user, db)), outcome(() => lobby.invitation(user, db, code)))
  db.fates.put(id, other)
  after = (outcome(() => home.my_games(user, db)), outcome(() => lobby.invitation(user, db, code)))
  proof_only(identical(before, after))
}

// Two collectors in a game are shown the same board, and so the same odds.
pub fn board_is_shared(db: State, one: User, another: User, id: Text) -> ProofOnly<Bool>
    fails nothing {
  claim result

  first = game_view.show(one, db, id) catch _ { return proof_only(true) }
  second = game_view.show(another, db, id) catch _ { return proof_only(true) }
  proof_only(identical(first.board, second.board))
}

// Someone's list of hints tells them nothing but the hints for what they sliced: no fate, and
// nobody else's hint. That holds at every stage of a game, and after it.
pub fn hints_hide_the_rest(
  edit db: State,
  user: User,
  asked_id: Text,
  id: Text,
  one: List<Fate>,
  other: List<Fate>,
) -> ProofOnly<Bool> fails nothing {
  claim result

  db.fates.put(id, state.fates_row(one))
  before = outcome(() => playing.my_hints(user, db, asked_id))
  db.fates.put(id, state.fates_row(other))
  after = outcome(() => playing.my_hints(user, db, asked_id))

  spec own_hints_agree = every number: Int {
    if db.games.row(id) is some(game) and sliced_by(game, number) == :person(user.id) {
      one.get(number)?.quiet_wait == other.get(number)?.quiet_wait
    }
  }

  proof_only(if own_hints_agree { identical(before, after) })
}

// The list of fates tells nothing until the game is over, and even then gives away no hint.
pub fn ending_hides_hints(
  edit db: State,
  user: User,
  asked_id: Text,
  id: Text,
  one: List<Fate>,
  other: List<Fate>,
) -> ProofOnly<Bool> fails nothing {
  claim result

  db.fates.put(id, state.fates_row(one))
  before = outcome(() => playing.final_waits(user, db, asked_id))
  db.fates.put(id, state.fates_row(other))
  after = outcome(() => playing.final_waits(user, db, asked_id))

  spec may_see_waits = db.games.row(id) is some(game)
    and game.players.has(:person(user.id))
    and game.market is some(market)
    and market.round > market.last_round
  spec waits_agree = one.map(it => it.wait) == other.map(it => it.wait)
  proof_only(if waits_agree or not may_see_waits { identical(before, after) })
}
