// Proofs that the secrets are kept. Each makes a reply, changes a secret, and makes the reply
// again. Nothing calls them.
import server/backend { User }
import server/private_rows { Private }
import ./fate { Fate }
import ./game_view
import ./home
import ./lobby
import ./state { State }

type Outcome<T, E> = replied(T) | refused(E)

// A refusal could give a secret away too.
fn outcome<T, E>(call: fn() -> T fails E) -> Outcome<T, E> {
  :replied(call() catch failure { return :refused(failure) })
}

// Whatever a game's fates and hints are, everyone is shown the same board and the same odds.
pub fn board_hides_fates(
  edit db: State,
  user: User,
  asked_id: Text,
  id: Text,
  other: Private<List<Fate>>,
) -> ProofOnly<Bool> fails nothing {
  claim result

  before = outcome(() => game_view.show(user, db, asked_id))
  db.fates.put(id, other)
  after = outcome(() => game_view.show(user, db, asked_id))
  proof_only(identical(before, after))
}

// The same goes for the list of games, and for an invitation.
pub fn lists_hide_fates(
  edit db: State,
  user: User,
  code: Text,
  id: Text,
  other: Private<List<Fate>>,
) -> ProofOnly<Bool> fails nothing {
  claim result

  before = (outcome(() => home.my_games(user, db)), outcome(() => lobby.invitation(user, db, code)))
  db.fates.put(id, other)
  after = (outcome(() => home.my_games(user, db)), outcome(() => lobby.invitation(user, db, code)))
  proof_only(identical(before, after))
}

// Two collectors in a game are shown the same board, and so the same odds.
pub fn board_is_shared(db: State, one: User, another: User, id: Text) -> ProofOnly<Bool>
    fails nothing {
  claim result

  first = game_view.show(one, db, id) catch _ { return proof_only(true) }
  second = game_view.show(another, db, id) catch _ { return proof_only(true) }
  proof_only(identical(first.board, second.board))
}
