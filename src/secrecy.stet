// Proofs that the secrets are kept. Each makes a reply, changes a secret, and makes the reply
// again. Nothing calls them.
import calls { CallError }
import error
import server/backend { Tx, User }
import server/private_rows { Private }
import ./bidding
import ./dealer
import ./fate { Fate }
import ./game { Game }
import ./game_view
import ./home
import ./lobby
import ./market { Move, Specimen }
import ./playing { Deal, sliced_by }
import ./rounds
import ./state { State }

type Outcome<T, E> = replied(T) | refused(E)

// A refusal could give a secret away too.
fn outcome<T, E>(call: fn() -> T fails E) -> Outcome<T, E> {
  :replied(call() catch failure { return :refused(failure) })
}

// Whatever a game's fates and hints are, everyone is shown the same board and the same odds.
pub fn board_hides_fates(
  edit db: State,
  user: User,
  asked_id: Text,
  id: Text,
  other: Private<List<Fate>>,
) -> ProofOnly<Bool> fails nothing {
  claim result

  before = outcome(() => game_view.show(user, db, asked_id))
  db.fates.put(id, other)
  after = outcome(() => game_view.show(user, db, asked_id))
  proof_only(identical(before, after))
}

// The same goes for the list of games, and for an invitation.
pub fn lists_hide_fates(
  edit db: State,
  user: User,
  code: Text,
  id: Text,
  other: Private<List<Fate>>,
) -> ProofOnly<Bool> fails nothing {
  claim result

  before = (outcome(() => home.my_games(user, db)), outcome(() => lobby.invitation(user, db, code)))
  db.fates.put(id, other)
  after = (outcome(() => home.my_games(user, db)), outcome(() => lobby.invitation(user, db, code)))
  proof_only(identical(before, after))
}

// Two collectors in a game are shown the same board, and so the same odds.
pub fn board_is_shared(db: State, one: User, another: User, id: Text) -> ProofOnly<Bool>
    fails nothing {
  claim result

  first = game_view.show(one, db, id) catch _ { return proof_only(true) }
  second = game_view.show(another, db, id) catch _ { return proof_only(true) }
  proof_only(identical(first.board, second.board))
}

// Someone's list of hints tells them nothing but the hints for what they sliced: no fate, and
// nobody else's hint. That holds at every stage of a game, and after it.
pub fn hints_hide_the_rest(
  edit db: State,
  user: User,
  asked_id: Text,
  id: Text,
  one: List<Fate>,
  other: List<Fate>,
) -> ProofOnly<Bool> fails nothing {
  claim result

  db.fates.put(id, state.fates_row(one))
  before = outcome(() => playing.my_hints(user, db, asked_id))
  db.fates.put(id, state.fates_row(other))
  after = outcome(() => playing.my_hints(user, db, asked_id))

  spec own_hints_agree = every number: Int {
    if db.games.row(id) is some(game) and sliced_by(game, number) == :person(user.id) {
      one.get(number)?.quiet_wait == other.get(number)?.quiet_wait
    }
  }

  proof_only(if own_hints_agree { identical(before, after) })
}

// The list of fates tells nothing until the game is over, and even then gives away no hint.
pub fn ending_hides_hints(
  edit db: State,
  user: User,
  asked_id: Text,
  id: Text,
  one: List<Fate>,
  other: List<Fate>,
) -> ProofOnly<Bool> fails nothing {
  claim result

  db.fates.put(id, state.fates_row(one))
  before = outcome(() => playing.final_waits(user, db, asked_id))
  db.fates.put(id, state.fates_row(other))
  after = outcome(() => playing.final_waits(user, db, asked_id))

  spec may_see_waits = db.games.row(id) is some(game)
    and game.players.has(:person(user.id))
    and game.market is some(market)
    and market.round > market.last_round
  spec waits_agree = one.map(it => it.wait) == other.map(it => it.wait)
  proof_only(if waits_agree or not may_see_waits { identical(before, after) })
}

// Whatever fates are drawn, a deal leaves the same games and names. So it copies none of them
// there.
pub fn deal_hides_fates(
  db: State,
  user: User,
  edit tx: Tx,
  one: Deal,
  other: Deal,
) -> ProofOnly<Bool> fails nothing {
  claim if one.id == other.id and one.seen == other.seen { result }

  var first = copy db, second = copy db

  // allow(lost-edit): this is a dry run.
  first_reply = outcome(() => one.save(user, edit first, edit tx))

  // allow(lost-edit): so is this.
  second_reply = outcome(() => other.save(user, edit second, edit tx))
  proof_only(
    identical(first_reply, second_reply) and every key: Text {
      first.games.row(key) == second.games.row(key)
        and first.names.row(key) == second.names.row(key)
    }
  )
}

// The two requests that record a turn, and so may end a round.
pub type TurnRequest = own_move(round: Size, move: Move) | acceptance(bid_id: Int)

// Whether a turn is refused, and why, doesn't depend on any fate or hint. Nor does the game that it
// leaves, apart from its mushrooms if it ends the round.
pub fn turns_hide_fates(
  db: State,
  edit tx: Tx,
  id: Text,
  request: TurnRequest,
  one: List<Fate>,
  other: List<Fate>,
) -> ProofOnly<Bool> fails nothing {
  claim result

  (first_refusal, first) = try_turn(copy db, edit tx, id, request, one)
  (second_refusal, second) = try_turn(copy db, edit tx, id, request, other)

  proof_only(
    identical(first_refusal, second_refusal) and look_alike(db.games.row(id), first, second)
  )
}

// Compares two games that `before` could become. If its round has ended, their mushrooms may
// differ, and so may their last round. The saved rules then tie the mushrooms to the turn that was
// taken and to which ones were due to turn, and the last round to the colors.
spec fn look_alike(before: Game?, first: Game?, second: Game?) -> Bool {
  if first?.market?.round == before?.market?.round { return first == second }
  first is some(one)
    and second is some(other)
    and Game { ..one, market: none } == Game { ..other, market: none }
    and one.market?.round == other.market?.round
    and one.market?.coins == other.market?.coins
    and one.market?.turns == other.market?.turns
    and one.market?.bids == other.market?.bids
    and one.market?.has_bonus == other.market?.has_bonus
}

type TurnRefusal = by_game(CallError) | by_store(error.Error)

// Takes a turn in a game that has these fates. Returns any refusal, and the game afterward.
fn try_turn(
  take db: State,
  edit tx: Tx,
  id: Text,
  request: TurnRequest,
  fates: List<Fate>,
) -> (TurnRefusal?, Game?) {
  // allow(lost-edit): this is a dry run.
  db.fates.put(id, state.fates_row(fates))
  match request {
    :own_move(round, move) => playing.take_turn(edit db, edit tx, id, round, move)
    :acceptance(bid_id) => bidding.accept(edit db, edit tx, id, bid_id)
  } catch refusal {
    match refusal {
      CallError(reason) => return (:by_game(reason), db.games.get(id))
      error.Error(reason) => return (:by_store(reason), db.games.get(id))
    }
  }

  (none, db.games.get(id))
}

// The same goes for the timekeeper, so a computer's move owes nothing to a fate or a hint.
pub fn timekeeper_hides_fates(
  db: State,
  edit tx: Tx,
  id: Text,
  one: List<Fate>,
  other: List<Fate>,
) -> ProofOnly<Bool> fails nothing {
  claim result

  first = try_moving_on(copy db, edit tx, id, one)
  second = try_moving_on(copy db, edit tx, id, other)
  proof_only(look_alike(db.games.row(id), first, second))
}

// Wakes the timekeeper for a game that has these fates, and returns the game afterward.
fn try_moving_on(take db: State, edit tx: Tx, id: Text, fates: List<Fate>) -> Game? {
  // allow(lost-edit): this is a dry run.
  db.fates.put(id, state.fates_row(fates))
  rounds.move_on(edit db, edit tx, id)
  db.games.get(id)
}

// The end of a round, by a turn or by the clock, shows which mushrooms turn, and nothing more. So
// finishing early, or playing on, gives no other fate away.
pub fn round_end_shows_only_colors(
  edit db: State,
  id: Text,
  game: Game,
  now: Moment,
  one: List<Fate>,
  other: List<Fate>,
) -> ProofOnly<Bool> fails nothing {
  claim result

  var first = copy game, second = copy game
  db.fates.put(id, state.fates_row(one))
  dealer.end_round(db, id, edit first, now)
  db.fates.put(id, state.fates_row(other))
  dealer.end_round(db, id, edit second, now)

  spec same_ones_turn = if game.market is some(market) {
    every number, specimen in market.specimens {
      is_due(specimen, one.get(number), market.round)
        == is_due(specimen, other.get(number), market.round)
    }
  }

  prove if same_ones_turn and first.market is some(a) and second.market is some(b) {
    a.specimens.size == b.specimens.size
      and every number, specimen in a.specimens { specimen == b.specimens[number] }
  }

  proof_only(if same_ones_turn { first == second })
}

spec fn is_due(specimen: Specimen, dealt: Fate?, round: Size) -> Bool {
  specimen.slice is some(slice) and dealt?.wait is some(wait) and slice.round + wait == round
}
