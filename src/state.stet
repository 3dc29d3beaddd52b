// What the server saves, and the rules that it follows. Rows are held in memory, and each change is
// synced to a log on disk before the reply is sent.
import time
import server/members
import server/private_rows { Private }
import server/saved_state
import server/store
import ../share/naming { TypedName }
import ./bid_rules
import ./fate { Fate }
import ./game { Game }
import ./game_rules
import ./roles { Role }

pub data GameIndexes {
  player: store.Index<Text>,
  code: store.Index<Text>,
  due: store.Due,
  hosting: store.Index<(Text, time.Date)>,
}

pub GameIndexes is store.Indexes<Text, Game> {
  fn add_keys(edit self, _id: Text, game: Game) {
    claim every key: (Text, time.Date) {
      @hosting.has(key) == ((old @hosting).has(key) or key == (game.host_id, game.hosted_on))
    }

    @code.add_unique(game.code)
    @hosting.add((game.host_id, game.hosted_on))
    @due.add(game.computer_answers else game.computer_wakes else game.round_ends)
    for player in game.players {
      if player is :person(user_id) { @player.add(user_id) }
    }
  }
}

pub type Games = store.Table<Text, Game, store.InMemory, GameIndexes>

pub type State {
  // By user id. Show these to others, and not email addresses.
  pub names: store.Table<Text, TypedName> = store.Table(),
  pub games: Games = store.Table(),                                   // by id
  pub fates: store.Table<Text, Private<List<Fate>>> = store.Table(),  // by game id
}

// No user has this id.
pub const fates_owner = "dealer"

pub State is store.Tables

pub const database = saved_state.Database<State>.new()

// Users sign in with an email address that they've shown is theirs. Their session is in a cookie.
pub const store_options: saved_state.Options = saved_state.Options {
  members: members.Options {
    token_transport: :cookie,
    names: :confirmed_emails,
    // So that an admin who leaves can be removed by another. Any admin can then demote or disable
    // the rest.
    top_role: Role.admin.rank(),
  },
}

pub State is saved_state.Stored {
  keeps_members = true
  keeps_jobs = true
  staff_role = Role.staff.rank()  // The lowest rank for an export that takes `Staff`.

  // This runs after every change, whichever mutation, job or sign-up made it. If a rule is broken,
  // nothing is saved. state.tests breaks each one on purpose.
  fn rules(before: State, after: State, edit tx: saved_state.Tx) {
    // A new table won't compile until it's listed here, as a reminder to give it rules.
    State { names, games, fates } = after

    only_own_name = names.all_changes(before.names, (member_id, _, _) => member_id == tx.user_id)
    tx.guard_rule(
      "only staff can set someone else's name",
      only_own_name or tx.role >= Role.staff.rank(),
    )

    check_hosting(before.games, games, edit tx)
    check_seating(before.games, games, edit tx)
    check_deal(before.games, games, edit tx)
    check_result(before.games, games, edit tx)
    check_turns(before.games, games, edit tx)
    check_trading(before.games, games, edit tx)
    check_rounds(before.games, games, edit tx)
    check_bids(before.games, games, edit tx)

    // The fates' rules stay here. With no `proved require` of its own, this function would be
    // proved for any change at all, and not for those that the server makes.
    kept_fates = tx.keeps_rule("a fate never changes", fates.all_old_rows(before.fates, _ => false))
    proved require kept_fates

    is_half = fates.all_changes(before.fates, (_, _, sealed) => is_half_blue(sealed))
    kept_half = tx.keeps_rule("half of each basket is dealt to turn blue", is_half)
    proved require kept_half

    is_as_fated = games.all_changes(before.games, (id, _, game) => is_as_dealt(game, fates.get(id)))
    tx.guard_rule("a mushroom turns blue just when its fate says", is_as_fated)
    if not tx.skips_proof {
      proved require if before.is_valid() { is_as_fated }
    }
  }

  // The proof about colors starts from a valid State. These make sure of that, even if another
  // release saved its rows, since a start tests them all.
  fn invariants(before: State, after: State, edit checks: saved_state.Checks) {
    State { names: _, games, fates } = after

    games_agree = games.all_changes(before.games, (id, _, game) => is_as_dealt(game, fates.get(id)))
    fates_agree =
      fates.all_changes(before.fates, (id, _, sealed) => is_as_dealt(games.get(id), sealed))
    checks.guard_rule("saved colors agree with the fates", games_agree and fates_agree)
    proved require if before.is_valid() and checks.have_passed() { after.is_valid() }
  }
}

pub spec fn State.is_valid(self) -> Bool {
  every id: Text { is_as_dealt(@games.row(id), @fates.row(id)) }
}

pub proof fn new_state_is_valid() { claim State {}.is_valid() }

// The row that a game's fates are saved in.
pub fn fates_row(fates: List<Fate>) -> Private<List<Fate>> {
  claim if game_rules.half_turn_blue(fates) { is_half_blue(result) }

  Private(fates_owner, fates)
}

fn is_half_blue(sealed: Private<List<Fate>>?) -> Bool {
  row = sealed else return true
  row.read(private_rows.read_as(fates_owner)) is some(dealt) and game_rules.half_turn_blue(dealt)
}

fn is_as_dealt(game: Game?, sealed: Private<List<Fate>>?) -> Bool {
  market = game?.market else return true
  row = sealed else return false
  row.read(private_rows.read_as(fates_owner)) is some(dealt)
    and game_rules.colors_follow_fates(market, dealt)
}

// ## The rules about games, by subject

fn check_hosting(before: Games, after: Games, edit tx: saved_state.Tx) {
  // Games are kept in memory for good, so without a limit one account could fill the server.
  is_dated = after.all_new_values(before, game => game.hosted_on, day => day == time.date(tx.now))
  is_few = after.all_new_values(
    before,
    game => (game.host_id, game.hosted_on),
    key => after.count_by(it => it.hosting, key) <= 200,
  )

  kept_few = tx.keeps_rule("nobody hosts more than 200 games in a day", is_dated and is_few)
  proved require kept_few

  is_host = after.all_new_values(before, game => game.host_id, id => id == tx.user_id)
  kept_host = tx.keeps_rule("nobody hosts a game in someone else's name", is_host)
  proved require kept_host

  same_host = after.all_changes(before, (_, was, now) => game_rules.keeps_host(was, now))
  kept_same_host = tx.keeps_rule("a game keeps its host", same_host)
  proved require kept_same_host
}

fn check_seating(before: Games, after: Games, edit tx: saved_state.Tx) {
  is_chosen =
    after.all_changes(before, (_, was, now) => game_rules.seats_are_chosen(was, now, tx.user_id))
  kept_chosen =
    tx.keeps_rule("people seat themselves, and only the host unseats another", is_chosen)
  proved require kept_chosen

  is_arranged =
    after.all_changes(before, (_, was, now) => game_rules.only_host_arranges(was, now, tx.user_id))
  kept_arranged =
    tx.keeps_rule("only the host adds a computer, or changes the settings or the code", is_arranged)
  proved require kept_arranged

  one_seat =
    after.all_changes(before, (_, was, now) => game_rules.nobody_gains_a_second_seat(was, now))
  kept_one_seat = tx.keeps_rule("nobody has two seats in a game", one_seat)
  proved require kept_one_seat
}

fn check_deal(before: Games, after: Games, edit tx: saved_state.Tx) {
  by_host =
    after.all_changes(before, (_, was, now) => game_rules.only_host_decides(was, now, tx.user_id))
  kept_by_host = tx.keeps_rule("only the host deals or calls a game off", by_host)
  proved require kept_by_host

  equal_shares = after.all_changes(before, (_, was, now) => game_rules.deal_is_equal(was, now))
  kept_equal_shares =
    tx.keeps_rule("everyone is dealt ten coins and four whole mushrooms", equal_shares)
  proved require kept_equal_shares

  same_terms = after.all_changes(before, (_, was, now) => game_rules.deal_is_final(was, now))
  kept_same_terms = tx.keeps_rule("a dealt game keeps its seats and settings", same_terms)
  proved require kept_same_terms
}

fn check_result(before: Games, after: Games, edit tx: saved_state.Tx) {
  same_result = after.all_changes(before, (_, was, now) => game_rules.result_is_final(was, now))
  kept_same_result = tx.keeps_rule("a result never changes", same_result)
  proved require kept_same_result
}

fn check_turns(before: Games, after: Games, edit tx: saved_state.Tx) {
  own_turn =
    after.all_changes(before, (_, was, now) => game_rules.turn_is_own(was, now, tx.user_id))
  kept_own_turn = tx.keeps_rule(
    "each collector takes their own turn, once a round, or has their bid accepted",
    own_turn,
  )
  proved require kept_own_turn

  in_time = after.all_changes(before, (_, was, now) => game_rules.turn_is_in_time(was, now, tx.now))
  kept_in_time = tx.keeps_rule("no turn is taken after its round's deadline", in_time)
  proved require kept_in_time

  own_price = after.all_changes(before, (_, was, now) => game_rules.owners_set_prices(was, now))
  kept_own_price = tx.keeps_rule("only its owner prices a mushroom, in a turn", own_price)
  proved require kept_own_price

  own_slice = after.all_changes(before, (_, was, now) => game_rules.owners_slice_once(was, now))
  kept_own_slice = tx.keeps_rule("only its owner slices a mushroom, once, in a turn", own_slice)
  proved require kept_own_slice
}

// These overlap on purpose, and game_rules.stet says what each adds.
fn check_trading(before: Games, after: Games, edit tx: saved_state.Tx) {
  same_total = after.all_changes(before, (_, was, now) => game_rules.keeps_coins(was, now))
  kept_total = tx.keeps_rule("trading never makes or loses a coin", same_total)
  proved require kept_total

  own_coins =
    after.all_changes(before, (_, was, now) => game_rules.spends_only_own(was, now, tx.user_id))
  kept_own_coins = tx.keeps_rule("nobody spends another's coins", own_coins)
  proved require kept_own_coins

  is_paid = after.all_changes(before, (_, was, now) => game_rules.sales_are_paid(was, now))
  kept_paid =
    tx.keeps_rule("a mushroom is sold once, for its asking price or an accepted bid", is_paid)
  proved require kept_paid

  is_bought = after.all_changes(before, (_, was, now) => game_rules.trades_are_turns(was, now))
  kept_bought = tx.keeps_rule("only a purchase moves coins, and one mushroom", is_bought)
  proved require kept_bought
}

fn check_rounds(before: Games, after: Games, edit tx: saved_state.Tx) {
  ends_on_time =
    after.all_changes(before, (_, was, now) => game_rules.rounds_end_when_due(was, now, tx.now))
  kept_ends_on_time =
    tx.keeps_rule("a round ends when everyone has moved, or its time is up", ends_on_time)
  proved require kept_ends_on_time

  full_time =
    after.all_changes(before, (_, was, now) => game_rules.rounds_get_full_time(was, now, tx.now))
  kept_full_time = tx.keeps_rule("each round gets the time that the host chose", full_time)
  proved require kept_full_time

  last_round =
    after.all_changes(before, (_, was, now) => game_rules.last_round_moves_when_due(was, now))
  kept_last_round =
    tx.keeps_rule("a game finishes early just when it's set to, and has run dry", last_round)
  proved require kept_last_round
}

fn check_bids(before: Games, after: Games, edit tx: saved_state.Tx) {
  own_bid =
    after.all_changes(before, (_, was, now) => bid_rules.bid_is_own(was, now, tx.user_id, tx.now))
  kept_own_bid = tx.keeps_rule("people make their own bids, within the limits", own_bid)
  proved require kept_own_bid

  ends_by_rule = after.all_changes(
    before,
    (_, was, now) => bid_rules.bids_end_when_due(was, now, tx.user_id, tx.now),
  )
  kept_ends_by_rule =
    tx.keeps_rule("a bid keeps its terms, and ends just when the rules say", ends_by_rule)
  proved require kept_ends_by_rule

  are_good = after.all_changes(before, (_, was, now) => bid_rules.open_bids_stay_good(was, now))
  kept_good =
    tx.keeps_rule("each collector has one open bid at most, which can be accepted", are_good)
  proved require kept_good
}
