// These tests break each rule in `State.rules` on purpose. The mutations never do, so nothing else
// would notice if a rule were weakened or removed. Rules overlap, so each test names the one that
// it expects to be broken first.
import ../share/terms { LastRound }
import ./bids { Bid, Status }
import ./fate { fates_of }
import ./game { Player, Settings }
import ./market { Market, Move, Seat, Slice, Specimen, Turn, play_move }

fn anns_game(code: Str = "AAAAAA") -> Game {
  Game {
    host_id: "ann",
    code,
    settings: Settings { title: "Foray", last_round: 4, pace: :relaxed },
    players: [:person("ann"), :person("bo"), :computer("Toad")],
  }
}

fn sealed(anns_waits: [Int]) -> Private<List<Fate>> {
  Private(fates_owner, fates_of(anns_waits) + fates_of([1, 1, 0, 0, 1, 1, 0, 0]))
}

// The games in play began their round at `start`, which is also when an edit is made, by default.
const start = Moment.epoch()
const deadline = start + 3m

// Ann sliced her first mushroom in the round before, and is asking 4 coins for it. It's due to turn
// as this round ends. She's asking the same for her last one.
fn add_dealt_game(edit current: State, id: Str, round: Size, passed: [Seat] = []) {
  var market = Market(3, 4)
  market.round = round
  market.turns = passed.map(seat => Turn { round, seat, move: :pass })
  market.specimens[0].slice = Slice { round: round - 1, slicer: 0 }
  market.specimens[0].price = 4
  market.specimens[3].price = 4
  round_ends = if round <= 4 { some(deadline) } else { none }
  current.games.insert(id, Game { ..anns_game(id), market, round_ends })
  current.fates.insert(id, sealed([1, 1, 0, 0]))
}

// Bo has bid 2 for Ann's second mushroom, after a bid of 6 that she declined.
const bos_bid = Bid { round: 2, bidder: 1, number: 1, seller: 0, amount: 2 }

fn add_game_with_bids(edit current: State) {
  add_dealt_game(edit current, "bidding", 2)
  _ = current.games.update("bidding", game => {
    game.hosted_on = time.date(start + 48h)
    if edit game.market is some(market) {
      market.bids = [Bid { ..bos_bid, amount: 6, status: :declined }, bos_bid]
    }
  })
}

// Returns the first rule that `user_id` breaks by this edit, starting from a State in which Ann has
// a game that's waiting, three in play and one that's over.
fn broken_by(
  user_id: Str,
  role: Int = 0,
  time: Moment = start,
  make_edit: fn(edit State),
) -> Text? {
  var before = State {}
  before.games.insert("waiting", anns_game())
  add_dealt_game(edit before, "in play", 2)
  add_dealt_game(edit before, "Ann to move", 2, passed: [1, 2])
  add_game_with_bids(edit before)
  add_dealt_game(edit before, "over", 5)
  var after = copy before, tx = saved_state.fake_tx(user_id, time, role)
  make_edit(edit after)
  saved_state.run_rules(before, after, edit tx)
  tx.broken_rule.map(broken => "{broken.text()}")
}

test "only staff can set someone else's name" {
  rule = "only staff can set someone else's name"
  expect broken_by("ann", current => current.names.put("ann", "Ann")) is none
  expect broken_by("bo", current => current.names.put("ann", "Ann")) == rule
  expect broken_by("bo", Role.staff.rank(), current => current.names.put("ann", "Ann")) is none
}

test "nobody hosts a game in someone else's name" {
  rule = "nobody hosts a game in someone else's name"
  hosted = Game { ..anns_game("BBBBBB"), players: [] }
  expect broken_by("ann", current => current.games.put("new", hosted)) is none
  expect broken_by("bo", current => current.games.put("new", hosted)) == rule
}

// Ann hosted four of the games that are there at `start`.
test "nobody hosts more than 200 games in a day" {
  rule = "nobody hosts more than 200 games in a day"
  (count, now, dated) = (each(196, 197), each(start, start + 24h), each(start, start + 24h))
  broken = broken_by("ann", time: now, current => {
    for number in 0..count {
      game = Game { ..anns_game("{number}"), players: [], hosted_on: time.date(dated) }
      current.games.insert(game.code, game)
    }
  })

  is_allowed = dated == now and (count == 196 or now > start)
  expect if is_allowed { broken is none } else { broken == rule }
}

fn broken_in_game(user_id: Str, id: Str, make_edit: fn(edit Game)) -> Text? {
  broken_by(user_id, current => { _ = current.games.update(id, game => make_edit(edit game)) })
}

fn broken_in_market(user_id: Str, id: Str = "in play", make_edit: fn(edit Market)) -> Text? {
  broken_at(start, user_id, id, make_edit)
}

// Edits a market at `time`, and starts its clock again if that changed the round.
fn broken_at(time: Moment, user_id: Str, id: Str = "in play", make_edit: fn(edit Market)) -> Text? {
  broken_by(user_id, time: time, current => {
    _ = current.games.update(id, game => {
      round = game.market?.round
      if edit game.market is some(market) { make_edit(edit market) }
      if game.market?.round != round { game.round_ends = time + 3m }
    })
  })
}

fn end_round_2(edit market: Market) {
  market.round = 3
  market.specimens[0].blue_in = 2
  market.specimens[0].price = none
}

fn make_move(edit market: Market, seat: Seat, move: Move) {
  play_move(edit market, seat, move) catch _ { panic("the move was refused") }
}

test "people seat themselves, and only the host unseats another" {
  rule = "people seat themselves, and only the host unseats another"
  expect broken_in_game("di", "waiting", game => game.players.push(:person("di"))) is none
  expect broken_in_game("ann", "waiting", game => game.players.push(:person("di"))) == rule
  expect broken_in_game(each("ann", "bo"), "waiting", game => game.players.remove_range(1, 2))
    is none
  expect broken_in_game("di", "waiting", game => game.players.remove_range(1, 2)) == rule
}

test "a game keeps its host, and nobody has two seats in it" {
  expect broken_in_game("bo", "waiting", game => { game.host_id = "bo" }) == "a game keeps its host"
  expect broken_in_game("bo", "waiting", game => game.players.push(:person(each("ann", "bo"))))
    == "nobody has two seats in a game"
}

test "only the host adds a computer, or changes the settings or the code" {
  rule = "only the host adds a computer, or changes the settings or the code"
  user_id = each("ann", "bo", "di")
  broken = broken_in_game(user_id, "waiting", game => match each(0..3) {
    0 => game.players.push(:computer("Vole"))
    1 => { game.settings.last_round = 16 }
    else => { game.code = "BBBBBB" }
  })

  expect if user_id == "ann" { broken is none } else { broken == rule }
}

fn broken_by_deal(user_id: Str, anns_waits: [Int], market: Market = Market(3, 4)) -> Text? {
  broken_by(user_id, current => {
    current.games.put("waiting", Game { ..anns_game(), market, round_ends: deadline })
    current.fates.insert("waiting", sealed(anns_waits))
  })
}

test "only the host deals or calls a game off" {
  rule = "only the host deals or calls a game off"
  expect broken_by_deal("ann", [1, 2, 0, 0]) is none
  expect broken_by_deal("bo", [1, 2, 0, 0]) == rule
  expect broken_by("ann", current => current.games.remove("waiting")) is none
  expect broken_by("bo", current => current.games.remove("waiting")) == rule
}

test "everyone is dealt ten coins and four whole mushrooms" {
  var market = Market(3, 4)
  match each(0..9) {
    0 => market.coins = [11, 9, 10]
    1 => market.coins.push(10)
    2 => market.specimens[4].owner = 0
    3 => market.specimens[4].price = 1
    4 => market.round = 2
    5 => market.last_round = 5
    6 => market.has_bonus = true
    7 => market.bids = [bos_bid]
    else => record(edit market, 1, :pass)
  }

  expect broken_by_deal("ann", [1, 2, 0, 0], market)
    == "everyone is dealt ten coins and four whole mushrooms"
}

test "a game is dealt to two to six collectors" {
  count = Size(each(1, 2, 6, 7))
  broken = broken_by("ann", current => {
    players = List.filled_by(count, seat => Player.computer("Toad {seat}"))
    game = Game { ..anns_game(), players, market: Market(count, 4), round_ends: deadline }
    current.games.put("waiting", game)
    current.fates.insert("waiting", Private(fates_owner, fate.draw_fates(count)))
  })

  rule = "everyone is dealt ten coins and four whole mushrooms"
  expect if count is 2 | 6 { broken is none } else { broken == rule }
}

test "a dealt game keeps its seats and settings" {
  rule = "a dealt game keeps its seats and settings"
  expect broken_by("ann", current => current.games.remove("in play")) == rule
  expect broken_in_game("ann", "in play", game => game.players.swap(0, 1)) == rule
  expect broken_in_game("ann", "in play", game => { game.settings.pace = :brisk }) == rule
  expect broken_in_game("ann", "in play", game => { game.settings.finishes_early = true }) == rule
  expect broken_in_market("ann", market => { market.has_bonus = true }) == rule
  expect broken_in_market("ann", market => market.coins.push(0)) == rule
  expect broken_in_market("ann", market => market.specimens.push(Specimen { owner: 0 })) == rule
}

test "each collector takes their own turn, once a round" {
  rule = "each collector takes their own turn, once a round, or has their bid accepted"
  (user_id, seat) = (each("ann", "bo", ""), each(0, 1, 2))
  broken = broken_in_market(user_id, market => make_move(edit market, seat, :pass))
  expect if user_id == ["ann", "bo", ""][seat] { broken is none } else { broken == rule }

  passing = Turn { round: 2, seat: 0, move: :pass }
  expect broken_in_market("ann", market => market.turns.extend([passing, passing])) == rule
  expect broken_in_market("ann", market => market.turns.push(Turn { ..passing, round: 3 })) == rule
  expect broken_in_market("bo", "Ann to move", market => record(edit market, 1, :pass)) == rule
  expect broken_in_market("bo", "Ann to move", market => market.turns.remove_range(0, 1)) == rule
}

test "no coin is made or lost, and nobody spends another's" {
  expect broken_in_market("ann", market => { market.coins = [each(9, 11), 10, 10] })
    == "trading never makes or loses a coin"
  expect broken_in_market("ann", market => { market.coins = [11, 9, 10] })
    == "nobody spends another's coins"
}

test "a mushroom is sold once, for its asking price" {
  rule = "a mushroom is sold once, for its asking price or an accepted bid"
  expect broken_in_market("bo", market => make_move(edit market, 1, :buy(0, 0, 4))) is none
  expect broken_in_market("bo", market => { market.specimens[1].owner = 1 }) == rule
  expect broken_in_market("bo", market => {
    make_move(edit market, 1, :buy(0, 0, 4))
    if each(true, false) { market.coins = [13, 7, 10] } else { market.specimens[0].price = 4 }
  }) == rule
}

// Records a turn without carrying it out.
fn record(edit market: Market, seat: Seat, move: Move) {
  market.turns.push(Turn { round: market.round, seat, move })
}

test "only its owner prices a mushroom, in a turn" {
  rule = "only its owner prices a mushroom, in a turn"
  for move in [Move.ask(0, 6), :ask(1, 2), :withdraw(0)] {
    expect broken_in_market("ann", market => make_move(edit market, 0, move)) is none
    expect broken_in_market("ann", market => record(edit market, 0, move)) == rule
  }

  expect broken_in_market("ann", market => { market.specimens[0].price = 1 }) == rule
  expect broken_in_market("ann", market => { market.specimens[0].price = none }) == rule
  expect broken_in_market("bo", market => {
    record(edit market, 1, :ask(0, 1))
    market.specimens[0].price = 1
  }) == rule

  expect broken_in_market("bo", market => {
    record(edit market, 1, :withdraw(0))
    market.specimens[0].price = none
  }) == rule

  expect broken_in_market("ann", market => {
    make_move(edit market, 0, :ask(1, 2))
    market.specimens[2].price = 2
  }) == rule

  // A blue mushroom isn't left on sale at the price of a pale one.
  expect broken_at(deadline, "", market => {
    market.round = 3
    market.specimens[0].blue_in = 2
  }) == rule
}

test "only its owner slices a mushroom, once, in a turn" {
  rule = "only its owner slices a mushroom, once, in a turn"
  (by_ann, by_bo) = (Slice { round: 2, slicer: 0 }, Slice { round: 2, slicer: 1 })
  expect broken_in_market("ann", market => make_move(edit market, 0, :slice(1))) is none
  expect broken_in_market("ann", market => record(edit market, 0, :slice(1))) == rule
  expect broken_in_market("ann", market => { market.specimens[1].slice = by_ann }) == rule
  expect broken_in_market("ann", market => { market.specimens[0].slice = none }) == rule
  expect broken_in_market("bo", market => {
    record(edit market, 1, :slice(1))
    market.specimens[1].slice = by_bo
  }) == rule

  // A second slice, a slice in Bo's name, and one that's dated early.
  for (number, slice) in [(0, by_ann), (1, by_bo), (1, Slice { round: 1, slicer: 0 })] {
    expect broken_in_market("ann", market => {
      record(edit market, 0, :slice(number))
      market.specimens[number].slice = slice
    }) == rule
  }

  // A buyer doesn't become the slicer, which would give them the hint.
  expect broken_in_market("bo", market => {
    make_move(edit market, 1, :buy(0, 0, 4))
    market.specimens[0].slice = Slice { round: 1, slicer: 1 }
  }) == rule
}

test "only a purchase moves coins, and one mushroom" {
  rule = "only a purchase moves coins, and one mushroom"

  // A gift, with a turn or without one.
  expect broken_in_market("bo", market => {
    if each(true, false) { make_move(edit market, 1, :pass) }
    market.coins = [14, 6, 10]
  }) == rule

  // A purchase that uses no turn, and one that's recorded as something else.
  for recorded in [none, some(Move.pass), :buy(3, 0, 4), :buy(0, 0, 3), :buy(0, 2, 4)] {
    expect broken_in_market("bo", market => {
      make_move(edit market, 1, :buy(0, 0, 4))
      market.turns.clear()
      if recorded is some(move) { record(edit market, 1, move) }
    }) == rule
  }

  // Two mushrooms for one payment, none for a payment, and a turn that gets nothing.
  expect broken_in_market("bo", market => {
    make_move(edit market, 1, :buy(0, 0, 4))
    market.specimens[3] = Specimen { owner: 1 }
  }) == rule

  expect broken_in_market("bo", market => {
    record(edit market, 1, :buy(0, 0, 4))
    if each(true, false) { market.coins = [14, 6, 10] }
  }) == rule
}

fn accept_bos_bid(edit market: Market) {
  bids.accept(edit market, 0, 1) catch _ { panic("the answer was refused") }
}

test "only the owner accepts a bid, while it's open, and it takes just its bidder's turn" {
  rule = "each collector takes their own turn, once a round, or has their bid accepted"
  expect broken_in_market("ann", "bidding", accept_bos_bid) is none
  expect broken_in_market(each("bo", ""), "bidding", accept_bos_bid) == rule
  cases: List<(Seat, Int)> = [(1, 0), (1, 2), (0, 1), (2, 1)]
  for (seat, bid_id) in cases {
    expect broken_in_market(
      "ann",
      "bidding",
      market => record(edit market, seat, :accepted_bid(bid_id)),
    ) == rule
  }
}

test "an accepted bid moves just its amount and its mushroom, in time" {
  sold_once = "a mushroom is sold once, for its asking price or an accepted bid"
  cases: List<(List<Size>, Str)> = [
    ([16, 4, 10], "nobody spends another's coins"),
    ([12, 10, 8], "nobody spends another's coins"),
    ([11, 9, 10], sold_once),
  ]

  for (coins, rule) in cases {
    expect broken_in_market("ann", "bidding", market => {
      accept_bos_bid(edit market)
      market.coins = coins
    }) == rule
  }

  expect broken_in_market("ann", "bidding", market => {
    accept_bos_bid(edit market)
    market.specimens[2].owner = 1
  }) == sold_once

  expect broken_in_market("ann", "bidding", market => {
    accept_bos_bid(edit market)
    market.specimens[1].owner = 0
  }) == "only a purchase moves coins, and one mushroom"

  expect broken_at(deadline, "ann", "bidding", accept_bos_bid)
    == "no turn is taken after its round's deadline"
}

test "people make their own bids, within the limits" {
  rule = "people make their own bids, within the limits"
  expect broken_in_market("bo", market => market.bids.push(bos_bid)) is none
  expect broken_in_market("ann", market => market.bids.push(bos_bid)) == rule
  expect broken_in_market("", market => market.bids.push(Bid { ..bos_bid, bidder: 2 })) == rule
  expect broken_in_market("bo", market => market.bids.extend([bos_bid, bos_bid])) == rule
  expect broken_in_market("bo", "Ann to move", market => market.bids.push(bos_bid)) == rule
  expect broken_in_market("bo", "bidding", market => market.bids.clear()) == rule
  expect broken_at(deadline, "bo", market => market.bids.push(bos_bid)) == rule
  expect broken_in_market("bo", market => {
    market.bids.push(bos_bid)
    record(edit market, 1, :pass)
  }) == rule

  for bid in [
    Bid { ..bos_bid, round: 3 },
    Bid { ..bos_bid, seller: 2 },
    Bid { ..bos_bid, status: :accepted },
    Bid { ..bos_bid, number: 4, seller: 1 },
    Bid { ..bos_bid, number: 0, amount: 4 },
  ] {
    expect broken_in_market("bo", market => market.bids.push(bid)) == rule
  }

  var market = Market(3, 4)
  market.round = 2
  (coins, earlier) = (Size(each(1, 2)), each(2, 3))
  market.coins[1] = coins
  market.bids = List.filled(earlier, Bid { ..bos_bid, status: :withdrawn })
  expect bid_rules.may_bid(market, bos_bid) == (coins == 2 and earlier == 2)
}

test "a bid keeps its terms, and ends just when the rules say" {
  rule = "a bid keeps its terms, and ends just when the rules say"
  for status in Status.all {
    for user_id in ["ann", "bo"] {
      broken = broken_in_market(user_id, "bidding", market => { market.bids[1].status = status })
      is_allowed = status is :open
        or status == if user_id == "ann" { :declined } else { :withdrawn }
      expect if is_allowed { broken is none } else { broken == rule }
    }
  }

  expect broken_at(deadline, "ann", "bidding", market => { market.bids[1].status = :declined })
    == rule
  expect broken_in_market("ann", "bidding", market => { market.bids[1].amount = 9 }) == rule
  expect broken_in_market("ann", "bidding", market => { market.bids[0].status = :open }) == rule

  // Each of these has to end Bo's bid.
  expect broken_in_market("bo", "bidding", market => record(edit market, 1, :pass)) == rule
  expect broken_in_market("bo", "bidding", market => market.bids.push(bos_bid)) == rule
  expect broken_at(deadline, "", "bidding", end_round_2) == rule
  expect broken_in_market("ann", "bidding", market => {
    if each(true, false) {
      make_move(edit market, 0, :slice(1))
    } else {
      accept_bos_bid(edit market)
    }

    market.bids[1].status = :open
  }) == rule
}

// The other rules leave no way to break this one, so it's called directly.
test "each collector has one open bid at most, which can be accepted" {
  var market = Market(3, 4)
  market.round = 2
  market.bids = [bos_bid]
  before = Game { ..anns_game(), market }
  expect bid_rules.open_bids_stay_good(before, before)
  match each(0..5) {
    0 => market.bids.push(bos_bid)
    1 => market.coins[1] = 1
    2 => market.specimens[1].owner = 2
    3 => market.round = 3
    else => record(edit market, 1, :pass)
  }

  expect not bid_rules.open_bids_stay_good(before, Game { ..before, market })
}

test "no turn is taken after its round's deadline" {
  rule = "no turn is taken after its round's deadline"
  expect broken_at(deadline - 1ms, "bo", market => record(edit market, 1, :pass)) is none
  expect broken_at(deadline, "bo", market => record(edit market, 1, :pass)) == rule
}

test "a round ends when everyone has moved, or its time is up" {
  rule = "a round ends when everyone has moved, or its time is up"
  expect broken_at(deadline, "", end_round_2) is none
  expect broken_at(deadline - 1ms, each("", "ann"), end_round_2) == rule
  expect broken_at(deadline, "", market => { market.round = each(1, 4) }) == rule

  // Ann's is the last turn of the round in one game, and the first in the other.
  (id, round_ends) = (each("Ann to move", "in play"), each(true, false))
  broken = broken_at(start + 1m, "ann", id, market => {
    record(edit market, 0, :pass)
    if round_ends { end_round_2(edit market) }
  })

  expect if round_ends == (id == "Ann to move") { broken is none } else { broken == rule }
}

test "each round gets the time that the host chose" {
  rule = "each round gets the time that the host chose"
  for round_ends in [none, some(deadline - 1s), deadline + 1s] {
    expect broken_in_game("ann", "in play", game => { game.round_ends = round_ends }) == rule
    expect broken_in_game("ann", "Ann to move", game => {
      if edit game.market is some(market) {
        record(edit market, 0, :pass)
        end_round_2(edit market)
      }

      game.round_ends = round_ends
    }) == rule
  }
}

const last_round_rule = "a game finishes early just when it's set to, and has run dry"

// Two of each species were sliced, in rounds 1 and 2. Most were blue by round 4, but Ann's second
// has this wait.
fn add_drying_game(
  edit current: State,
  finishes_early: Bool,
  wait: Int,
  round: Size,
  last: LastRound,
) {
  var market = Market(3, last)
  market.round = round
  for number, edit specimen in market.specimens {
    if number % 4 >= 2 { continue }
    slice = Slice { round: number % 4 + 1, slicer: specimen.owner }
    turns_in: Size = slice.round + (if number == 1 { wait } else { 1 })
    specimen.slice = slice
    if turns_in < round { specimen.blue_in = turns_in }
  }

  settings = Settings { ..anns_game().settings, last_round: 12, finishes_early }
  round_ends = if round <= last { some(start + 3m * round) } else { none }
  current.games.put("drying", Game { ..anns_game(), settings, market, round_ends })
}

// Returns the first rule that's broken if such a game goes from one round and last round to
// another, as a round's time runs out.
fn broken_by_drying(
  finishes_early: Bool,
  wait: Int,
  from: (Size, LastRound),
  to: (Size, LastRound),
) -> Text? {
  var before = State {}
  before.fates.insert("drying", sealed([1, wait, 0, 0]))
  var after = copy before, tx = saved_state.fake_tx("", start + 3m * from.0)
  add_drying_game(edit before, finishes_early, wait, from.0, from.1)
  add_drying_game(edit after, finishes_early, wait, to.0, to.1)
  saved_state.run_rules(before, after, edit tx)
  tx.broken_rule.map(broken => "{broken.text()}")
}

test "a game finishes early just when it's set to, and has run dry" {
  expect broken_in_market("ann", market => { market.last_round = 9 }) == last_round_rule

  // With a wait of 2, the last one turns as round 4 ends.
  (finishes_early, wait) = (each(true, false), each(2, 3))
  last_round: LastRound = each(4, 5, 6, 12, 13)
  broken = broken_by_drying(finishes_early, wait, (4, 12), (5, last_round))
  due = if finishes_early and wait == 2 { 5 } else { 12 }
  expect if last_round == due { broken is none } else { broken == last_round_rule }
}

test "an early last round is only announced as it begins, and stays the last" {
  expect broken_by_drying(true, 2, (5, 12), (5, 5)) == last_round_rule
  expect broken_by_drying(true, 2, (5, 5), (5, 12)) == last_round_rule
  expect broken_by_drying(true, 2, (5, 5), (6, 6)) == last_round_rule
  expect broken_by_drying(true, 2, (5, 5), (6, 5)) is none
}

test "a result never changes" {
  rule = "a result never changes"
  expect broken_in_game("bo", "over", game => { game.rematch_id = "waiting" }) is none
  expect broken_in_market("bo", "over", market => { market.coins = [11, 9, 10] }) == rule
}

test "a fate never changes" {
  rule = "a fate never changes"
  expect broken_by("ann", current => current.fates.put("in play", sealed([1, 0, 0, 1]))) == rule
  expect broken_by("ann", current => current.fates.remove("in play")) == rule
}

test "half of each basket is dealt to turn blue" {
  expect broken_by_deal("ann", each([1, 2, 3, 0], [1, 0, 0, 0]))
    == "half of each basket is dealt to turn blue"
}

test "a mushroom turns blue just when its fate says" {
  rule = "a mushroom turns blue just when its fate says"
  expect broken_in_market("ann", market => { market.specimens[1].blue_in = 2 }) == rule
  (round_ends, turns) = (each(true, false), each(true, false))
  broken = broken_at(deadline, "", market => {
    if turns { end_round_2(edit market) }
    market.round = if round_ends { 3 } else { 2 }
  })

  expect if round_ends == turns { broken is none } else { broken == rule }
}
