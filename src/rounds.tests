// The rounds in these games last three minutes, unless they're brisk.
import test_tabs { css }
import server/saved_state
import server/scenarios { becomes_true, kill, start, wait }
import ./bids { make_bid }
import ./fate { fates_of }
import ./game { Settings }
import ./main { play }
import ./market { Market }
import ./party { dealt, foray, gather }
import ./refusals { Refusal }

test "a round ends when its time runs out, and those who didn't move lose that turn"
    with scenarios, test_tabs {
  play(() => {
    party = dealt()
    late_pass = party.turn(:pass)
    party.ann().send(late_pass)
    wait(170s)
    tab = party.open_game(party.ann())
    expect tab.is_visible("Round 1 of 8") and tab.texts(css(".countdown.danger")) == ["0:10"]
    wait(15_500ms)
    expect tab.is_visible("Round 2 of 8") and tab.texts(css(".countdown")) == ["2:55"]
    expect tab.is_visible("Bo ran out of time.") and not tab.is_visible("Ann ran out of time.")
    expect party.bo().send(late_pass) fails e and e.message.contains("That round ended")
  })
}

test "a round that ends early gives the next its full time" with scenarios {
  play(() => {
    party = dealt()
    wait(2m)
    party.play_round()
    wait(178s)
    expect party.board().round == 2
    wait(4s)
    expect party.board().round == 3
  })
}

test "a last turn that races the deadline ends one round, and counts only in that" with scenarios {
  lead = each(0ms, 1ms, 2ms, 5ms, 50ms)
  play(() => {
    party = dealt()
    passing = party.turn(:pass)
    for collector in [party.ann(), party.bo()] { collector.send(passing) }
    wait(party.time_left() - lead)
    simulate(only: [], () => {
      reply = party.cy().post_call(passing)
      is_counted = reply.status() == 200
      expect is_counted or reply.contains("That round ended")
      wait(2s)
      board = party.board()
      expect board.round == 2 and board.turns.all(it => it.round == 1)
      expect board.turns.size == if is_counted { 3 } else { 2 }
    })
  })
}

test "a long outage costs only the round that was open" with scenarios {
  play(() => {
    party = dealt()
    kill()
    wait(2h)
    start([])
    wait(1m)
    expect party.board().round == 2
  })
}

test "a game that everyone has left ends by itself" with scenarios {
  play(() => {
    party = dealt(foray(4))
    wait(1h)
    expect party.board().round == 5 and party.shown().round_ends is none
  })
}

const deadline = Moment.epoch() + 1h

fn in_first_round() -> Game {
  Game {
    host_id: "ann",
    settings: Settings { title: "Foray", last_round: 4, pace: :relaxed },
    code: "AAAAAA",
    players: [:person("ann"), :person("bo")],
    market: Market(2, 4),
    round_ends: deadline,
  }
}

test "a move that comes after the deadline is refused, even if the round hasn't been ended yet" {
  passing = Turn { round: 1, seat: 0, move: :pass }
  var db = State {}
  expect play_turn(edit db, "game", in_first_round(), passing, deadline) fails _
  play_turn(edit db, "game", in_first_round(), passing, deadline - 1ms)
}

test "no bid is made or answered after the deadline, even if the round hasn't been ended yet" {
  var db = State {}, game = in_first_round()
  if edit game.market is some(market) { make_bid(edit market, 1, 0, 3) }
  expect accept_bid(edit db, "game", game, 0, 0, deadline) fails Refusal.round_over
  expect change_bids(
    edit db,
    "game",
    game,
    deadline,
    market => bids.decline(edit market, 0, 0),
  ) fails Refusal.round_over
  accept_bid(edit db, "game", game, 0, 0, deadline - 1ms)
}

test "the timekeeper doesn't end a round before its deadline, even if it's woken early" {
  time = each(deadline - 1ms, deadline)
  var db = State {}, tx = saved_state.fake_tx("", time)
  db.games.insert("game", in_first_round())
  dealer.seal(edit db, "game", fates_of([1, 1, 0, 0, 1, 1, 0, 0]))
  move_on(edit db, edit tx, "game")
  expect db.games.get("game")?.market?.round == if time == deadline { 2 } else { 1 }
}

test "the title of a tab in the background says when it's your turn again"
    with scenarios, test_tabs {
  play(() => {
    party = dealt()
    tab = party.open_game(party.ann())
    tab.click("Pass")
    tab.hide()
    for other in [party.bo(), party.cy()] { other.send(party.turn(:pass)) }
    expect becomes_true(10s, () => tab.title() == "Your turn: Foray")
  })
}

type Happening = ann_moves | the_others_move | time_runs_out

// Ann hides the tab before the deal, and makes her own moves from another device.
test "a hidden tab's title follows a game through whatever happens" (happenings: [Happening; 6])
    with scenarios, test_tabs {
  set_time_limit(2m)
  play(() => {
    party = gather(foray(4, :brisk))
    tab = party.open_game(party.ann())
    tab.hide()
    party.deal()
    for happening in happenings {
      wait(6s)
      board = party.board()
      is_awaited = not board.is_over and not board.collectors[0].has_moved
      expect tab.title() == if is_awaited { "Your turn: Foray" } else { "Foray" }
      if board.is_over { return }

      match happening {
        :ann_moves => if is_awaited { party.ann().send(party.turn(:pass)) }
        :the_others_move => if not board.collectors[1].has_moved {
          for other in [party.bo(), party.cy()] { other.send(party.turn(:pass)) }
        }
        :time_runs_out => wait(party.time_left())
      }
    }
  })
}
