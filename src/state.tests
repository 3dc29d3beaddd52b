// These tests break each rule in `State.rules` on purpose. The mutations never do, so nothing else
// would notice if a rule were weakened or removed.
import ./game { Settings }

fn anns_game(code: Str = "AAAAAA") -> Game {
  Game {
    host_id: "ann",
    code,
    settings: Settings { title: "Foray", last_round: 4, pace: :relaxed },
    players: [:person("ann"), :person("bo"), :computer("Toad")],
  }
}

// Returns whether the rules let `user_id` make this edit, starting from a State in which Ann has
// a game.
fn is_allowed(user_id: Str, role: Int = 0, make_edit: fn(edit State)) -> Bool {
  var before = State {}
  before.games.insert("waiting", anns_game())
  var after = copy before, tx = saved_state.fake_tx(user_id, Moment.epoch(), role)
  make_edit(edit after)
  saved_state.run_rules(before, after, edit tx)
  tx.broken_rule is none  // It's an Error, whose text() is the rule's message, or else its name.
}

test "only staff can set someone else's name" {
  expect is_allowed("ann", current => current.names.put("ann", "Ann"))
  expect not is_allowed("bo", current => current.names.put("ann", "Ann"))
  expect is_allowed("bo", Role.staff.rank(), current => current.names.put("ann", "Ann"))
}

test "nobody hosts a game in someone else's name" {
  expect is_allowed("ann", current => current.games.put("new", anns_game("BBBBBB")))
  expect not is_allowed("bo", current => current.games.put("new", anns_game("BBBBBB")))
}
