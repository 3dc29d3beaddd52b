import calls { ExportCall }
import tasks
import server/scenarios { TestClient, kill, start }
import ../share/terms { LastRound, Pace, Price }
import ./account { joined }
import ./lobby
import ./main { play }
import ./party { dealt, foray, gather }

test "only the host deals, to the collectors that they saw, and not alone" with scenarios {
  play(() => {
    party = gather()
    (id, ann, bo, cy) = (party.id, party.ann(), party.bo(), party.cy())
    dealing = Server.playing.deal(id, party.shown().players)
    expect bo.send(Server.playing.take_turn(id, 1, :pass)) fails e
      and e.message == "The host hasn't dealt yet."
    expect bo.send(dealing) fails e and e.kind is :forbidden
    for guest in [bo, cy] { guest.send(Server.lobby.leave(id)) }
    expect ann.send(dealing) fails e and e.message.contains("The seats have changed")
    expect ann.send(Server.playing.deal(id, party.shown().players)) fails e
      and e.message.contains("It takes two")
  })
}

test "after the deal, nobody can deal again or change the seats" with scenarios {
  play(() => {
    party = dealt()
    (id, code, ann, bo) = (party.id, party.code, party.ann(), party.bo())
    late_calls = [
      Server.playing.deal(id, party.shown().players),
      Server.lobby.remove(id, party.shown().players[1]),
      Server.lobby.call_off(id),
    ]
    for call in late_calls {
      expect ann.send(call) fails e and e.message.contains("already been dealt")
    }

    expect bo.send(Server.lobby.leave(id)) fails e and e.message.contains("already been dealt")
    expect joined("Di").send(Server.lobby.take_seat(code)) fails e
      and e.message.contains("already been dealt")
    expect bo.send(Server.lobby.invitation(code)).own_game_id == id
  })
}

test "when two collectors buy the same mushroom at once, only one gets it and pays" with scenarios {
  play(() => {
    party = dealt()
    party.play_round(ann: :ask(0, 4))
    (buyers, buying) = ([party.bo(), party.cy()], party.turn(:buy(0, 0, 4)))
    simulate(only: [], () => {
      replies = tasks.map_index(2, i => buyers[i].post_call(buying))
      loser = if replies[0].status() == 200 { 1 } else { 0 }
      expect replies[loser].contains("Someone else bought it first.")
      expect party.coins() == if loser == 1 { [14, 6, 10] } else { [14, 10, 6] }
      expect party.board().exhibits[0].owner == 2 - loser
      buyers[loser].send(party.turn(:pass))
    })
  })
}

test "a buyer who races a change of price pays what they saw, or nothing" with scenarios {
  change = each(Move.ask(0, 9), :withdraw(0))
  new_price: Price? = if change is :ask(_, price) { price } else { none }
  play(() => {
    party = dealt()
    party.play_round(ann: :ask(0, 4))
    (callers, moves) = ([party.bo(), party.ann()], [party.turn(:buy(0, 0, 4)), party.turn(change)])
    simulate(only: [], () => {
      statuses = tasks.map_index(2, i => callers[i].post_call(moves[i]).status())
      board = party.board()
      outcome = (statuses[1], board.exhibits[0].owner, board.collectors.map(it => it.coins))
      if statuses[0] == 200 {
        expect outcome == (400, 1, [14, 6, 10]) and board.exhibits[0].price is none
      } else {
        expect outcome == (200, 0, [10, 10, 10]) and board.exhibits[0].price == new_price
      }

      expect board.collectors.map(it => it.has_moved)
        == [statuses[1] == 200, statuses[0] == 200, false]
    })
  })
}

test "someone who buys two mushrooms at once gets one, and pays for that one" with scenarios {
  play(() => {
    party = dealt()
    party.play_round(ann: :ask(0, 4), cy: :ask(8, 5))
    purchases = [party.turn(:buy(0, 0, 4)), party.turn(:buy(8, 2, 5))]
    simulate(only: [], () => {
      replies = tasks.map_index(2, i => party.bo().post_call(purchases[i]))
      refused = if replies[0].status() == 200 { 1 } else { 0 }
      expect replies[refused].contains("You've already had your turn in this round.")
      expect party.coins() == if refused == 1 { [14, 6, 10] } else { [10, 5, 15] }
      expect party.board().exhibits.filter(it => it.owner == 1).map(it => it.number)
        == if refused == 1 { [0, 4, 5, 6, 7] } else { [4, 5, 6, 7, 8] }
    })
  })
}

test "a purchase is paid for once, even if the server crashes or its disk fails" with scenarios {
  play(() => {
    party = dealt()
    party.play_round(ann: :ask(0, 4))
    (same_call, buying) =
      (party.bo().with_header("idempotency-key", "k1"), party.turn(:buy(0, 0, 4)))
    _ = simulate(() => same_call.post_call(buying))
    same_call.send(buying)
    expect party.coins() == [14, 6, 10]
  })
}

test "a hint stays with its slicer, through a sale and a restart" with scenarios {
  play(() => {
    party = dealt()
    asking = Server.playing.my_hints(party.id)
    party.play_round(ann: :ask(2, 4))
    expect party.ann().send(asking).is_empty()
    party.play_round(ann: :slice(2), bo: :buy(2, 0, 4))
    hints = party.ann().send(asking)
    expect hints is [hint] and hint.number == 2 and 3 <= hint.quiet_round <= 6
    kill()
    start([])
    expect party.ann().send(asking) == hints and party.bo().send(asking).is_empty()
  })
}

test "a whole game goes as its fates say, and they're only shown at the end" with scenarios {
  play(() => {
    party = dealt()
    for place in 0..4 {
      party.play_round(:slice(place), :slice(4 + place), :slice(8 + place))
    }

    for _ in 5..=8 {
      expect party.ann().send(Server.playing.final_waits(party.id)) fails e and e.kind is :forbidden
      party.play_round()
    }

    (board, waits) = (party.board(), party.bo().send(Server.playing.final_waits(party.id)))
    for number, wait in waits {
      expect board.exhibits[number].blue_in == wait.map(rounds => Size(number % 4 + 1 + rounds))
    }

    for hint in party.cy().send(Server.playing.my_hints(party.id)) {
      expect (board.exhibits[hint.number].blue_in else 0) != hint.quiet_round
    }

    expect board.is_over and board.collectors.all(it => it.worth == 30 and it.place == 1)
    expect party.ann().send(party.turn(:pass)) fails e and e.message == "This game is over."
  })
}

test "a stranger can't deal, move, or ask for hints or fates" with scenarios {
  play(() => {
    (party, stranger) = (dealt(foray(4)), joined("Mal"))
    expect stranger.send(Server.playing.deal(party.id, [])) fails e and e.kind is :not_found
    expect stranger.send(party.turn(:pass)) fails e and e.kind is :not_found
    for _ in 1..=4 { party.play_round() }
    expect stranger.send(Server.playing.my_hints(party.id)) fails e and e.kind is :not_found
    expect stranger.send(Server.playing.final_waits(party.id)) fails e and e.kind is :not_found
  })
}
