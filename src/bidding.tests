// Ann, Bo and Cy have the seats 0, 1 and 2, and so the mushrooms 0 to 3, 4 to 7 and 8 to 11.
import calls { ExportCall }
import tasks
import server/scenarios { kill, start, wait }
import ./account { joined }
import ./bids { Status }
import ./lobby { Party, gather }
import ./main { play }
import ./playing { board_of, coins, dealt, play_round, turn }

fn lot_of(party: Party, number: Int) -> Lot {
  board = board_of(party)
  exhibit = board.exhibits[number]
  Lot { round: board.round, number, seller: exhibit.owner, is_sliced: exhibit.slice is not none }
}

// The call that bids for a mushroom as it is now.
pub fn bid(party: Party, number: Int, amount: Price) -> ExportCall<()> {
  Server.bidding.place(party.id, lot_of(party, number), amount)
}

pub fn statuses(party: Party) -> List<Status> { board_of(party).bids.map(it => it.status) }

fn moved(party: Party) -> List<Bool> { board_of(party).collectors.map(it => it.has_moved) }

test "a collector gets three bids in a round, whatever becomes of them, and they cost nothing"
    with scenarios {
  play(() => {
    party = dealt()
    Party { id, ann, bo, cy, .. } = party
    cy.send(bid(party, 0, 3))
    ann.send(Server.bidding.decline(id, 0))
    cy.send(bid(party, 0, 4))
    cy.send(Server.bidding.withdraw(id, 1))

    // The type doesn't allow 11, so it's written into the request by hand.
    ten = cy.new_call(bid(party, 0, 10))
    expect cy.post(ten.path, ten.body.replace(`"amount":10`, `"amount":11`)).status() == 400
    cy.send(bid(party, 0, 5))
    ann.send(Server.bidding.decline(id, 2))
    expect cy.send(bid(party, 0, 6)) fails e
      and e.message == "You've made your three bids for this round."
    expect statuses(party) == [:declined, :withdrawn, :declined]
    expect coins(party) == [10, 10, 10] and moved(party) == [false, false, false]
    cy.send(turn(party, :slice(8)))
    for other in [ann, bo] { other.send(turn(party, :pass)) }
    cy.send(bid(party, 0, 6))
  })
}

test "of five bids that are sent at once, three are made and one stays open" with scenarios {
  play(() => {
    party = dealt()
    bidding = bid(party, 0, 3)
    simulate(only: [], () => {
      replies = tasks.map_index(5, _ => party.bo.post_call(bidding))
      expect replies.count(reply => reply.status() == 200) == 3
      expect statuses(party) == [:replaced, :replaced, :open]
    })
  })
}

test "a bid that races a slice is never left open on the sliced mushroom" with scenarios {
  play(() => {
    party = dealt()
    (callers, requests) = ([party.bo, party.ann], [bid(party, 0, 3), turn(party, :slice(0))])
    simulate(only: [], () => {
      replies = tasks.map_index(2, i => callers[i].post_call(requests[i]))
      expect replies[1].status() == 200
      if replies[0].status() == 200 {
        expect statuses(party) == [:dropped]
      } else {
        expect replies[0].contains("has just been sold or sliced") and statuses(party).is_empty()
      }
    })
  })
}

test "a stranger can't bid, and nor can anyone before the deal" with scenarios {
  play(() => {
    party = gather()
    bidding =
      Server.bidding.place(party.id, Lot { round: 1, number: 0, seller: 0, is_sliced: false }, 1)
    expect party.bo.send(bidding) fails e and e.message == "The host hasn't dealt yet."
    party.ann.send(Server.playing.deal(party.id, party.shown().players))
    expect joined("Mal").send(bidding) fails e and e.kind is :not_found
  })
}

test "an accepted bid is the bidder's purchase, and ends the round if everyone has then moved"
    with scenarios {
  has_cy_passed = each(false, true)
  play(() => {
    party = dealt()
    Party { id, ann, bo, cy, .. } = party
    bo.send(turn(party, :slice(4)))
    if has_cy_passed { cy.send(turn(party, :pass)) }
    ann.send(bid(party, 4, 6))
    bo.send(Server.bidding.accept(id, 0))
    board = board_of(party)
    expect coins(party) == [4, 16, 10] and board.exhibits.count(it => it.owner == 0) == 5
    expect bo.send(Server.playing.my_hints(id)).map(it => it.number) == [4]
    expect ann.send(Server.playing.my_hints(id)).is_empty()
    expect (board.round, moved(party))
      == if has_cy_passed { (2, [false, false, false]) } else { (1, [true, true, false]) }
  })
}

test "an answer is to the bid that was seen, and is only the owner's to give" with scenarios {
  play(() => {
    party = dealt()
    Party { id, ann, bo, cy, .. } = party
    for amount in [6, 2] { bo.send(bid(party, 0, amount)) }
    (accept_six, accept_two) = (Server.bidding.accept(id, 0), Server.bidding.accept(id, 1))
    expect ann.send(accept_six) fails e and e.message.contains("has changed or gone")
    for other in [cy, bo] {
      expect other.send(accept_two) fails e and e.message == "That isn't your mushroom."
    }

    for anyone in [ann, bo] {
      expect anyone.send(turn(party, :accepted_bid(1))) fails e
        and e.message.contains("Only a mushroom's owner")
    }

    expect statuses(party) == [:replaced, :open]
    bo.send(turn(party, :pass))
    expect ann.send(accept_two) fails e and e.message.contains("has changed or gone")
    expect bo.send(bid(party, 0, 2)) fails e and e.message.contains("already had your turn")
    expect coins(party) == [10, 10, 10] and moved(party) == [false, true, false]
  })
}

test "when an acceptance races a purchase, one buyer gets it, and the other keeps their turn"
    with scenarios {
  // Each also goes alone, so that both endings are sure to be tried.
  racers: List<Int> = each([0, 1], [0], [1])
  play(() => {
    party = dealt()
    party.ann.send(turn(party, :ask(0, 7)))
    expect party.bo.send(bid(party, 0, 7)) fails e
      and e.message.contains("lower than the asking price")
    party.bo.send(bid(party, 0, 5))
    (callers, requests) =
      ([party.ann, party.cy], [Server.bidding.accept(party.id, 0), turn(party, :buy(0, 0, 7))])
    simulate(only: [], () => {
      _ = tasks.map_index(racers.size, i => callers[racers[i]].post_call(requests[racers[i]]))
      for i in 0..2 { expect callers[i].send(requests[i]) fails _ }
      exhibit = board_of(party).exhibits[0]
      expect exhibit.price is none
      expect (coins(party), moved(party), statuses(party))
        == if exhibit.owner == 1 {
          ([15, 5, 10], [true, true, false], [:accepted])
        } else {
          ([17, 10, 3], [true, false, true], [:dropped])
        }
    })
  })
}

test "an acceptance that races anything else that its bidder does never costs them twice"
    with scenarios {
  choice = each(0..3)
  play(() => {
    party = dealt()
    play_round(party, cy: :ask(8, 9))
    party.bo.send(bid(party, 0, 8))
    instead =
      [turn(party, :buy(8, 2, 9)), Server.bidding.withdraw(party.id, 0), bid(party, 0, 1)][choice]
    (callers, requests) = ([party.ann, party.bo], [Server.bidding.accept(party.id, 0), instead])
    simulate(only: [], () => {
      went_through = tasks.map_index(2, i => callers[i].post_call(requests[i]).status() == 200)
      expect went_through[0] != went_through[1]
      expect coins(party)
        == if went_through[0] {
          [18, 2, 10]
        } else if choice == 0 {
          [10, 1, 19]
        } else {
          [10, 10, 10]
        }

      expect moved(party) == [false, went_through[0] or choice == 0, false]
    })
  })
}

test "an owner who accepts two bids for one mushroom at once sells it once" with scenarios {
  play(() => {
    party = dealt()
    party.bo.send(bid(party, 0, 4))
    party.cy.send(bid(party, 0, 5))
    simulate(only: [], () => {
      replies = tasks.map_index(2, i => party.ann.post_call(Server.bidding.accept(party.id, i)))
      expect (coins(party), statuses(party))
        == if replies[0].status() == 200 {
          ([14, 6, 10], [:accepted, :dropped])
        } else {
          ([15, 10, 5], [:dropped, :accepted])
        }
    })
  })
}

test "an accepted bid is paid for once, even if the server crashes or its disk fails"
    with scenarios {
  play(() => {
    party = dealt()
    party.bo.send(bid(party, 0, 4))
    (same_call, accepting) =
      (party.ann.with_header("idempotency-key", "k1"), Server.bidding.accept(party.id, 0))
    _ = simulate(() => same_call.post_call(accepting))
    same_call.send(accepting)
    expect coins(party) == [14, 6, 10] and moved(party) == [false, true, false]
  })
}

test "a bid outlasts a restart, but not its round, whose time it doesn't extend" with scenarios {
  play(() => {
    party = dealt()
    round_ends = party.shown().round_ends else panic("it's being played")
    party.bo.send(bid(party, 1, 4))
    party.ann.send(turn(party, :slice(1)))
    party.bo.send(bid(party, 1, 5))
    party.cy.send(turn(party, :pass))
    kill()
    start([])
    wait(round_ends - 1s - Clock.now())
    expect statuses(party) == [:dropped, :open] and board_of(party).round == 1
    wait(2s)
    expect statuses(party) == [:dropped, :dropped] and board_of(party).round == 2
    expect party.ann.send(Server.bidding.accept(party.id, 1)) fails e
      and e.message.contains("has changed or gone")
    expect coins(party) == [10, 10, 10]
  })
}
