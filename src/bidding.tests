import calls { ExportCall }
import tasks
import server/scenarios { kill, start, wait }
import ./account { joined }
import ./bids { Status }
import ./main { play }
import ./party { dealt, gather }
import ./playing

test "a collector gets three bids in a round, whatever becomes of them, and they cost nothing"
    with scenarios {
  play(() => {
    party = dealt()
    (id, ann, bo, cy) = (party.id, party.ann(), party.bo(), party.cy())
    cy.send(party.bid(0, 3))
    ann.send(Server.bidding.decline(id, 0))
    cy.send(party.bid(0, 4))
    cy.send(Server.bidding.withdraw(id, 1))

    // The type doesn't allow 11, so it's written into the request by hand.
    ten = cy.new_call(party.bid(0, 10))
    expect cy.post(ten.path, ten.body.replace(`"amount":10`, `"amount":11`)).status() == 400
    cy.send(party.bid(0, 5))
    ann.send(Server.bidding.decline(id, 2))
    expect cy.send(party.bid(0, 6)) fails e
      and e.message == "You've made your three bids for this round."
    expect party.statuses() == [:declined, :withdrawn, :declined]
    expect party.coins() == [10, 10, 10] and party.moved() == [false, false, false]
    cy.send(party.turn(:slice(8)))
    for other in [ann, bo] { other.send(party.turn(:pass)) }
    cy.send(party.bid(0, 6))
  })
}

test "of five bids that are sent at once, three are made and one stays open" with scenarios {
  play(() => {
    party = dealt()
    bidding = party.bid(0, 3)
    simulate(only: [], () => {
      replies = tasks.map_index(5, _ => party.bo().post_call(bidding))
      expect replies.count(reply => reply.status() == 200) == 3
      expect party.statuses() == [:replaced, :replaced, :open]
    })
  })
}

test "a bid that races a slice is never left open on the sliced mushroom" with scenarios {
  play(() => {
    party = dealt()
    (callers, requests) = ([party.bo(), party.ann()], [party.bid(0, 3), party.turn(:slice(0))])
    simulate(only: [], () => {
      replies = tasks.map_index(2, i => callers[i].post_call(requests[i]))
      expect replies[1].status() == 200
      if replies[0].status() == 200 {
        expect party.statuses() == [:dropped]
      } else {
        expect replies[0].contains("has just been sold or sliced") and party.statuses().is_empty()
      }
    })
  })
}

test "a stranger can't bid, and nor can anyone before the deal" with scenarios {
  play(() => {
    party = gather()
    bidding =
      Server.bidding.place(party.id, Lot { round: 1, number: 0, seller: 0, is_sliced: false }, 1)
    expect party.bo().send(bidding) fails e and e.message == "The host hasn't dealt yet."
    party.deal()
    expect joined("Mal").send(bidding) fails e and e.kind is :not_found
  })
}

test "an accepted bid is the bidder's purchase, and ends the round if everyone has then moved"
    with scenarios {
  has_cy_passed = each(false, true)
  play(() => {
    party = dealt()
    (id, ann, bo, cy) = (party.id, party.ann(), party.bo(), party.cy())
    bo.send(party.turn(:slice(4)))
    if has_cy_passed { cy.send(party.turn(:pass)) }
    ann.send(party.bid(4, 6))
    bo.send(Server.bidding.accept(id, 0))
    board = party.board()
    expect party.coins() == [4, 16, 10] and board.exhibits.count(it => it.owner == 0) == 5
    expect bo.send(Server.playing.my_hints(id)).map(it => it.number) == [4]
    expect ann.send(Server.playing.my_hints(id)).is_empty()
    expect (board.round, party.moved())
      == if has_cy_passed { (2, [false, false, false]) } else { (1, [true, true, false]) }
  })
}

test "a bid can still be accepted at its own amount after the owner has asked less" with scenarios {
  play(() => {
    party = dealt()
    party.bo().send(party.bid(0, 5))
    party.ann().send(party.turn(:ask(0, 2)))
    party.ann().send(Server.bidding.accept(party.id, 0))
    exhibit = party.board().exhibits[0]
    expect party.coins() == [15, 5, 10] and exhibit.owner == 1 and exhibit.price is none
    expect party.moved() == [true, true, false]
  })
}

test "an answer is to the bid that was seen, and is only the owner's to give" with scenarios {
  play(() => {
    party = dealt()
    (id, ann, bo, cy) = (party.id, party.ann(), party.bo(), party.cy())
    for amount in [6, 2] { bo.send(party.bid(0, amount)) }
    (accept_six, accept_two) = (Server.bidding.accept(id, 0), Server.bidding.accept(id, 1))
    expect ann.send(accept_six) fails e and e.message.contains("has changed or gone")
    for other in [cy, bo] {
      expect other.send(accept_two) fails e and e.message == "That isn't your mushroom."
    }

    for anyone in [ann, bo] {
      expect anyone.send(party.turn(:accepted_bid(1))) fails e
        and e.message.contains("Only a mushroom's owner")
    }

    expect party.statuses() == [:replaced, :open]
    bo.send(party.turn(:pass))
    expect ann.send(accept_two) fails e and e.message.contains("has changed or gone")
    expect bo.send(party.bid(0, 2)) fails e and e.message.contains("already had your turn")
    expect party.coins() == [10, 10, 10] and party.moved() == [false, true, false]
  })
}

test "when an acceptance races a purchase, one buyer gets it, and the other keeps their turn"
    with scenarios {
  // Each also goes alone, so that both endings are sure to be tried.
  racers: List<Int> = each([0, 1], [0], [1])
  play(() => {
    party = dealt()
    party.ann().send(party.turn(:ask(0, 7)))
    expect party.bo().send(party.bid(0, 7)) fails e
      and e.message.contains("lower than the asking price")
    party.bo().send(party.bid(0, 5))
    (callers, requests) =
      ([party.ann(), party.cy()], [Server.bidding.accept(party.id, 0), party.turn(:buy(0, 0, 7))])
    simulate(only: [], () => {
      _ = tasks.map_index(racers.size, i => callers[racers[i]].post_call(requests[racers[i]]))
      for i in 0..2 { expect callers[i].send(requests[i]) fails _ }
      exhibit = party.board().exhibits[0]
      expect exhibit.price is none
      expect (party.coins(), party.moved(), party.statuses())
        == if exhibit.owner == 1 {
          ([15, 5, 10], [true, true, false], [:accepted])
        } else {
          ([17, 10, 3], [true, false, true], [:dropped])
        }
    })
  })
}

test "an acceptance that races anything else that its bidder does never costs them twice"
    with scenarios {
  choice = each(0..3)
  play(() => {
    party = dealt()
    party.play_round(cy: :ask(8, 9))
    party.bo().send(party.bid(0, 8))
    instead =
      [party.turn(:buy(8, 2, 9)), Server.bidding.withdraw(party.id, 0), party.bid(0, 1)][choice]
    (callers, requests) = ([party.ann(), party.bo()], [Server.bidding.accept(party.id, 0), instead])
    simulate(only: [], () => {
      went_through = tasks.map_index(2, i => callers[i].post_call(requests[i]).status() == 200)
      expect went_through[0] != went_through[1]
      expect party.coins()
        == if went_through[0] {
          [18, 2, 10]
        } else if choice == 0 {
          [10, 1, 19]
        } else {
          [10, 10, 10]
        }

      expect party.moved() == [false, went_through[0] or choice == 0, false]
    })
  })
}

test "an owner who accepts two bids for one mushroom at once sells it once" with scenarios {
  play(() => {
    party = dealt()
    party.bo().send(party.bid(0, 4))
    party.cy().send(party.bid(0, 5))
    simulate(only: [], () => {
      replies = tasks.map_index(2, i => party.ann().post_call(Server.bidding.accept(party.id, i)))
      expect (party.coins(), party.statuses())
        == if replies[0].status() == 200 {
          ([14, 6, 10], [:accepted, :dropped])
        } else {
          ([15, 10, 5], [:dropped, :accepted])
        }
    })
  })
}

test "an accepted bid is paid for once, even if the server crashes or its disk fails"
    with scenarios {
  play(() => {
    party = dealt()
    party.bo().send(party.bid(0, 4))
    (same_call, accepting) =
      (party.ann().with_header("idempotency-key", "k1"), Server.bidding.accept(party.id, 0))
    _ = simulate(() => same_call.post_call(accepting))
    same_call.send(accepting)
    expect party.coins() == [14, 6, 10] and party.moved() == [false, true, false]
  })
}

test "a bid outlasts a restart, but not its round, whose time it doesn't extend" with scenarios {
  play(() => {
    party = dealt()
    round_ends = party.shown().round_ends else panic("it's being played")
    party.bo().send(party.bid(1, 4))
    party.ann().send(party.turn(:slice(1)))
    party.bo().send(party.bid(1, 5))
    party.cy().send(party.turn(:pass))
    kill()
    start([])
    wait(round_ends - 1s - Clock.now())
    expect party.statuses() == [:dropped, :open] and party.board().round == 1
    wait(2s)
    expect party.statuses() == [:dropped, :dropped] and party.board().round == 2
    expect party.ann().send(Server.bidding.accept(party.id, 1)) fails e
      and e.message.contains("has changed or gone")
    expect party.coins() == [10, 10, 10]
  })
}
