// Ann, Bo and Cy have the seats 0, 1 and 2, and so the mushrooms 0 to 3, 4 to 7 and 8 to 11.
import calls { ExportCall }
import tasks
import server/scenarios { wait }
import ./account { joined }
import ./bids { Status }
import ./lobby { Party, gather }
import ./main { play }
import ./playing { board_of, coins, dealt, turn }

fn lot_of(party: Party, number: Int) -> Lot {
  board = board_of(party)
  exhibit = board.exhibits[number]
  Lot { round: board.round, number, seller: exhibit.owner, is_sliced: exhibit.slice is not none }
}

// The call that bids for a mushroom as it is now.
pub fn bid(party: Party, number: Int, amount: Price) -> ExportCall<()> {
  Server.bidding.place(party.id, lot_of(party, number), amount)
}

pub fn statuses(party: Party) -> List<Status> { board_of(party).bids.map(it => it.status) }

fn moved(party: Party) -> List<Bool> { board_of(party).collectors.map(it => it.has_moved) }

test "a collector gets three bids in a round, whatever becomes of them, and they cost nothing"
    with scenarios {
  play(() => {
    party = dealt()
    Party { id, ann, bo, cy, .. } = party
    cy.send(bid(party, 0, 3))
    ann.send(Server.bidding.decline(id, 0))
    cy.send(bid(party, 0, 4))
    cy.send(Server.bidding.withdraw(id, 1))

    // The type doesn't allow 11, so it's written into the request by hand.
    ten = cy.new_call(bid(party, 0, 10))
    expect cy.post(ten.path, ten.body.replace(`"amount":10`, `"amount":11`)).status() == 400
    cy.send(bid(party, 0, 5))
    ann.send(Server.bidding.decline(id, 2))
    expect cy.send(bid(party, 0, 6)) fails e
      and e.message == "You've made your three bids for this round."
    expect statuses(party) == [:declined, :withdrawn, :declined]
    expect coins(party) == [10, 10, 10] and moved(party) == [false, false, false]
    cy.send(turn(party, :slice(8)))
    for other in [ann, bo] { other.send(turn(party, :pass)) }
    cy.send(bid(party, 0, 6))
  })
}

test "of five bids that are sent at once, three are made and one stays open" with scenarios {
  play(() => {
    party = dealt()
    bidding = bid(party, 0, 3)
    simulate(only: [], () => {
      replies = tasks.map_index(5, _ => party.bo.post_call(bidding))
      expect replies.count(reply => reply.status() == 200) == 3
      expect statuses(party) == [:replaced, :replaced, :open]
    })
  })
}

test "a bid that races a slice is never left open on the sliced mushroom" with scenarios {
  play(() => {
    party = dealt()
    (callers, requests) = ([party.bo, party.ann], [bid(party, 0, 3), turn(party, :slice(0))])
    simulate(only: [], () => {
      replies = tasks.map_index(2, i => callers[i].post_call(requests[i]))
      expect replies[1].status() == 200
      if replies[0].status() == 200 {
        expect statuses(party) == [:dropped]
      } else {
        expect replies[0].contains("has just been sold or sliced") and statuses(party).is_empty()
      }
    })
  })
}

test "a stranger can't bid, and nor can anyone before the deal" with scenarios {
  play(() => {
    party = gather()
    bidding =
      Server.bidding.place(party.id, Lot { round: 1, number: 0, seller: 0, is_sliced: false }, 1)
    expect party.bo.send(bidding) fails e and e.message == "The host hasn't dealt yet."
    party.ann.send(Server.playing.deal(party.id, party.shown().players))
    expect joined("Mal").send(bidding) fails e and e.kind is :not_found
  })
}
