// Telling an owner of a bid, and a bidder of what became of theirs.
import widgets/toasts
import ../../share/species
import ../../src/bids { Bid, Status }
import ./open_bid { OpenBid }
import ./play { Play }
import ./wording { coins }

// Draw this on the result too, since a bid can end with the game.
pub view BidToasts(play: Play) {
  var seen: List<Status> = play.board.bids.map(bid => bid.status)

  task announce {
    restart on play.board.bids

    for bid_id, bid in play.board.bids {
      if @seen.get(bid_id) == bid.status { continue }

      if bid.seller == play.own_seat and bid.status is :open {
        toasts.show(offer_to_owner(play, bid))
      } else if bid.bidder == play.own_seat and outcome(bid) is some(news) {
        toasts.show(news, kind: if bid.status is :accepted { :success } else { :warning })
      }
    }

    @seen = play.board.bids.map(bid => bid.status)
  }
}

// Unlike a toast, these wait for someone who was away.
pub view BidNotices(play: Play) {
  (round, to_answer) = (play.board.round, play.bids_to_answer())

  if to_answer.max_by(it => play.board.bids[it].amount) is some(bid_id) {
    <OpenBid play={play} bid_id={bid_id}>
      {offer_to_owner(play, play.board.bids[bid_id])}
      if to_answer.size > 1 { " You have {to_answer.size} bids to answer." }
    </OpenBid>
  }
  if (play.own_bids_in(round - 1) + play.own_bids_in(round)).last() is some(bid_id) {
    bid = play.board.bids[bid_id]

    if bid.status is :open {
      <OpenBid play={play} bid_id={bid_id}>
        "{own_bid(bid)} is open. Taking your turn would drop it."
      </OpenBid>
    } else if outcome(bid) is some(news) {
      <small class="bid-news">{news}</small>
    }
  }
}

fn offer_to_owner(play: Play, bid: Bid) -> Text {
  "{play.name_of(bid.bidder)} bids {coins(bid.amount)} for your {species.name_of(bid.number)}."
}

fn own_bid(bid: Bid) -> Text {
  "Your bid of {coins(bid.amount)} for {species.name_of(bid.number)}"
}

// What a bidder is told. They need no telling if they withdrew or replaced the bid themselves.
pub fn outcome(bid: Bid) -> Text? {
  match bid.status {
    :accepted | :declined | :dropped => "{own_bid(bid)} was {bid.status.name}."
    :open | :withdrawn | :replaced => none
  }
}
