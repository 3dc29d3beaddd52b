// An open bid, with a button for its bidder or the mushroom's owner.
import ../../src/bidding
import ./considering
import ./play { Play }

pub view OpenBid(play: Play, bid_id: Int, children: view()) {
  bid = play.board.bids[bid_id]

  <div class="open-bid">
    <span>children()</span>
    if bid.seller == play.own_seat {
      <button
        class="small primary"
        aria-label="Answer {play.name_of(bid.bidder)}'s bid"
        on.click={considering.open(:answer(bid_id))}
      >
        "Answer"
      </button>
    } else if bid.bidder == play.own_seat {
      <button
        class="small"
        aria-label="Withdraw your bid"
        on.click={await Server.bidding.withdraw(play.id, bid_id)}
      >
        "Withdraw"
      </button>
    }
  </div>
}
