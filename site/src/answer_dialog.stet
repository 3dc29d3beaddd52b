// An owner is asked before they answer, since another bid can take this one's place under their
// pointer.
import widgets/dialog
import ../../share/species
import ../../src/bidding
import ./play { Play }
import ./trade_summary { TradeSummary }
import ./wording { coins }

// A bid's id. This outlives the Answer button, so that an owner whose bid has gone is told so.
var considered: Int? = none

pub fn consider(bid_id: Int) { @considered = bid_id }

fn close_if_showing(bid_id: Int) {
  if @considered == bid_id { @considered = none }
}

pub view AnswerDialog(play: Play) {
  // The board may have gone while the dialog was last open.
  task start_closed { @considered = none }

  if @considered is some(bid_id) and play.board.bids.get(bid_id) is some(bid) {
    exhibit = play.board.exhibits[bid.number]

    <dialog.Dialog aria-label="Answer a bid" on.close={@considered = none}>
      <form
        on.submit={
          await Server.bidding.accept(play.id, bid_id)
          close_if_showing(bid_id)
        }
      >
        <TradeSummary
          play={play}
          exhibit={exhibit}
          heading="Sell the {species.name_of(bid.number)} to {play.name_of(bid.bidder)} for {coins(bid.amount)}?"
          chance={exhibit.odds.blue_by_end}
        />
        if bid.status is :open {
          <small class="muted">"Neither answer takes your turn."</small>
        } else {
          <p role="alert">"This bid has been {bid.status.name}."</p>
        }
        <footer>
          <button type="button" class="ghost" on.click={@considered = none}>"Close"</button>
          <button
            type="button"
            disabled={bid.status is not :open}
            on.click={
              await Server.bidding.decline(play.id, bid_id)
              close_if_showing(bid_id)
            }
          >
            "Decline"
          </button>
          <button class="primary" disabled={bid.status is not :open}>
            "Accept {coins(bid.amount)}"
          </button>
        </footer>
      </form>
    </dialog.Dialog>
  }
}
