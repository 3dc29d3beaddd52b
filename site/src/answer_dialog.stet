// An owner is asked before they answer, since another bid can take this one's place under their
// pointer.
import widgets/dialog
import ../../share/species
import ../../src/bidding
import ./considering
import ./play { Play }
import ./trade_summary { TradeSummary }
import ./wording { coins }

fn close_if_showing(bid_id: Int) {
  if considering.trade == :answer(bid_id) { considering.close() }
}

// This stays open if its bid ends in some other way, so that the owner is told so.
pub view AnswerDialog(play: Play) {
  if considering.trade is some(:answer(bid_id)) and play.board.bids.get(bid_id) is some(bid) {
    exhibit = play.board.exhibits[bid.number]

    <dialog.Dialog aria-label="Answer a bid" on.close={considering.close()}>
      <form
        on.submit={
          await Server.bidding.accept(play.id, bid_id)
          close_if_showing(bid_id)
        }
      >
        <TradeSummary
          play={play}
          exhibit={exhibit}
          heading="Sell the {species.name_of(bid.number)} to {play.name_of(bid.bidder)} for {coins(bid.amount)}?"
          chance={exhibit.odds.blue_by_end}
        />
        if bid.status is :open {
          <small class="muted">"Neither answer takes your turn."</small>
        } else {
          <p role="alert">"This bid has been {bid.status.name}."</p>
        }
        <footer>
          <button type="button" class="ghost" on.click={considering.close()}>"Close"</button>
          <button
            type="button"
            disabled={bid.status is not :open}
            on.click={
              await Server.bidding.decline(play.id, bid_id)
              close_if_showing(bid_id)
            }
          >
            "Decline"
          </button>
          <button class="primary" disabled={bid.status is not :open}>
            "Accept {coins(bid.amount)}"
          </button>
        </footer>
      </form>
    </dialog.Dialog>
  }
}
