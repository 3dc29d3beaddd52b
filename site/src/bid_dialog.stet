// Where a collector bids for someone else's mushroom.
import widgets/dialog
import ../../share/species
import ../../share/terms { Price, bids_a_round, blue_payout }
import ../../src/bidding
import ../../src/bids { Lot }
import ../../src/board { Exhibit }
import ./considering
import ./play { Play }
import ./trade_summary { SlicedWarning, TradeSummary }
import ./wording { coins }

// This is none if the bidder has no coins, or the owner is asking just one.
fn highest_bid(play: Play, exhibit: Exhibit) -> Price? {
  Price.of(min(play.me().coins, exhibit.price.map(price => price - 1) else blue_payout))
}

pub view BidButton(play: Play, exhibit: Exhibit) {
  <button
    class="small"
    aria-label="Bid for {species.name_of(exhibit.number)}"
    disabled={not play.may_move() or play.bids_left() == 0 or highest_bid(play, exhibit) is none}
    on.click={considering.open(:bid(play.lot_of(exhibit)))}
  >
    if play.bids_left() == 0 { "No bids left" } else { "Bid" }
  </button>
}

// This closes once the bidder has had their turn, or when its round ends, since the odds have
// moved.
pub view BidDialog(play: Play) {
  if considering.trade is some(:bid(first_seen))
      and first_seen.round == play.board.round
      and play.may_move() {
    exhibit = play.board.exhibits.get(first_seen.number) else return

    <dialog.Dialog aria-label="Bid for a mushroom" on.close={considering.close()}>
      <BidForm key={exhibit.number} play={play} exhibit={exhibit} first_seen={first_seen}/>
    </dialog.Dialog>
  }
}

view BidForm(play: Play, exhibit: Exhibit, first_seen: Lot) {
  // It starts at what the public odds suggest.
  var amount: Price = Price.of(exhibit.odds.blue_if_bought.times(blue_payout)) else 1
  live highest = highest_bid(play, exhibit)
  live slider_top: Price = @highest else 1

  // A lower price brings the amount down, and it stays down, since only the bidder may raise it.
  task stay_within_slider {
    restart on @slider_top

    @amount = min(@amount, @slider_top)
  }

  <form
    data-never-store=""
    on.submit={
      await Server.bidding.place(play.id, play.lot_of(exhibit), @amount)
      if considering.trade is some(:bid(_)) { considering.close() }
    }
  >
    <TradeSummary
      play={play}
      exhibit={exhibit}
      heading="Bid for {play.name_of(exhibit.owner)}'s {species.name_of(exhibit.number)}"
      chance={exhibit.odds.blue_if_bought}
      remark={exhibit.price.map(price => "A bid has to be under its asking price of {price}.")}
    >
      if exhibit.owner != first_seen.seller {
        <p role="alert">"{play.name_of(exhibit.owner)} has just bought it."</p>
      }
      <SlicedWarning play={play} first_seen={first_seen}/>
    </TradeSummary>
    <label>
      "Your bid"
      <input type="range" min="1" max={@slider_top} value={@amount} on.input={@amount = value}/>
    </label>
    <small class="muted">
      "You have {play.bids_left()} of this round's {bids_a_round} bids left. This only takes your turn if it's accepted."
      if play.own_bids_in(play.board.round).any(bid_id => play.board.bids[bid_id].status is :open) {
        " It replaces your open bid."
      }
    </small>
    <footer>
      <button type="button" class="ghost" on.click={considering.close()}>"Cancel"</button>
      <SendButton amount={edit @amount} disabled={@highest is none}/>
    </footer>
  </form>
}

// This sends no more than it said as a pointer went down on it, though a key or another finger can
// move the slider before the pointer comes up.
view SendButton(edit amount: Price, ...button) {
  var amount_pressed: Price = blue_payout

  <button
    class="primary"
    on.pointerdown={@amount_pressed = @amount}
    on.click={
      // A key's click has a count of 0, and mustn't be held to what an earlier pointer saw.
      is_by_pointer = event.click_count > 0
      if is_by_pointer { @amount = min(@amount, @amount_pressed) }
    }
    ...
  >
    "Bid {coins(@amount)}"
  </button>
}
