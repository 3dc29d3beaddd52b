// A buyer is asked first, since another sale can move a button under their pointer.
import widgets/dialog
import widgets/toasts
import ../../share/species
import ../../share/terms { Price }
import ../../src/bids { Lot }
import ../../src/playing
import ./play { Play }
import ./trade_summary { SlicedWarning, TradeSummary }
import ./wording { coins }

// An offer as it stood when the buyer pressed Buy. The mushroom itself is drawn from the board,
// since a price stands through a slice.
pub data Offer { lot: Lot, price: Price }

// This outlives the Buy button, so that a buyer who has been beaten is told so.
var considered: Offer? = none

pub fn consider(offer: Offer) { @considered = offer }

pub view PurchaseDialog(play: Play) {
  // The board may have gone while the dialog was last open.
  task start_closed { @considered = none }

  action pay(offer: Offer) {
    skip if running

    @considered = none
    Lot { round, number, seller, .. } = offer.lot
    await Server.playing.take_turn(
      play.id,
      round,
      :buy(number, seller, offer.price),
    ) catch refusal {
      if refusal.kind is not :invalid { fail refusal }

      // Being beaten is part of the game, so this goes away by itself.
      toasts.show(refusal.message, kind: :warning, duration: 10s)
    }
  }

  if @considered is some(offer) {
    exhibit = play.board.exhibits[offer.lot.number]

    <dialog.Dialog aria-label="Buy a mushroom" on.close={@considered = none}>
      <form on.submit={pay(offer)}>
        <TradeSummary
          play={play}
          exhibit={exhibit}
          heading="Buy the {species.name_of(exhibit.number)} from {play.name_of(offer.lot.seller)}?"
          chance={exhibit.odds.blue_if_bought}
        >
          <SlicedWarning play={play} first_seen={offer.lot}/>
        </TradeSummary>
        <footer>
          <button type="button" class="ghost" on.click={@considered = none}>"Cancel"</button>
          <button class="primary" autofocus>"Pay {coins(offer.price)}"</button>
        </footer>
      </form>
    </dialog.Dialog>
  }
}
