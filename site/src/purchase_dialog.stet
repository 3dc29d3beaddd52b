// A buyer is asked first, since another sale can move a button under their pointer.
import widgets/dialog
import widgets/toasts
import ../../share/species
import ../../share/terms { Price }
import ../../src/market { Seat }
import ../../src/playing
import ./exhibit_card { BonusNote, SecretHint }
import ./mushroom { Mushroom, look_of }
import ./play { Play }
import ./wording { coins }

// An offer as it stood when the buyer pressed Buy. The mushroom itself is drawn from the board,
// since a price stands through a slice.
pub data Offer { round: Size, number: Int, seller: Seat, price: Price, was_whole: Bool }

// This outlives the Buy button, so that a buyer who has been beaten is told so.
var considered: Offer? = none

pub fn consider(offer: Offer) { @considered = offer }

pub view PurchaseDialog(play: Play) {
  // The board may have gone while the dialog was last open.
  task start_closed { @considered = none }

  action pay(offer: Offer) {
    skip if running

    @considered = none
    await Server.playing.take_turn(
      play.id,
      offer.round,
      :buy(offer.number, offer.seller, offer.price),
    ) catch refusal {
      if refusal.kind is not :invalid { fail refusal }

      // Being beaten is part of the game, so this goes away by itself.
      toasts.show(refusal.message, kind: :warning, duration: 10s)
    }
  }

  if @considered is some(offer) {
    exhibit = play.board.exhibits[offer.number]

    <dialog.Dialog aria-label="Buy a mushroom" on.close={@considered = none}>
      <form on.submit={pay(offer)}>
        <div class="dialog-title">
          <Mushroom number={exhibit.number} look={look_of(exhibit)}/>
          <h2>"Buy the {species.name_of(exhibit.number)} from {play.name_of(offer.seller)}?"</h2>
        </div>
        <p class="muted">{wording.appraisal(exhibit, exhibit.odds.blue_if_bought)}</p>
        <BonusNote play={play} exhibit={exhibit}/>
        if offer.was_whole and exhibit.slice is some(slice) {
          <p role="alert">
            "{play.name_of(slice.slicer)} has just sliced it, so you won't get its secret."
          </p>
        }
        <SecretHint play={play} exhibit={exhibit}/>
        <footer>
          <button type="button" class="ghost" on.click={@considered = none}>"Cancel"</button>
          <button class="primary" autofocus>"Pay {coins(offer.price)}"</button>
        </footer>
      </form>
    </dialog.Dialog>
  }
}
