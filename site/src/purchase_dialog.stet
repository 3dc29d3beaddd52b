// A buyer is asked first, since another sale can move a button under their pointer.
import widgets/dialog
import widgets/toasts
import ../../share/species
import ../../share/terms { Price }
import ../../src/bids { Lot }
import ../../src/market { Move }
import ../../src/playing
import ./considering
import ./play { Play }
import ./trade_summary { SlicedWarning, TradeSummary }
import ./wording { coins }

// This stays open whatever happens, so that a buyer who has been beaten is told so when they pay.
// The mushroom itself is drawn from the board, since a price stands through a slice.
pub view PurchaseDialog(play: Play) {
  action pay(lot: Lot, price: Price) {
    skip if running

    considering.close()
    buying = Move.buy(lot.number, lot.seller, price)
    await Server.playing.take_turn(play.id, lot.round, buying) catch refusal {
      if refusal.kind is not :invalid { fail refusal }

      // Being beaten is part of the game, so this goes away by itself.
      toasts.show(refusal.message, kind: :warning, duration: 10s)
    }
  }

  if considering.trade is some(:purchase(lot, price)) {
    exhibit = play.board.exhibits[lot.number]

    <dialog.Dialog aria-label="Buy a mushroom" on.close={considering.close()}>
      <form on.submit={pay(lot, price)}>
        <TradeSummary
          play={play}
          exhibit={exhibit}
          heading="Buy the {species.name_of(exhibit.number)} from {play.name_of(lot.seller)}?"
          chance={exhibit.odds.blue_if_bought}
        >
          <SlicedWarning play={play} first_seen={lot}/>
        </TradeSummary>
        <footer>
          <button type="button" class="ghost" on.click={considering.close()}>"Cancel"</button>
          <button class="primary" autofocus>"Pay {coins(price)}"</button>
        </footer>
      </form>
    </dialog.Dialog>
  }
}
