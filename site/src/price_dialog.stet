// Where an owner names a price, changes it or takes it back.
import widgets/dialog
import ../../share/species
import ../../share/terms { Price, blue_payout }
import ../../src/board { Exhibit }
import ../../src/playing
import ./play { Play }
import ./trade_summary { TradeSummary }
import ./wording { coins }

// `OwnerButtons` draws this, so it closes with its round, with the owner's turn or with a sale.
pub view PriceDialog(play: Play, exhibit: Exhibit, on.close) {
  var price: Price = first_price(exhibit)

  <dialog.Dialog aria-label="Name a price" on.close={on.close()}>
    <form
      data-never-store=""
      on.submit={
        await Server.playing.take_turn(play.id, play.board.round, :ask(exhibit.number, @price))
      }
    >
      <TradeSummary
        play={play}
        exhibit={exhibit}
        heading="Sell the {species.name_of(exhibit.number)}"
        chance={exhibit.odds.blue_by_end}
      />
      <label>
        "Asking price" <input type="range" min="1" max={blue_payout} value={edit @price}/>
      </label>
      <small class="muted">
        "This takes your turn. The price stands until someone buys, or the mushroom turns blue."
      </small>
      <footer>
        if exhibit.price is not none {
          <button
            type="button"
            on.click={
              await Server.playing.take_turn(play.id, play.board.round, :withdraw(exhibit.number))
            }
          >
            "Take it off sale"
          </button>
        }
        <button type="button" class="ghost" on.click={on.close()}>"Cancel"</button>
        <button class="primary">"Ask {coins(@price)}"</button>
      </footer>
    </form>
  </dialog.Dialog>
}

// The slider starts at the price that's being asked, or else at what the public odds suggest.
fn first_price(exhibit: Exhibit) -> Price {
  exhibit.price else Price.of(exhibit.odds.blue_by_end.times(blue_payout)) else 1
}
