// The buttons that take a turn. The server decides, and the page shows its refusals.
import ../../share/species
import ../../share/terms { Price }
import ../../src/board { Exhibit }
import ../../src/market { Move }
import ../../src/playing
import ./considering
import ./play { Play }
import ./presses { WaryButton }
import ./price_dialog { PriceDialog }

pub view OwnerButtons(play: Play, exhibit: Exhibit) {
  live name = species.name_of(exhibit.number)

  // The round in which the dialog was opened. It closes when that ends, since the odds have moved.
  var pricing_in: Size? = none

  if exhibit.slice is none {
    <TurnButton play={play} move={:slice(exhibit.number)} class="small" aria-label="Slice {@name}">
      "Slice"
    </TurnButton>
  }
  <button
    class="small"
    aria-label="Price {@name}"
    disabled={not play.may_move()}
    on.click={@pricing_in = play.board.round}
  >
    "Price"
  </button>
  if @pricing_in == play.board.round and play.may_move() {
    <PriceDialog play={play} exhibit={exhibit} on.close={@pricing_in = none}/>
  }
}

pub view BuyButton(play: Play, exhibit: Exhibit, price: Price) {
  can_afford = play.me().coins >= price

  <button
    class="small buy"
    class.primary={can_afford}
    aria-label="Buy {species.name_of(exhibit.number)} for {price}"
    disabled={not (play.may_move() and can_afford)}
    on.click={considering.open(:purchase(play.lot_of(exhibit), price))}
  >
    if can_afford { "Buy for {price}" } else { "You need {price}" }
  </button>
}

pub view PassButton(play: Play) { <TurnButton play={play} move={:pass}>"Pass"</TurnButton> }

// One press takes the turn, with no dialog to tie it to a round.
view TurnButton(play: Play, move: Move, children: view(), ...button) {
  <WaryButton
    minding={:new_round}
    disabled={not play.may_move()}
    on.press={await Server.playing.take_turn(play.id, play.board.round, move)}
    ...
  >
    children()
  </WaryButton>
}
