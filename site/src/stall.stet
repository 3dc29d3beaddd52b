// Every mushroom that's for sale, in one place.
import ../../share/species
import ./move_buttons { BuyButton }
import ./mushroom { Mushroom, look_of }
import ./play { Play }

pub view Stall(play: Play) {
  <div class="card stack stall">
    <h2>"For sale"</h2>
    if play.board.exhibits.all(exhibit => exhibit.price is none) {
      <p class="muted">"Nothing just now. Put a price on one of yours?"</p>
    }
    for exhibit in play.board.exhibits {
      price = exhibit.price else continue
      is_own = exhibit.owner == play.own_seat

      <div class="offer">
        <Mushroom number={exhibit.number} look={look_of(exhibit)}/>
        <div>
          <strong>{species.name_of(exhibit.number)}</strong>
          <small class="muted">
            {exhibit.odds.blue_if_bought.percent()}
            if exhibit.slice is none { " if sliced next round" }
            if is_own { ", yours" } else { ", from {play.name_of(exhibit.owner)}" }
          </small>
        </div>
        if is_own {
          <span class="badge warning">"Asking {price}"</span>
        } else {
          <BuyButton play={play} exhibit={exhibit} price={price}/>
        }
      </div>
    }
  </div>
}
