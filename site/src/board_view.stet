// A game in play.
import icons { Icon }
import ../../src/board { Collector }
import ./answer_dialog { AnswerDialog }
import ./bid_dialog { BidDialog }
import ./considering
import ./exhibit_card { ExhibitCard }
import ./journal { Journal }
import ./play { Play }
import ./purchase_dialog { PurchaseDialog }
import ./round_bar { RoundBar }
import ./sale_alerts { SaleAlerts }
import ./stall { Stall }
import ./wording { coins }

pub view BoardView(play: Play) {
  // A dialog may have been open when a board was last left, even another game's.
  task start_closed { considering.close() }

  <RoundBar play={play}/>
  <SaleAlerts play={play}/>
  <PurchaseDialog play={play}/>
  <BidDialog play={play}/>
  <AnswerDialog play={play}/>
  <div class="board">
    <Stall play={play}/>
    <div class="baskets">
      <Basket play={play} collector={play.me()}/>
      for collector in play.board.collectors if collector.seat != play.own_seat {
        <Basket play={play} collector={collector}/>
      }
    </div>
    <Journal play={play}/>
  </div>
}

view Basket(play: Play, collector: Collector) {
  exhibits = play.basket_of(collector.seat)

  <div id="basket-{collector.seat}" class="basket">
    <div class="row">
      <h2>
        if collector.seat == play.own_seat { "Your basket" } else { "{collector.name}'s basket" }
      </h2>
      <span class="badge warning purse"><Icon name={icons.coins}/>{coins(collector.coins)}</span>
      if collector.blue_count > 0 {
        <span class="badge primary purse">
          "{collector.blue_count} blue"
          if collector.bonus > 0 { " and a bonus of {collector.bonus}" }
          ", so {collector.worth} in all"
        </span>
      }
    </div>
    if exhibits.is_empty() {
      <p class="muted">"Sold out, with nothing left but coins."</p>
    }
    <ul>
      for exhibit in exhibits { <ExhibitCard play={play} exhibit={exhibit}/> }
    </ul>
  </div>
}
