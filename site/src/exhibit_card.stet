// One mushroom: how it looks, its public odds, and what its slicer alone knows.
import ../../share/species
import ../../share/terms { blue_payout }
import ../../src/board { Exhibit }
import ../../src/odds { RoundOdds }
import ./bid_dialog { BidButton }
import ./move_buttons { BuyButton, OwnerButtons }
import ./mushroom { Mushroom, look_of }
import ./open_bid { OpenBid }
import ./play { Play }
import ./secret_hint { SecretHint }
import ./wording { coins }

pub view ExhibitCard(play: Play, exhibit: Exhibit) {
  look = look_of(exhibit)
  chance = exhibit.odds.blue_by_end
  quiet_round = if look is :pale { play.quiet_round(exhibit.number) } else { none }

  <li
    id="mushroom-{exhibit.number}"
    class="card exhibit {look.name}"
    class.spent={chance.ways == 0}
  >
    if exhibit.price is some(price) { <p class="price-tag">"Asking {price}"</p> }
    <div class="portrait">
      <Mushroom number={exhibit.number} look={look}/>
      <p class="odds">
        if look is :blue {
          <b>"Blue!"</b> <small>"pays {coins(blue_payout)}"</small>
        } else {
          <b>{chance.percent()}</b>
          <small>
            if look is :whole { "if sliced next" } else { "to end blue" }
          </small>
        }
      </p>
    </div>
    <hgroup>
      <h3>{species.name_of(exhibit.number)}</h3>
      <p class="history">{history(play, exhibit)}</p>
    </hgroup>
    if look is not :whole {
      <ol class="rounds" aria-label="Round by round">
        for entry in exhibit.odds.rounds {
          <RoundCell
            entry={entry}
            class.current={entry.round == play.board.round and look is :pale}
            class.quiet={quiet_round == entry.round}
          />
        }
      </ol>
    }
    <SecretHint play={play} exhibit={exhibit}/>
    for bid_id in play.bid_ids(bid => bid.status is :open and bid.number == exhibit.number) {
      bid = play.board.bids[bid_id]

      <OpenBid play={play} bid_id={bid_id}>
        if bid.bidder == play.own_seat {
          "You bid {bid.amount}"
        } else {
          "{play.name_of(bid.bidder)} bids {bid.amount}"
        }
      </OpenBid>
    }
    <div class="moves">
      if exhibit.owner == play.own_seat {
        <OwnerButtons play={play} exhibit={exhibit}/>
      } else {
        if exhibit.price is some(price) {
          <BuyButton play={play} exhibit={exhibit} price={price}/>
        }
        <BidButton play={play} exhibit={exhibit}/>
      }
    </div>
  </li>
}

fn history(play: Play, exhibit: Exhibit) -> Text {
  if exhibit.blue_in is some(round) { return "Turned in round {round}" }
  slice = exhibit.slice else return "Not sliced yet"
  slicer = if slice.slicer == play.own_seat { "you" } else { play.name_of(slice.slicer) }
  "Sliced by {slicer} in round {slice.round}"
}

view RoundCell(entry: RoundOdds, ...li) {
  (mark, meaning) = wording.round_cell(entry)

  <li
    class.open={entry.prospect is :may_turn(_)}
    class.turned={entry.prospect is :turned | :already_blue}
    data-tip={meaning}
    ...
  >
    <small aria-hidden="true">"R{entry.round}"</small>
    <b aria-hidden="true">{mark}</b>
    <span class="sr-only">{meaning}</span>
  </li>
}
