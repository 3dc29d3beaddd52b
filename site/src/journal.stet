// What has happened so far, with the latest first.
import ../../share/species
import ../../src/board { Board }
import ../../src/market { Turn }
import ./bid_alerts
import ./play { Play }
import ./wording { coins }

pub view Journal(play: Play) {
  board = play.board

  <div class="card journal">
    <h2>"Field notes"</h2>
    <div class="pages" tabindex="0" role="region" aria-label="Field notes">
      for round in reverse 1..=min(board.round, board.last_round) {
        turns = board.turns.filter(turn => turn.round == round)

        <h3>"Round {round}"</h3>
        if round < board.round {
          <p class="outcome" class.eventful={not turned_in(board, round).is_empty()}>
            {outcome(board, round)}
          </p>
          for collector in board.collectors if turns.all(turn => turn.seat != collector.seat) {
            <p>"{collector.name} ran out of time."</p>
          }
        } else if turns.is_empty() {
          <p class="muted">"Nobody has moved yet."</p>
        }
        for turn in turns.reversed() key turn.seat { <p>{describe(play, turn)}</p> }
        for bid_id in play.own_bids_in(round).reversed() {
          bid = board.bids[bid_id]

          // One that was accepted is among the turns.
          if bid.status is not :accepted and bid_alerts.outcome(bid) is some(news) {
            <p class="muted">{news}</p>
          }
        }
      }
    </div>
  </div>
}

// What happened as a round ended.
pub fn outcome(board: Board, round: Int) -> Text {
  names = turned_in(board, round)
  if names.is_empty() { "Nothing turned blue." } else { "{wording.list_of(names)} turned blue!" }
}

fn turned_in(board: Board, round: Int) -> List<Text> {
  board.exhibits
    .filter(it => it.blue_in is some(turned) and turned == round)
    .map(it => species.name_of(it.number))
}

fn describe(play: Play, turn: Turn) -> Text {
  deed = match turn.move {
    :slice(number) => "sliced {species.name_of(number)}"
    :ask(number, price) => "asked {coins(price)} for {species.name_of(number)}"
    :withdraw(number) => "took {species.name_of(number)} off sale"
    :buy(number, seller, price) =>
      "bought {species.name_of(number)} from {play.name_of(seller)} for {coins(price)}"
    :pass => "passed"
    :accepted_bid(bid_id) => {
      bid = play.board.bids[bid_id]
      "bid {coins(bid.amount)} for {species.name_of(bid.number)}, and {play.name_of(bid.seller)} accepted"
    }
  }

  "{play.name_of(turn.seat)} {deed}."
}
