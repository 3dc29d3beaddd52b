// Which round it is, and whose turns are still to come.
import ./bid_alerts { BidNotices }
import ./countdown { Countdown }
import ./journal
import ./move_buttons { PassButton }
import ./play { Play }
import ./wording

pub view RoundBar(play: Play) {
  (round, last_round) = (play.board.round, play.board.last_round)

  <div class="card round-bar" class.to-move={play.may_move()}>
    <div class="progress">
      <h2>"Round {round} of {last_round}"</h2>
      <div class="pips" aria-hidden="true">
        for pip in 1..=last_round { <span class.reached={pip <= round}></span> }
      </div>
    </div>
    <div class="prompt" role="status">
      if play.is_cut_short {
        <strong class="last-round">"Last round: nothing more can turn blue."</strong>
      }
      <strong>{prompt(play)}</strong>
      if round > 1 {
        <small>"End of round {round - 1}: {journal.outcome(play.board, round - 1)}"</small>
      }
    </div>
    if play.round_ends is some(end) { <Countdown until={end}/> }
    <PassButton play={play}/>
    <div class="bid-notices"><BidNotices play={play}/></div>
  </div>
}

fn prompt(play: Play) -> Text {
  if play.may_move() { return "Your turn: slice, price, buy or bid." }

  to_move = play.board.collectors.filter(it => not it.has_moved).map(it => it.name)
  "Waiting for {wording.list_of(to_move)}."
}
