// A game has one address, from the gathering to the result.
import router
import tab
import ../../src/game_view
import ../../src/playing
import ../../src/rematch
import ./bid_alerts { BidToasts }
import ./board_view { BoardView }
import ./layout { Shell }
import ./lobby_view { Lobby }
import ./play { Play }
import ./presses { ChangeWatch }
import ./result_view { ResultView }

view GameScreen(id: Text) at "/games/{id}" in Shell {
  live game = await Server.game_view.show(id)
  live hints = await Server.playing.my_hints(id)

  // A hidden page doesn't follow changes by itself, and that's when its title is needed.
  task watch_for_turns {
    run while not tab.visible and @game.board?.is_over != true

    loop {
      await sleep(5s)
      Server.refresh()
    }
  }

  <title>{@game.title}</title>
  <ChangeWatch game={@game}/>
  if @game.board is some(board) {
    play = Play {
      id,
      board,
      own_seat: @game.own_seat,
      hints: @hints,
      round_ends: @game.round_ends,
      chosen_rounds: @game.settings.last_round,
      is_cut_short: @game.is_cut_short,
    }
    if call_to_act(play) is some(call) { <title>"{call}: {@game.title}"</title> }
    <BidToasts play={play}/>
    <header>
      <h1>{@game.title}</h1>
      if board.is_over { <RematchButton id={id} has_rematch={@game.has_rematch}/> }
    </header>
    if board.is_over { <ResultView play={play}/> } else { <BoardView play={play}/> }
  } else {
    <Lobby game={@game}/>
  }
}

fn call_to_act(play: Play) -> Text? {
  if play.bids_to_answer().is_empty() {
    return if play.may_move() { "Your turn" } else { none }
  }

  if play.may_move() { "A bid, and your turn" } else { "A bid for you" }
}

view RematchButton(id: Text, has_rematch: Bool) {
  <button
    class="primary"
    on.click={
      next = await Server.rematch.play_again(id)
      router.push("/games/{next}")
    }
  >
    if has_rematch { "Join the rematch" } else { "Play again" }
  </button>
}
