// A game before its deal: the code to pass round, and who has come so far.
import browser
import icons { Icon }
import router
import widgets/dialog
import widgets/toasts
import ../../share/species { Species }
import ../../share/terms { basket_size, fewest_collectors, most_collectors }
import ../../src/game_view { GameView }
import ../../src/lobby
import ../../src/market { Seat }
import ../../src/playing
import ./mushroom { Mushroom }
import ./presses { WaryButton }
import ./wording

pub view Lobby(game: GameView) {
  <header>
    <hgroup>
      <h1>{game.title}</h1>
      <p>{wording.terms_of(game.settings)}</p>
      <p>{wording.bonus_of(game.settings)}</p>
      <p>{wording.finish_of(game.settings)}</p>
    </hgroup>
    if game.is_host {
      <div class="dealing">
        <div class="row"><HostButtons game={game}/></div>
        <p role="status">
          "{game.names.size.with_noun("collector", "collectors")}: {wording.list_of(game.names)}"
        </p>
      </div>
    } else {
      <span class="status">"Waiting for {game.names[0]} to deal"</span>
      <button
        on.click={
          await Server.lobby.leave(game.id)
          router.push("/")
        }
      >
        "Leave"
      </button>
    }
  </header>
  <div class="with-side">
    <ul class="seats">
      for seat, player in game.players key player { <SeatCard game={game} seat={seat}/> }
      if game.names.size < most_collectors {
        <li class="empty">
          <p>"Room for {most_collectors - game.names.size} more"</p>
          if game.is_host {
            <button on.click={await Server.lobby.add_computer(game.id)}>"Add a computer"</button>
          }
        </li>
      }
    </ul>
    <CodeCard code={game.code}/>
  </div>
}

view HostButtons(game: GameView) {
  <button
    class="ghost"
    on.click={
      if await dialog.confirm(
        "Call off {game.title}?",
        accept: "Call it off",
        is_destructive: true,
      ) {
        await Server.lobby.call_off(game.id)
        router.push("/")
      }
    }
  >
    "Call off"
  </button>
  <WaryButton
    minding={:new_person}
    class="primary"
    disabled={game.names.size < fewest_collectors}
    on.press={await Server.playing.deal(game.id, game.players)}
  >
    "Deal the mushrooms"
  </WaryButton>
}

view SeatCard(game: GameView, seat: Seat) {
  name = game.names[seat]

  <li class="card">
    <div class="bunch">
      for place in 0..basket_size {
        <Mushroom number={seat * basket_size + place} look={:whole}/>
      }
    </div>
    <strong>{name}</strong>
    <small class="muted">
      if seat == 0 { "Hosts, and brings" } else { "Brings" }
      " the {Species.all[seat].title}s"
    </small>
    if game.is_host and seat != game.own_seat {
      <button
        class="ghost small"
        aria-label="Remove {name}"
        on.click={await Server.lobby.remove(game.id, game.players[seat])}
      >
        "Remove"
      </button>
    }
  </li>
}

view CodeCard(code: Str) {
  live link = "{browser.window.origin}/join/{code}"

  <aside class="card stack">
    <h2>"Invite your friends"</h2>
    <p class="muted">"Anyone with this code can take a seat, until the host deals."</p>
    <p class="game-code">{code}</p>
    <button
      on.click={
        if await Clipboard.write(@link) {
          toasts.show("The link has been copied.", kind: :success)
        } else {
          toasts.show("Copy this link by hand: {@link}", duration: 0s)
        }
      }
    >
      <Icon name={icons.link}/>"Copy the link"
    </button>
  </aside>
}
