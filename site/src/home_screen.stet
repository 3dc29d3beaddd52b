// The first screen has a person's games, and the ways to start another.
import ../../src/home { ListedGame }
import ../../src/lobby
import ./layout { Field, Shell }

view HomeScreen() at "/" in Shell {
  live games = await Server.home.my_games()

  <div class="with-side">
    <div class="stack">
      <h1>"Your games"</h1>
      if @games.is_empty() {
        <p class="empty">"No games under way. Host one, or ask a friend for their code."</p>
      }
      <ul class="games">
        for game in @games { <GameLink game={game}/> }
      </ul>
    </div>
    <aside class="stack"><HostForm/></aside>
  </div>
}

view GameLink(game: ListedGame) {
  <li class="card"><strong>{game.title}</strong><small>{game.names.join(", ")}</small></li>
}

view HostForm() {
  <form class="card" on.submit={_ = await Server.lobby.host(form)}>
    <h2>"Start a new game"</h2>
    <Field label="Name of the game" name="title" value="A walk in the woods" required/>
    <Field label="Rounds" name="last_round" type="number" value="8" required/>
    <button class="primary">"Host a game"</button>
  </form>
}
