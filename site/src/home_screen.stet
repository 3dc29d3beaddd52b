// The first screen has a person's games, and the ways to start another.
import router
import ../../share/terms { Pace, basket_size }
import ../../src/home { ListedGame }
import ../../src/lobby
import ./layout { Field, Shell }
import ./mushroom { Mushroom }
import ./wording

view HomeScreen() at "/" in Shell {
  live games = await Server.home.my_games()

  <div class="with-side">
    <div class="stack">
      <h1>"Your games"</h1>
      if @games.is_empty() {
        <p class="empty">"No games under way. Host one, or ask a friend for their code."</p>
      }
      <ul class="games">
        for game in @games { <GameLink game={game}/> }
      </ul>
    </div>
    <aside class="stack"><HostForm/><CodeForm/></aside>
  </div>
}

view GameLink(game: ListedGame) {
  <li>
    <a class="card" href="/games/{game.id}">
      <Mushroom number={game.own_seat * basket_size} look={:whole}/>
      <div>
        <strong>{game.title}</strong><small class="muted">{wording.list_of(game.names)}</small>
      </div>
    </a>
  </li>
}

view HostForm() {
  <form
    class="card"
    on.submit={
      id = await Server.lobby.host(form)
      router.push("/games/{id}")
    }
  >
    <h2>"Start a new game"</h2>
    <Field label="Name of the game" name="title" value="A walk in the woods" required/>
    <Field label="Rounds" name="last_round" type="number" value="8" required/>
    <label>
      "Time for each round"
      <select name="pace" value="relaxed">
        for pace in Pace.all { <option value={pace.name}>{pace.label}</option> }
      </select>
    </label>
    <button class="primary">"Host a game"</button>
  </form>
}

view CodeForm() {
  fn look_up(code: Text) { router.push("/join/{code}") }

  <form class="card" on.submit={look_up(form)}>
    <h2>"Join a friend"</h2>
    <Field
      label="Their game's code"
      name="code"
      required
      autocomplete="off"
      autocapitalize="characters"
      data-never-store=""
    />
    <button>"Find the game"</button>
  </form>
}
