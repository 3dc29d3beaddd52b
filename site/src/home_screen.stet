// The first screen has a person's games, and the ways to start another.
import ../../share/terms { basket_size }
import ../../src/home { ListedGame, Progress }
import ./layout { Shell }
import ./mushroom { Look, Mushroom }
import ./start_forms { CodeForm, HostForm }
import ./wording { coins }

view HomeScreen() at "/" in Shell {
  live games = await Server.home.my_games()
  live current = @games.filter(game => game.progress is not :finished(_, _, _))
  live finished = @games.filter(game => game.progress is :finished(_, _, _))

  <div class="home">
    <div class="stack current">
      <h1>"Your games"</h1>
      if @current.is_empty() {
        <div class="empty">
          <div class="bunch">
            for look in Look.all { <Mushroom number={mushroom.mascot} look={look}/> }
          </div>
          <p>"No games under way. Host one, or ask a friend for their code."</p>
        </div>
      }
      <GameList games={@current}/>
    </div>
    <aside class="stack"><HostForm/><CodeForm/></aside>
    if not @finished.is_empty() {
      <div class="stack finished"><h2>"Finished"</h2><GameList games={@finished}/></div>
    }
  </div>
}

view GameList(games: List<ListedGame>) {
  <ul class="games">
    for game in games {
      <li>
        <a class="card" href="/games/{game.id}">
          <Mushroom number={game.own_seat * basket_size} look={emblem(game.progress)}/>
          <div>
            <strong>{game.title}</strong><small class="muted">{wording.list_of(game.names)}</small>
          </div>
          <ProgressBadge progress={game.progress}/>
        </a>
      </li>
    }
  </ul>
}

fn emblem(progress: Progress) -> Look {
  match progress {
    :gathering => :whole
    :finished(place, _, _) if place == 1 => :blue
    else => :pale
  }
}

view ProgressBadge(progress: Progress) {
  match progress {
    :gathering => <span class="badge warning">"Not dealt yet"</span>
    :playing(round, last_round, has_moved, is_cut_short) => if has_moved {
      <span class="badge">"Round {round} of {last_round}"</span>
    } else if is_cut_short {
      <span class="badge primary">"Your turn in round {round} of {last_round}"</span>
    } else {
      <span class="badge primary">"Your turn in round {round}"</span>
    }
    :finished(place, worth, is_shared) => if place > 1 {
      <span class="badge">"Place {place}, with {coins(worth)}"</span>
    } else if is_shared {
      <span class="badge success shared-win">"Shared the win, with {coins(worth)}"</span>
    } else {
      <span class="badge success">"Won with {coins(worth)}"</span>
    }
  }
}
