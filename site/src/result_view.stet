// A game that's over: who won, and what every mushroom was fated to do.
import fields
import extra/data_table
import ../../share/species
import ../../share/terms { blue_payout }
import ../../src/board { Collector, Exhibit }
import ../../src/fate { Wait }
import ../../src/playing
import ./journal { Journal }
import ./mushroom { Mushroom, look_of }
import ./play { Play }
import ./wording { coins }

pub view ResultView(play: Play) {
  <div class="with-side">
    <div class="stack">
      <Winners play={play}/>
      <Standings collectors={play.board.collectors} has_bonus={play.board.has_bonus}/>
      <Fates play={play}/>
    </div>
    <aside><Journal play={play}/></aside>
  </div>
}

view Winners(play: Play) {
  // The board may have been scrolled far down when the game ended.
  task bring_into_view { Window.focus("winners") }

  board = play.board
  winners = board.collectors.filter(collector => collector.place == 1)
  verb = if winners.size == 1 { "wins" } else { "share the win" }

  <div class="card winners">
    <div class="bunch">
      for exhibit in board.exhibits
          if exhibit.blue_in is not none and board.collectors[exhibit.owner].place == 1 {
        <Mushroom number={exhibit.number} look={:blue}/>
      }
    </div>
    <h2 id="winners" tabindex="-1">
      "{wording.list_of(winners.map(it => it.name))} {verb}, with {coins(winners[0].worth)}"
    </h2>
    if play.is_cut_short {
      <p>"Finished early, after {board.last_round} of {play.chosen_rounds} rounds."</p>
    }
    <p>"End of the last round: {journal.outcome(board, board.last_round)}"</p>
  </div>
}

data Standing { place: Int, name: Text, coins: Int, blue_count: Int, bonus: Int, worth: Int }

Standing is fields.Fields

view Standings(collectors: List<Collector>, has_bonus: Bool) {
  live rows = collectors.map(it => Standing {
    place: it.place,
    name: it.name,
    coins: it.coins,
    blue_count: it.blue_count,
    bonus: it.bonus,
    worth: it.worth,
  })

  live columns = [
    data_table.column("name", "Collector"),
    data_table.column("place", "Place"),
    data_table.column("coins", "Coins in hand"),
    data_table.column("blue_count", "Blue, at {blue_payout} each"),
    data_table.column("bonus", "Variety bonus"),
    data_table.column("worth", "Total"),
  ].filter(column => has_bonus or column.field != "bonus")
  live table = data_table.table(@rows, row => row.name, @columns, default_sort: "place")

  <data_table.Table table={@table} label="Standings"/>
}

view Fates(play: Play) {
  live waits = Server.playing.final_waits(play.id)

  <h2>"What the deal had in store"</h2>
  <ul class="fates">
    for number, wait in @waits else [] key number {
      exhibit = play.board.exhibits[number]

      <li class.paid={exhibit.blue_in is not none}>
        <Mushroom number={number} look={look_of(exhibit)}/>
        <div>
          <strong>{species.name_of(number)}</strong>
          <small class="fate">{story(exhibit, wait)}</small>
          <small class="muted">"Held by {play.name_of(exhibit.owner)}"</small>
        </div>
      </li>
    }
  </ul>
}

fn story(exhibit: Exhibit, fated_wait: Wait?) -> Text {
  if exhibit.blue_in is some(round) { return "Turned blue in round {round}" }
  wait = fated_wait else return "Was never going to turn"
  slice = exhibit.slice else return "Needed a slice and {wait.with_noun("round", "rounds")}"
  "Would have turned in round {slice.round + wait}"
}
