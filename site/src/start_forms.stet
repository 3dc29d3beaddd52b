// The two ways into a game.
import router
import ../../share/terms { Pace, variety_bonus }
import ../../share/typed_code { TypedCode }
import ../../src/lobby
import ./layout { Field }

pub view HostForm() {
  <form
    class="card"
    on.submit={
      id = await Server.lobby.host(form)
      router.push("/games/{id}")
    }
  >
    <h2>"Start a new game"</h2>
    <Field label="Name of the game" name="title" value="A walk in the woods" required/>
    <Field label="Rounds" name="last_round" type="number" value="8" required/>
    <label>
      "Time for each round"
      <select name="pace" value="relaxed">
        for pace in Pace.all { <option value={pace.name}>{pace.label}</option> }
      </select>
    </label>
    <label><input name="has_bonus" type="checkbox" checked/> "Variety bonus"</label>
    <small class="muted">
      "{variety_bonus} extra coins for each other species that you hold in blue."
    </small>
    <label><input name="finishes_early" type="checkbox" checked/> "Finish early"</label>
    <small class="muted">"Once nothing more can turn blue, there's just one more round."</small>
    <button class="primary">"Host a game"</button>
  </form>
}

pub view CodeForm() {
  fn look_up(code: TypedCode) { router.push("/join/{typed_code.tidy(code)}") }

  <form class="card" on.submit={look_up(form)}>
    <h2>"Join a friend"</h2>
    <Field
      label="Their game's code"
      name="code"
      required
      autocomplete="off"
      autocapitalize="characters"
      data-never-store=""
    />
    <button>"Find the game"</button>
  </form>
}
