// A press that began before the page changed was meant for what it showed then. So, most likely,
// was one that began just afterward, since nobody can read that fast.
import browser
import calls
import ../../share/terms { seats_changed }
import ../../src/game { Player }
import ../../src/game_view { GameView }

const time_to_look = 500ms

pub type Change = new_round | new_person

table warning(change: Change) -> Str {
  :new_round  => "A new round has begun. Have another look."
  :new_person => seats_changed
}

// A button that refuses a press which began too soon after that change, and says why.
pub view WaryButton(minding: Change, on.press, children: view(), ...button) {
  <button
    on.click={if began_too_soon(minding) { refuse(minding) } else { await on.press() }}
    on.pointerdown={await warn_on_release(minding)}
    ...
  >
    children()
  </button>
}

// The change may move the button from under a pointer that's down. No click then comes to be
// refused, and without this the person wouldn't be told why nothing happened.
fn warn_on_release(change: Change) {
  await Window.wait_for(["pointerup", "pointercancel"])
  if began_too_soon(change) { refuse(change) }
}

fn began_too_soon(change: Change) -> Bool {
  @shown_at.get(change) is some(shown) and start_of_press() - shown <= time_to_look
}

fn refuse(change: Change) { fail calls.invalid(warning(change)) }

// ## When the page changed

data Sight { game_id: Text, round: Size?, people: List<Player> }

// These outlive the screen, which starts over if Back finds that the game has moved on.
var last_sight: Sight? = none
var shown_at = Map<Change, MonotonicTime>()  // the latest of each

// Draw this with the game, whatever stage it's at.
pub view ChangeWatch(game: GameView) {
  live sight = Sight {
    game_id: game.id,
    round: game.board?.round,
    people: game.players.filter(player => player is :person(_)),
  }

  task note_changes {
    restart on @sight

    await next_draw()
    if @last_sight is some(before) and before.game_id == @sight.game_id {
      now = Clock.monotonic()
      if @sight.round != before.round { @shown_at[:new_round] = now }
      if @sight.people.any(it => not before.people.has(it)) { @shown_at[:new_person] = now }
    }

    @last_sight = @sight
  }
}

// ## When a press began

data Press { began: MonotonicTime, ended: MonotonicTime }

var held_since = Map<Text, MonotonicTime>()  // by pointer or key
var last_press: Press? = none

// The whole page is listened to, since a button may be disabled or elsewhere as its press begins.
task listen {
  document.on_pointerdown(it => hold("pointer {it.pointer_id}"), capture: true)
  document.on_pointerup(it => release("pointer {it.pointer_id}"), capture: true)
  document.on_pointercancel(it => release("pointer {it.pointer_id}"), capture: true)
  document.on_keydown(it => if not it.repeat { hold(it.code) }, capture: true)
  document.on_keyup(it => release(it.code), capture: true)
  await sleep(forever)
}

fn hold(input: Str) {
  @held_since[input] = Clock.monotonic()
  @last_press = none
}

fn release(input: Str) {
  began = @held_since.swap_remove(input) else return
  @last_press = Press { began, ended: Clock.monotonic() }
}

// A phone may hold a click back this long, to see whether the tap is a double one.
const longest_click_delay = 400ms

// A click by Enter or by a screen reader follows no release, and is the whole of its press.
fn start_of_press() -> MonotonicTime {
  now = Clock.monotonic()
  if @last_press is some(press) and now - press.ended <= longest_click_delay { return press.began }
  now
}
