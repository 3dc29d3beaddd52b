// Where an invitation's link, or a code that's typed in, leads.
import router
import ../../share/terms { basket_size }
import ../../src/lobby
import ./layout { Shell }
import ./mushroom { Mushroom }
import ./wording

view JoinScreen(code: Text) at "/join/{code}" in Shell {
  live invitation = await Server.lobby.invitation(code)

  <title>"Join {@invitation.title}"</title>
  <div class="card stack centered">
    <div class="bunch">
      for seat in 0..@invitation.names.size {
        <Mushroom number={seat * basket_size} look={:whole}/>
      }
    </div>
    <h1>{@invitation.title}</h1>
    <p class="muted">{wording.terms_of(@invitation.settings)}</p>
    <p class="muted">{wording.bonus_of(@invitation.settings)}</p>
    <p class="muted">{wording.finish_of(@invitation.settings)}</p>
    <p>"At the table: {wording.list_of(@invitation.names)}"</p>
    if @invitation.own_game_id is some(id) {
      <a class="button primary" href="/games/{id}">"Go to your seat"</a>
    } else {
      <button
        class="primary"
        on.click={
          id = await Server.lobby.take_seat(code)
          router.replace("/games/{id}")
        }
      >
        "Take a seat"
      </button>
    }
  </div>
}
