// A game has one address, from the gathering to the result.
import ../../src/game_view
import ./layout { Shell }
import ./lobby_view { Lobby }

view GameScreen(id: Text) at "/games/{id}" in Shell {
  live game = await Server.game_view.show(id)

  <title>{@game.settings.title}</title>
  <Lobby game={@game}/>
}
