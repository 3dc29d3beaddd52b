// A mushroom can be sold while its owner is looking elsewhere, so a toast tells them.
import widgets/toasts
import ../../share/species
import ./play { Play }
import ./wording { coins }

pub view SaleAlerts(play: Play) {
  var seen_count = play.board.turns.size

  task announce {
    restart on play.board.turns.size

    for at, turn in play.board.turns {
      if at >= @seen_count
          and turn.move is :buy(number, seller, price)
          and seller == play.own_seat {
        toasts.show(
          "{play.name_of(turn.seat)} bought your {species.name_of(number)} for {coins(price)}.",
          kind: :success,
        )
      }
    }

    @seen_count = play.board.turns.size
  }
}
