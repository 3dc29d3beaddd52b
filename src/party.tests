// How scenes set a game up and play it. Ann, Bo and Cy have the seats 0, 1 and 2, and so the
// mushrooms 0 to 3, 4 to 7 and 8 to 11.
import calls { ExportCall }
import test_tabs { BrowserTab }
import server/scenarios { TestClient }
import ../share/terms { LastRound, Pace, Price }
import ./account { joined }
import ./bidding
import ./bids { Lot, Status }
import ./board { Board }
import ./game { Settings }
import ./game_view { GameView }
import ./lobby
import ./market { Move }
import ./playing

// A game that Ann hosts, and in which Bo and Cy have the next seats.
pub data Party { id: Text, code: Text, ann: TestClient, bo: TestClient, cy: TestClient }

// ## Setting up

pub fn gather(last_round: LastRound = 8, pace: Pace = :relaxed, has_bonus: Bool = true) -> Party {
  (ann, bo, cy) = (joined("Ann"), joined("Bo"), joined("Cy"))
  id = ann.send(Server.lobby.host(Settings { title: "Foray", last_round, pace, has_bonus }))
  code = ann.send(Server.game_view.show(id)).code
  for guest in [bo, cy] { _ = guest.send(Server.lobby.take_seat(code)) }
  Party { id, code, ann, bo, cy }
}

pub fn dealt(last_round: LastRound = 8, has_bonus: Bool = true) -> Party {
  party = gather(last_round, has_bonus: has_bonus)
  party.deal()
  party
}

// Cy leaves before the deal.
pub fn dealt_to_two(last_round: LastRound = 8, pace: Pace = :relaxed) -> Party {
  party = gather(last_round, pace)
  party.cy.send(Server.lobby.leave(party.id))
  party.deal()
  party
}

// Deals to Ann, to Bo and Cy unless she's alone, and then to a computer.
pub fn dealt_with_computer(is_alone: Bool) -> Party {
  party = gather()
  if is_alone {
    for guest in [party.bo, party.cy] { guest.send(Server.lobby.leave(party.id)) }
  }

  party.ann.send(Server.lobby.add_computer(party.id))
  party.deal()
  party
}

pub fn Party.deal(self) { @ann.send(Server.playing.deal(@id, @shown().players)) }

// ## Playing

pub fn Party.open_game(self, collector: TestClient) -> BrowserTab {
  collector.open_tab("/games/{@id}")
}

// The call that makes a move in the current round.
pub fn Party.turn(self, move: Move) -> ExportCall<()> {
  Server.playing.take_turn(@id, @board().round, move)
}

// The call that bids for a mushroom as it is now.
pub fn Party.bid(self, number: Int, amount: Price) -> ExportCall<()> {
  board = @board()
  exhibit = board.exhibits[number]
  is_sliced = exhibit.slice is not none
  lot = Lot { round: board.round, number, seller: exhibit.owner, is_sliced }
  Server.bidding.place(@id, lot, amount)
}

pub fn Party.play_round(self, ann: Move = :pass, bo: Move = :pass, cy: Move = :pass) {
  @ann.send(@turn(ann))
  @bo.send(@turn(bo))
  @cy.send(@turn(cy))
}

// ## Reading the game back, as its host sees it

pub fn Party.shown(self) -> GameView { @ann.send(Server.game_view.show(@id)) }

pub fn Party.board(self) -> Board { @shown().board else panic("it hasn't been dealt") }

pub fn Party.coins(self) -> List<Int> { @board().collectors.map(it => it.coins) }

pub fn Party.moved(self) -> List<Bool> { @board().collectors.map(it => it.has_moved) }

pub fn Party.statuses(self) -> List<Status> { @board().bids.map(it => it.status) }
