// How scenes set a game up and play it. Ann, Bo and Cy have the seats 0, 1 and 2, and so the
// mushrooms 0 to 3, 4 to 7 and 8 to 11.
import calls { ExportCall }
import test_tabs { BrowserTab }
import server/scenarios { TestClient }
import ../share/terms { LastRound, Pace, Price }
import ./account { joined }
import ./bidding
import ./bids { Lot, Status }
import ./board { Board }
import ./game_view { GameView }
import ./lobby { NewSettings }
import ./market { Move }
import ./playing

pub data Party {
  id: Text,
  code: Text,
  people: List<TestClient>,  // by seat, with the host first
}

pub fn Party.ann(self) -> TestClient { @people[0] }
pub fn Party.bo(self) -> TestClient { @people[1] }
pub fn Party.cy(self) -> TestClient { @people[2] }

// ## Setting up

pub fn foray(
  last_round: LastRound = 8,
  pace: Pace = :relaxed,
  has_bonus: Bool = true,
  finishes_early: Bool = false,
  title: Str = "Foray",
) -> NewSettings {
  NewSettings { title, last_round, pace, has_bonus, finishes_early }
}

// The first of these people hosts a game, and the rest take their seats.
pub fn seat_all(people: [TestClient], settings: NewSettings = foray()) -> Party {
  id = people[0].send(Server.lobby.host(settings))
  code = people[0].send(Server.game_view.show(id)).code
  for guest in people[1..] { _ = guest.send(Server.lobby.take_seat(code)) }
  Party { id, code, people }
}

// Seats that many of Ann, Bo and Cy, and then the computers.
pub fn gather(settings: NewSettings = foray(), people: Size = 3, computers: Size = 0) -> Party {
  party = seat_all(["Ann", "Bo", "Cy"][..people].map(name => joined(name)), settings)
  for _ in 0..computers { party.ann().send(Server.lobby.add_computer(party.id)) }
  party
}

pub fn dealt(settings: NewSettings = foray(), people: Size = 3, computers: Size = 0) -> Party {
  party = gather(settings, people, computers)
  party.deal()
  party
}

pub fn Party.deal(self) { @people[0].send(Server.playing.deal(@id, @shown().players)) }

// ## Playing

pub fn Party.open_game(self, collector: TestClient) -> BrowserTab {
  collector.open_tab("/games/{@id}")
}

// The call that makes a move in the current round.
pub fn Party.turn(self, move: Move) -> ExportCall<()> {
  Server.playing.take_turn(@id, @board().round, move)
}

// The call that bids for a mushroom as it is now.
pub fn Party.bid(self, number: Int, amount: Price) -> ExportCall<()> {
  board = @board()
  exhibit = board.exhibits[number]
  is_sliced = exhibit.slice is not none
  lot = Lot { round: board.round, number, seller: exhibit.owner, is_sliced }
  Server.bidding.place(@id, lot, amount)
}

// Each of the people takes their turn, in the order of their seats.
pub fn Party.play_round(self, ann: Move = :pass, bo: Move = :pass, cy: Move = :pass) {
  for seat, person in @people { person.send(@turn([ann, bo, cy][seat])) }
}

// ## Reading the game back, as its host sees it

pub fn Party.shown(self) -> GameView { @people[0].send(Server.game_view.show(@id)) }

pub fn Party.board(self) -> Board { @shown().board else panic("it hasn't been dealt") }

pub fn Party.coins(self) -> List<Int> { @board().collectors.map(it => it.coins) }

pub fn Party.moved(self) -> List<Bool> { @board().collectors.map(it => it.has_moved) }

pub fn Party.statuses(self) -> List<Status> { @board().bids.map(it => it.status) }

pub fn Party.time_left(self) -> Duration {
  (@shown().round_ends else panic("it isn't being played")) - Clock.now()
}
