// Finishing early, through the page. Ann has the mushrooms 0 to 3, and Bo 4 to 7. In a quick deal,
// each Tall one turns one round after it's sliced, each Stout one two rounds after, and no others.
import tasks
import test_tabs { BrowserTab, css }
import server/scenarios { TestClient, kill, start, wait }
import ./account { joined }
import ./bidding
import ./bids { Lot }
import ./game { Settings }
import ./main { play, play_quick }
import ./party { Party, dealt, foray }
import ./playing

const finishing_early = foray(12, finishes_early: true)

// Each slices their Tall one in round 1 and their Stout one in round 2, and they then pass.
fn play_through(party: Party, last: Size) {
  party.play_round(:slice(0), :slice(4))
  party.play_round(:slice(1), :slice(5))
  for _ in 3..=last { party.play_round() }
  expect party.board().round == last + 1
}

const setting_is_on = "Finish early: just one more round once nothing more can turn blue"

test "finishing early is on unless the host turns it off, and is shown, and kept by a rematch"
    with scenarios, test_tabs {
  is_on = each(true, false)
  shown = if is_on { setting_is_on } else { "No early finish: every round is played" }
  play_quick(() => {
    people: List<TestClient> = [joined("Ann"), joined("Bo")]
    ann = people[0].open_tab("/")
    expect ann.is_checked("Finish early")
    if not is_on { ann.click("Finish early") }
    ann.type("Rounds", "12")
    ann.click("Host a game")
    code = ann.texts(css(".game-code"))[0]
    bo = people[1].open_tab("/join/{code}")
    expect ann.is_visible(shown) and bo.is_visible(shown)
    bo.click("Take a seat")
    wait(2s)
    ann.click("Deal the mushrooms")

    id = ann.address().replace("/games/", "")
    play_through(Party { id, code, people }, if is_on { 5 } else { 12 })
    wait(2s)
    bo.click("Play again")
    expect bo.is_visible("12 rounds of up to 3 minutes") and bo.is_visible(shown)
    wait(2s)
    ann.click("Join the rematch")
    wait(2s)
    bo.click("Deal the mushrooms")
    expect bo.is_visible("Round 1 of 12")
  })
}

test "the rules explain finishing early" with scenarios, test_tabs {
  play(() => {
    tab = joined("Ann").open_tab("/")
    tab.click("Rules")
    expect tab.has_text(css("dialog"), "the next round is the last")
  })
}

const last_call = "Last round: nothing more can turn blue."
const tie = "Ann and Bo share the win, with 30 coins"

fn shows_ordinary_round(tab: BrowserTab, heading: Str) -> Bool {
  wait(2s)
  tab.is_visible(heading) and not tab.is_visible(last_call)
}

fn shows_early_last_round(tab: BrowserTab, heading: Str) -> Bool {
  wait(2s)
  tab.is_visible(heading) and tab.is_visible(last_call)
}

test "the round after the last one turns is the last, although some are still whole"
    with scenarios, test_tabs {
  play_quick(() => {
    party = dealt(finishing_early, people: 2)
    (ann, bo) = (party.open_game(party.ann()), party.open_game(party.bo()))
    play_through(party, 2)
    expect shows_ordinary_round(ann, "Round 3 of 12") and ann.count(css(".exhibit.blue")) == 2
    party.play_round()
    expect shows_ordinary_round(ann, "Round 4 of 12")
    party.play_round()
    for tab in [ann, bo] {
      expect shows_early_last_round(tab, "Round 5 of 5") and tab.count(css(".exhibit.whole")) == 4
      expect tab.count(css(".pips span")) == 5
    }

    expect party.ann().send(Server.playing.final_waits(party.id)) fails e and e.kind is :forbidden
    for tab in [ann, bo] { tab.click("Pass") }
    wait(2s)
    for tab in [ann, bo] {
      expect tab.is_visible(tie) and tab.is_visible("Finished early, after 5 of 12 rounds.")
      expect tab.count(css(".fate")) == 8 and not tab.is_visible(last_call)
      expect tab.texts(css(".pages h3")) == [5, 4, 3, 2, 1].map(round => "Round {round}")
    }

    for call in [
      Server.playing.take_turn(party.id, 6, :pass),
      Server.bidding.place(party.id, Lot { round: 6, number: 4, seller: 1, is_sliced: true }, 1),
    ] {
      expect party.ann().send(call) fails e and e.message == "This game is over."
    }
  })
}

test "the list of games counts to an early last round, before a turn and after it"
    with scenarios, test_tabs {
  play_quick(() => {
    party = dealt(finishing_early, people: 2)
    play_through(party, 3)
    tab = party.ann().open_tab("/")
    expect tab.texts(css(".games .badge")) == ["Your turn in round 4"]
    party.play_round()
    wait(2s)
    expect tab.texts(css(".games .badge")) == ["Your turn in round 5 of 5"]
    party.ann().send(party.turn(:pass))
    wait(2s)
    expect tab.texts(css(".games .badge")) == ["Round 5 of 5"]
  })
}

test "a mushroom that's sliced late keeps the game going until it has turned"
    with scenarios, test_tabs {
  play_quick(() => {
    party = dealt(finishing_early, people: 2)
    party.play_round(:slice(0), :slice(4))
    party.play_round(ann: :slice(1))
    for _ in 3..=4 { party.play_round() }
    ann = party.open_game(party.ann())
    for round in 5..=8 {
      expect shows_ordinary_round(ann, "Round {round} of 12")
      expect ann.count(css(".exhibit.blue")) == 3
      party.play_round(bo: if round == 6 { :slice(5) } else { :pass })
    }

    expect shows_early_last_round(ann, "Round 9 of 9")
    party.play_round()
    wait(2s)
    expect ann.is_visible(tie) and ann.is_visible("Finished early, after 9 of 12 rounds.")
  })
}

// This is how an older game's settings are read, since `stet accept` records their defaults.
const older = Settings { title: "Foray", last_round: 12, pace: :relaxed, has_bonus: true }

test "nothing is said if the game was to end then anyway, lacks the setting, or is older than it"
    with scenarios, test_tabs {
  settings = each(
    foray(5, finishes_early: true),
    foray(12, finishes_early: false),
    foray(12, finishes_early: older.finishes_early),
  )

  play_quick(() => {
    party = dealt(settings, people: 2)
    play_through(party, 4)
    ann = party.open_game(party.ann())
    for round in 5..=settings.last_round {
      expect shows_ordinary_round(ann, "Round {round} of {settings.last_round}")
      party.play_round()
    }

    wait(2s)
    expect ann.is_visible(tie) and not ann.screen().contains("Finished early")
  })
}

test "collectors trade for the bonus in an early last round, and an acceptance ends the game"
    with scenarios, test_tabs {
  play_quick(() => {
    party = dealt(finishing_early, people: 2)
    (id, ann, bo) = (party.id, party.ann(), party.bo())
    play_through(party, 4)
    ann.send(party.bid(4, 10))
    bo.send(Server.bidding.accept(id, 0))
    tab = party.open_game(party.ann())
    expect shows_early_last_round(tab, "Round 5 of 5") and tab.is_visible("Waiting for Bo.")

    bo.send(party.bid(0, 10))
    ann.send(Server.bidding.accept(id, 1))
    wait(2s)
    expect tab.is_visible("Finished early, after 5 of 12 rounds.")
    expect tab.texts(css("tbody tr > *")).join(" ") == "Ann 1 10 2 5 35 Bo 1 10 2 5 35"
    tab.visit("/")
    expect tab.texts(css(".finished .badge")) == ["Shared the win, with 35 coins"]
  })
}

test "an early last round gets its full time, and is still the last after a restart"
    with scenarios, test_tabs {
  play_quick(() => {
    party = dealt(finishing_early, people: 2)
    play_through(party, 3)
    wait(party.time_left() + 1s)
    expect 178s < party.time_left() < 180s
    round_ends = party.shown().round_ends
    wait(1m)
    kill()
    start([])
    tab = party.open_game(party.ann())
    expect shows_early_last_round(tab, "Round 5 of 5") and party.shown().round_ends == round_ends

    party.ann().send(party.bid(4, 4))
    wait(party.time_left() - 3s)
    expect shows_early_last_round(tab, "Round 5 of 5") and party.board().bids[0].status is :open
    wait(3s)
    expect tab.is_visible(tie) and tab.is_visible("Finished early, after 5 of 12 rounds.")
    expect party.board().bids.map(bid => bid.status) == [:dropped]
  })
}

test "turns that race each other and the deadline begin one early last round, with its full time"
    with scenarios {
  lead = each(0ms, 2ms, 50ms)
  play_quick(() => {
    party = dealt(finishing_early, people: 2)
    play_through(party, 3)
    passing = party.turn(:pass)
    wait(party.time_left() - lead)
    simulate(only: [], () => {
      _ = tasks.map_index(2, i => party.people[i].post_call(passing))
      wait(2s)
      board = party.board()
      expect (board.round, board.last_round, board.is_over) == (5, 5, false)
      expect board.turns.all(turn => turn.round <= 4) and party.time_left() > 175s
    })
  })
}

test "a computer takes its turn in an early last round, and the game is then over"
    with scenarios, test_tabs {
  play_quick(() => {
    party = dealt(finishing_early, people: 1, computers: 1)
    tab = party.open_game(party.ann())
    for at, button in ["Slice Tall Foxcap", "Slice Stout Foxcap", "Pass", "Pass"] {
      expect shows_ordinary_round(tab, "Round {at + 1} of 12")
      tab.click(button)
      wait(2s)
    }

    expect shows_early_last_round(tab, "Round 5 of 5")
    tab.click("Pass")
    wait(4s)
    expect tab.is_visible("Finished early, after 5 of 12 rounds.")
    its_turns = party.board().turns.filter(turn => turn.seat == 1)
    expect its_turns.map(turn => turn.round) == [1, 2, 3, 4, 5]
    expect its_turns[..2].map(turn => turn.move) == [:slice(4), :slice(5)]
  })
}

// This measures the page, so it runs in Chromium.
test "the news of an early finish fits a phone, even with the longest title"
    with scenarios, test_tabs {
  set_time_limit(2m)
  play_quick(() => {
    party = dealt(foray(16, finishes_early: true, title: "W".repeat(60)), people: 2)
    play_through(party, 4)
    tab = party.ann().open_tab("/")
    tab.resize(390, 800)
    expect tab.is_visible("Your turn in round 5 of 5")
      and not tab.overflows_horizontally(css("html"))
    tab.visit("/games/{party.id}")
    expect tab.is_visible(last_call) and not tab.overflows_horizontally(css("html"))
  })
}
