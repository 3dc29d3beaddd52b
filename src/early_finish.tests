// Finishing early, through the page. Ann has the mushrooms 0 to 3, and Bo 4 to 7. In a quick deal,
// each Tall one turns one round after it's sliced, each Stout one two rounds after, and no others.
import test_tabs { css }
import server/scenarios { TestClient, wait }
import ./account { joined }
import ./game_view
import ./main { play, play_quick }
import ./market { Move }
import ./playing

data Duel { id: Text, ann: TestClient, bo: TestClient }

fn Duel.play_round(self, round: Size, ann: Move = :pass, bo: Move = :pass) {
  @ann.send(Server.playing.take_turn(@id, round, ann))
  @bo.send(Server.playing.take_turn(@id, round, bo))
}

// Each slices their Tall one in round 1 and their Stout one in round 2, and they then pass.
fn Duel.play_through(self, last: Size) {
  @play_round(1, :slice(0), :slice(4))
  @play_round(2, :slice(1), :slice(5))
  for round in 3..=last { @play_round(round) }
}

const setting_is_on = "Finish early: just one more round once nothing more can turn blue"

test "finishing early is on unless the host turns it off, and is shown, and kept by a rematch"
    with scenarios, test_tabs {
  is_on = each(true, false)
  shown = if is_on { setting_is_on } else { "No early finish: every round is played" }
  play_quick(() => {
    (anns_account, bos_account) = (joined("Ann"), joined("Bo"))
    ann = anns_account.open_tab("/")
    expect ann.is_checked("Finish early")
    if not is_on { ann.click("Finish early") }
    ann.type("Rounds", "12")
    ann.click("Host a game")
    bo = bos_account.open_tab("/join/{ann.texts(css(".game-code"))[0]}")
    expect ann.is_visible(shown) and bo.is_visible(shown)
    bo.click("Take a seat")
    wait(2s)
    ann.click("Deal the mushrooms")

    id = ann.address().replace("/games/", "")
    Duel { id, ann: anns_account, bo: bos_account }.play_through(if is_on { 5 } else { 12 })
    wait(2s)
    bo.click("Play again")
    expect bo.is_visible("12 rounds of up to 3 minutes") and bo.is_visible(shown)
    wait(2s)
    ann.click("Join the rematch")
    wait(2s)
    bo.click("Deal the mushrooms")
    expect bo.is_visible("Round 1 of 12")
  })
}

test "the rules explain finishing early" with scenarios, test_tabs {
  play(() => {
    tab = joined("Ann").open_tab("/")
    tab.click("Rules")
    expect tab.has_text(css("dialog"), "the next round is the last")
  })
}
