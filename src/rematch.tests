import tasks
import test_tabs { css }
import server/scenarios { wait }
import ./account { joined }
import ./main { play }
import ./game_view
import ./party { dealt, foray }

test "collectors who all ask at once to play again end up in one game" with scenarios {
  play(() => {
    party = dealt(foray(4))
    again = Server.rematch.play_again(party.id)
    expect party.bo().send(again) fails e and e.message == "This game isn't over yet."
    for _ in 1..=4 { party.play_round() }
    expect joined("Mal").send(again) fails e and e.kind is :not_found

    simulate(only: [], () => {
      ids = tasks.map_index(3, i => party.people[i].send(again))
      expect Set.of(ids).size == 1
        and party.ann().send(Server.game_view.show(ids[0])).names.size == 3
    })
  })
}

test "the others are offered a rematch, until it's dealt" with scenarios, test_tabs {
  play(() => {
    party = dealt(foray(4))
    for _ in 1..=4 { party.play_round() }
    (ann, bo) = (party.open_game(party.ann()), party.open_game(party.bo()))
    bo.click("Play again")
    wait(2s)
    ann.click("Join the rematch")
    expect ann.texts(css(".seats strong")) == ["Bo", "Ann"]
    expect ann.is_visible("4 rounds of up to 3 minutes")
    wait(2s)
    bo.click("Deal the mushrooms")
    expect party.open_game(party.cy()).is_visible("Play again")
  })
}

test "a rematch leaves out the computers, and once it's called off, anyone can host another"
    with scenarios, test_tabs {
  play(() => {
    party = dealt(foray(4), people: 2, computers: 1)
    for _ in 1..=4 {
      party.play_round()
      wait(2s)
    }

    (ann, bo) = (party.open_game(party.ann()), party.open_game(party.bo()))
    bo.click("Play again")
    expect bo.texts(css(".seats strong")) == ["Bo"]
    wait(2s)
    expect ann.is_visible("Join the rematch")
    bo.click("Call off")
    bo.click("Call it off")
    wait(2s)
    ann.click("Play again")
    expect ann.texts(css(".seats strong")) == ["Ann"] and ann.is_visible("Call off")
    expect ann.is_visible("4 rounds of up to 3 minutes")
  })
}
