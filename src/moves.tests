// Taking turns through the page.
import test_tabs { css }
import server/scenarios { TestClient, becomes_true, wait }
import ./lobby
import ./main { play }
import ./market { Move }
import ./party { dealt, foray, gather, seat_all }

test "the host deals, and a mushroom is sliced, priced and bought" with scenarios, test_tabs {
  play(() => {
    party = gather(people: 2)
    (ann, bo) = (party.open_game(party.ann()), party.open_game(party.bo()))
    expect bo.is_visible("Waiting for Ann to deal") and not bo.is_visible("Deal the mushrooms")
    ann.click("Deal the mushrooms")
    wait(1s)
    ann.click("Slice Stout Foxcap")
    expect ann.is_visible("Waiting for Bo.") and ann.count(css("#mushroom-1 .hint")) == 1
    expect ["Pass", "Slice Tall Foxcap", "Price Tall Foxcap"].all(button => ann.is_disabled(button))
    wait(2s)
    bo.click("Pass")
    wait(2s)

    ann.click("Price Stout Foxcap")
    expect ann.value("Asking price") == "5"
    expect ann.is_visible("Its public odds are 50%, so it pays 5 of the 10 coins on average.")
    ann.type("Asking price", "7")
    ann.click("Ask 7 coins")
    expect ann.count(css("dialog")) == 0 and ann.texts(css(".offer small")) == ["50%, yours"]
    wait(2s)
    expect bo.texts(css(".offer small")) == ["50%, from Ann"]
    bo.click(css(".stall .buy"))
    bo.click("Pay 7 coins")
    expect bo.texts(css(".purse.warning")) == ["3 coins", "17 coins"]
    expect bo.count(css("#basket-1 #mushroom-1")) == 1 and bo.count(css(".offer")) == 0
    expect becomes_true(2s, () => ann.is_visible("Bo bought your Stout Foxcap for 7 coins."))
    ann.reload()
    expect ann.count(css(".toast")) == 0 and bo.count(css(".toast")) == 0
  })
}

test "the slower of two buyers is told so, and can still move" with scenarios, test_tabs {
  is_in_flight = each(true, false)  // Otherwise, Cy is still reading the question.
  play(() => {
    party = dealt()
    party.play_round(ann: :ask(0, 4))
    cy = party.open_game(party.cy())
    cy.click(css("#mushroom-0 .buy"))
    if is_in_flight {
      cy.set_network(:late_request(2s))
      cy.click("Pay 4 coins")
    }

    party.bo().send(party.turn(:buy(0, 0, 4)))
    wait(1s)
    if not is_in_flight { cy.click("Pay 4 coins") }
    expect becomes_true(5s, () => cy.has_text(css("body"), "Someone else bought it first."))
    expect cy.texts(css(".purse")) == ["10 coins", "14 coins", "6 coins"] and cy.is_enabled("Pass")
  })
}

test "a buyer doesn't pay a price that went up while they were deciding" with scenarios, test_tabs {
  play(() => {
    party = dealt()
    party.play_round(ann: :ask(0, 4))
    bo = party.open_game(party.bo())
    bo.click(css(".stall .buy"))
    party.ann().send(party.turn(:ask(0, 9)))
    wait(2s)
    bo.click("Pay 4 coins")
    expect bo.has_text(css("body"), "Its price has changed since you saw it.")
    expect party.board().collectors[1].coins == 10
  })
}

test "the last pass of a round isn't counted in the next, whatever the network does"
    with scenarios, test_tabs {
  play(() => {
    party = dealt()
    for other in [party.ann(), party.cy()] { other.send(party.turn(:pass)) }
    bo = party.open_game(party.bo())
    bo.set_network(each(:lost_request(1), :lost_reply(1), :repeat(5s)))
    bo.click("Pass")
    wait(30s)
    expect bo.is_visible("Round 2 of 8") and bo.is_enabled("Pass") and party.board().turns.size == 3
  })
}

test "an offer that's too dear can't be pressed, and its owner can take it back"
    with scenarios, test_tabs {
  play(() => {
    party = dealt()
    party.play_round(ann: :ask(0, 4), bo: :buy(0, 0, 4), cy: :ask(8, 7))
    party.play_round(ann: :ask(1, 6))
    (bo, cy) = (party.open_game(party.bo()), party.open_game(party.cy()))
    expect bo.texts(css(".stall .buy")) == ["Buy for 6", "You need 7"]
    expect bo.is_enabled(css("#mushroom-1 .buy")) and bo.is_disabled(css("#mushroom-8 .buy"))
    cy.click("Price Tall Mossgill")
    expect cy.value("Asking price") == "7"
    cy.click("Take it off sale")
    expect cy.texts(css(".offer strong")) == ["Stout Foxcap"]
  })
}

test "a buyer is told that they couldn't slice a whole mushroom in time" with scenarios, test_tabs {
  play(() => {
    party = dealt(foray(4))
    party.play_round(ann: :ask(0, 1))
    party.play_round()
    bo = party.open_game(party.bo())
    expect bo.title() == "Your turn: Foray" and bo.texts(css("#mushroom-0 .odds b")) == ["13%"]
    expect bo.texts(css(".offer small")) == ["0% if sliced next round, from Ann"]
    bo.click(css("#mushroom-0 .buy"))
    expect bo.has_text(css("dialog"), "Its public odds are 0%")
  })
}

test "a buyer doesn't pay for last round's odds" with scenarios, test_tabs {
  play(() => {
    party = dealt()
    party.play_round(ann: :ask(0, 4))
    bo = party.open_game(party.bo())
    bo.click(css(".stall .buy"))
    wait(4m)
    bo.click("Pay 4 coins")
    expect bo.has_text(css("body"), "That round ended before your move arrived.")
    expect party.board().collectors[1].coins == 10
  })
}

test "a buyer who is deciding on a whole mushroom is told if its owner slices it"
    with scenarios, test_tabs {
  play(() => {
    party = dealt()
    party.play_round(ann: :ask(0, 4))
    bo = party.open_game(party.bo())
    bo.click(css(".stall .buy"))
    expect bo.has_text(css("dialog"), "if you slice it") and bo.count(css("dialog svg.whole")) == 1
    party.ann().send(party.turn(:slice(0)))
    wait(2s)
    expect not bo.has_text(css("dialog"), "if you slice it")
    expect bo.is_visible("Ann has just sliced it, so you won't get its secret.")
    bo.click("Pay 4 coins")
    expect party.board().exhibits[0].owner == 1
  })
}

type Meanwhile = sliced | repriced | withdrawn | bought_by_cy | round_ends

test "a buyer's question keeps its seller and price, and has the board's picture and odds" (
  events: [Meanwhile; 4],
) with scenarios, test_tabs {
  set_time_limit(2m)
  play(() => {
    party = dealt(foray(6))
    party.play_round(ann: :ask(0, 4))
    bo = party.open_game(party.bo())
    bo.click(css(".stall .buy"))
    for event in events {
      moves: List<(TestClient, Move)> = match event {
        :sliced => [(party.ann(), :slice(0))]
        :repriced => [(party.ann(), :ask(0, 9))]
        :withdrawn => [(party.ann(), :withdraw(0))]
        :bought_by_cy => [(party.cy(), :buy(0, 0, 4))]
        :round_ends => [(party.ann(), :pass), (party.cy(), :pass), (party.bo(), :pass)]
      }

      // Some of these are refused, as a second turn in a round is.
      for (collector, move) in moves { _ = collector.post_call(party.turn(move)) }
      wait(2s)
      exhibit = party.board().exhibits[0]
      expect bo.attribute(css("dialog svg"), "class")
        == bo.attribute(css("#mushroom-0 .mushroom"), "class")
      expect bo.has_text(
        css("dialog"),
        if exhibit.blue_in is none {
          "Its public odds are {exhibit.odds.blue_if_bought.percent()}"
        } else {
          "It's blue"
        },
      )

      expect bo.is_visible("Pay 4 coins") and bo.is_visible("Buy the Tall Foxcap from Ann?")
    }
  })
}

test "a question that was left open doesn't follow a buyer to another game"
    with scenarios, test_tabs {
  play(() => {
    party = dealt()
    party.play_round(cy: :ask(8, 3))
    duel = seat_all([party.ann()], foray(4, :daily, has_bonus: false, title: "Duel"))
    party.ann().send(Server.lobby.add_computer(duel.id))
    duel.deal()
    ann = party.ann().open_tab("/")
    ann.click(css("a.card", showing: "Foray"))
    ann.click(css(".stall .buy"))
    ann.back()
    ann.click(css("a.card", showing: "Duel"))
    expect ann.is_visible("Round 1 of 4") and ann.count(css("dialog")) == 0
  })
}
