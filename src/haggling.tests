// Making and answering bids through the page.
import test_tabs { css }
import server/scenarios { becomes_true, wait }
import ../share/terms { Price }
import ./bidding
import ./main { play }
import ./market { Move }
import ./party { Party, dealt, foray }

test "a bid is made, seen by everyone, accepted and noted" with scenarios, test_tabs {
  play(() => {
    party = dealt()
    party.bo().send(party.turn(:slice(4)))
    (ann, bo, cy) =
      (party.open_game(party.ann()), party.open_game(party.bo()), party.open_game(party.cy()))
    expect bo.is_disabled("Bid for Tall Foxcap") and not bo.is_visible("Bid for Tall Plumbell")
    ann.click("Bid for Tall Plumbell")
    expect ann.value("Your bid") == "5" and ann.attribute("Your bid", "max") == "10"
    expect ann.has_text(css("dialog"), "It could add 5 coins to your variety bonus")
    ann.type("Your bid", "6")
    ann.click("Bid 6 coins")
    wait(2s)
    expect ann.count(css("dialog")) == 0
      and ann.texts(css("#mushroom-4 .open-bid span")) == ["You bid 6"]
    expect cy.texts(css("#mushroom-4 .open-bid")) == ["Ann bids 6"]
      and cy.count(css(".open-bid")) == 1

    bo.click(css("#mushroom-4 .open-bid button"))
    expect bo.is_visible("Sell the Tall Plumbell to Ann for 6 coins?")
      and bo.count(css("dialog .hint")) == 1
    bo.click("Accept 6 coins")
    wait(2s)
    expect ann.texts(css(".purse")) == ["4 coins", "16 coins", "10 coins"]
    expect ann.count(css("#basket-0 .exhibit")) == 5 and ann.is_visible("Waiting for Cy.")
    expect [ann, bo, cy].map(tab => tab.count(css(".hint"))) == [0, 1, 0]
    expect [ann, bo, cy].all(tab => tab.count(css(".open-bid, dialog")) == 0)
    expect cy.is_visible("Ann bid 6 coins for Tall Plumbell, and Bo accepted.")
  })
}

test "a bid is replaced, withdrawn or declined, until there are none left"
    with scenarios, test_tabs {
  play(() => {
    party = dealt(foray(has_bonus: false))
    party.cy().send(party.bid(4, 3))
    (ann, cy) = (party.open_game(party.ann()), party.open_game(party.cy()))
    cy.click("Bid for Tall Foxcap")
    expect cy.has_text(css("dialog"), "You have 2 of this round's 3 bids left.")
    expect cy.has_text(css("dialog"), "It replaces your open bid.")
      and not cy.has_text(css("dialog"), "bonus")
    cy.click("Bid 5 coins")
    cy.click(css("#mushroom-0 .open-bid button"))
    cy.click("Bid for Tall Foxcap")
    expect not cy.has_text(css("dialog"), "It replaces")
    cy.click("Bid 5 coins")
    wait(2s)
    ann.click(css("#mushroom-0 .open-bid button"))
    ann.click("Decline")
    wait(2s)
    expect party.statuses() == [:replaced, :withdrawn, :declined]
    expect cy.is_disabled("Bid for Tall Foxcap")
      and cy.texts(css("#mushroom-0 button")) == ["No bids left"]
    expect cy.is_enabled("Slice Tall Mossgill") and ann.is_enabled("Pass")
  })
}

test "the slider stays within the bidder's coins, and under the asking price"
    with scenarios, test_tabs {
  play(() => {
    party = dealt()
    party.play_round(ann: :ask(0, 6), bo: :buy(0, 0, 6), cy: :ask(8, 1))
    bo = party.open_game(party.bo())
    expect bo.is_disabled("Bid for Tall Mossgill")
    bo.click("Bid for Stout Foxcap")
    expect bo.attribute("Your bid", "max") == "4" and bo.is_visible("Bid 4 coins")
    party.ann().send(party.turn(:ask(1, 3)))
    wait(2s)
    expect bo.attribute("Your bid", "max") == "2"
      and bo.has_text(css("dialog"), "under its asking price of 3.")
    bo.click("Bid 2 coins")
    expect party.board().bids.map(it => it.amount) == [2]
  })
}

// This measures the page, so it runs in Chromium.
test "a bid doesn't go up with the price, unless its bidder raises it" with scenarios, test_tabs {
  set_time_limit(3m)
  (change, is_raised) = (each(Move.ask(0, 10), :withdraw(0)), each(false, true))
  play(() => {
    party = dealt(people: 2)
    party.ann().send(party.turn(:ask(0, 2)))
    party.bo().send(party.turn(:pass))
    bo = party.open_game(party.bo())
    bo.click("Bid for Tall Foxcap")
    bo.hover("Bid 1 coin")
    if not is_raised { bo.pointer_down() }
    before = bo.bounding_box("Bid 1 coin")
    party.ann().send(party.turn(change))
    wait(2s)
    expect bo.is_visible("Bid 1 coin") and bo.bounding_box("Bid 1 coin").overlaps(before)
    if is_raised {
      bo.type("Your bid", "7")
      bo.click("Bid 7 coins")
    } else {
      bo.pointer_up()
    }

    party.ann().send(Server.bidding.accept(party.id, 0))
    expect party.coins() == if is_raised { [17, 3] } else { [11, 9] }
  })
}

test "a bid that came down under a price stays down once the price has gone"
    with scenarios, test_tabs {
  play(() => {
    party = dealt()
    bo = party.open_game(party.bo())
    bo.click("Bid for Tall Foxcap")
    expect bo.is_visible("Bid 5 coins")
    party.ann().send(party.turn(:ask(0, 3)))
    wait(2s)
    expect bo.is_visible("Bid 2 coins")
    party.cy().send(party.turn(:buy(0, 0, 3)))
    wait(2s)
    expect bo.is_visible("Cy has just bought it.") and bo.attribute("Your bid", "max") == "10"
    expect bo.is_visible("Bid 2 coins") and bo.value("Your bid") == "2"
  })
}

test "a slider that's nudged during a press doesn't raise that press's bid"
    with scenarios, test_tabs {
  play(() => {
    party = dealt()
    bo = party.open_game(party.bo())
    bo.click("Bid for Tall Foxcap")
    bo.hover("Bid 5 coins")
    bo.pointer_down()
    bo.press_in("Your bid", "right")
    expect bo.is_visible("Bid 6 coins")
    bo.pointer_up()
    expect party.board().bids.map(it => it.amount) == [5]
  })
}

test "a key's bid isn't held to the amount of a pointer's press that was given up"
    with scenarios, test_tabs {
  play(() => {
    party = dealt()
    bo = party.open_game(party.bo())
    bo.click("Bid for Tall Foxcap")
    bo.hover("Bid 5 coins")
    bo.pointer_down()
    bo.hover(css("dialog h2"))
    bo.pointer_up()
    bo.type("Your bid", "8")
    bo.press_in("Bid 8 coins", "enter")
    expect party.board().bids.map(it => it.amount) == [8]
  })
}

type Meanwhile = repriced(Price) | taken_off_sale | bought_by_cy | bo_is_paid | bo_slides(Price)

// Bo has `purse` coins as he starts to decide, and a mushroom that Cy will pay 5 for.
test "whatever happens while a bidder decides, only they raise the amount" (
  first_price: Price,
  purse: Price,
  events: [Meanwhile; 4],
) with scenarios, test_tabs {
  set_time_limit(2m)
  play(() => {
    party = dealt()
    party.play_round(ann: :ask(0, max(first_price, 2)), bo: :ask(4, 5))
    if purse < 10 {
      party.play_round(cy: :ask(8, 10 - purse))
      party.play_round(bo: :buy(8, 2, 10 - purse))
    }

    bo = party.open_game(party.bo())
    bo.click("Bid for Tall Foxcap")
    var amount = bo.value("Your bid").to_int() else panic("a slider holds a number")
    for event in events {
      price = party.board().exhibits[0].price else 1

      // Some of these are refused, as a second turn in a round is.
      match event {
        :repriced(new_price) => _ = party.ann().post_call(party.turn(:ask(0, new_price)))
        :taken_off_sale => _ = party.ann().post_call(party.turn(:withdraw(0)))
        :bought_by_cy => _ = party.cy().post_call(party.turn(:buy(0, 0, price)))
        :bo_is_paid => _ = party.cy().post_call(party.turn(:buy(4, 1, 5)))
        :bo_slides(to) => {
          amount = min(to, slider_top(party))
          bo.type("Your bid", "{amount}")
        }
      }

      wait(2s)
      amount = min(amount, slider_top(party))
      expect bo.value("Your bid") == "{amount}"
        and bo.attribute("Your bid", "max") == "{slider_top(party)}"
      expect bo.texts(css("dialog button.primary")) == ["Bid {amount.with_noun("coin", "coins")}"]
    }

    if party.board().exhibits[0].price == 1 { return }

    bo.click(css("dialog button.primary"))
    expect party.board().bids.map(it => Int(it.amount)) == [amount]
  })
}

// The most that Bo may bid for the Tall Foxcap. The slider still shows 1 if he can't bid at all.
fn slider_top(party: Party) -> Int {
  board = party.board()
  max(1, min(board.collectors[1].coins, (board.exhibits[0].price else 11) - 1))
}

test "a bidder who is deciding is told of a slice and a sale, and stops when the round ends"
    with scenarios, test_tabs {
  play(() => {
    party = dealt()
    party.play_round(ann: :ask(0, 7))
    bo = party.open_game(party.bo())
    bo.click("Bid for Tall Foxcap")
    party.ann().send(party.turn(:slice(0)))
    party.cy().send(party.turn(:buy(0, 0, 7)))
    wait(2s)
    expect bo.is_visible("Bid for Cy's Tall Foxcap") and bo.is_visible("Cy has just bought it.")
    expect bo.is_visible("Ann has just sliced it, so you won't get its secret.")
    bo.click("Bid 5 coins")
    expect party.board().bids.map(it => it.seller) == [2]
    bo.click("Bid for Stout Foxcap")
    wait(3m)
    expect bo.is_visible("Round 3 of 8") and bo.count(css("dialog")) == 0
  })
}

test "an owner never accepts a bid that took the place of the one that they saw"
    with scenarios, test_tabs {
  is_in_flight = each(true, false)  // Otherwise, Ann is still reading the question.
  play(() => {
    party = dealt()
    party.bo().send(party.bid(0, 6))
    ann = party.open_game(party.ann())
    ann.click(css("#mushroom-0 .open-bid button"))
    if is_in_flight {
      ann.set_network(:late_request(2s))
      ann.click("Accept 6 coins")
    }

    party.bo().send(party.bid(0, 2))
    wait(10s)
    expect ann.is_visible("This bid has been replaced.") and ann.is_disabled("Accept 6 coins")
    expect party.statuses() == [:replaced, :open] and party.coins() == [10, 10, 10]
  })
}

test "a bid counts once, whatever the network does" with scenarios, test_tabs {
  play(() => {
    party = dealt()
    bo = party.open_game(party.bo())
    bo.click("Bid for Tall Foxcap")
    bo.set_network(each(:lost_request(1), :lost_reply(1), :repeat(5s)))
    bo.click("Bid 5 coins")
    wait(30s)
    expect party.statuses() == [:open]
  })
}

test "only the owner is alerted to a bid, and can answer the highest from the round's bar"
    with scenarios, test_tabs {
  play(() => {
    party = dealt()
    (ann, cy) = (party.open_game(party.ann()), party.open_game(party.cy()))
    party.bo().send(party.bid(1, 4))
    wait(2s)
    expect ann.has_text(css(".toast"), "Bo bids 4 coins for your Stout Foxcap.")
    expect cy.count(css(".toast, .bid-notices *")) == 0 and cy.title() == "Your turn: Foray"
    party.cy().send(party.bid(1, 6))
    wait(10s)
    ann.reload()
    expect ann.count(css(".toast")) == 0
      and ann.texts(css("#mushroom-1 .open-bid span")) == ["Bo bids 4", "Cy bids 6"]
    expect ann.texts(css(".bid-notices span"))
      == ["Cy bids 6 coins for your Stout Foxcap. You have 2 bids to answer."]
    expect cy.texts(css(".bid-notices span"))
      == ["Your bid of 6 coins for Stout Foxcap is open. Taking your turn would drop it."]
    ann.click(css(".bid-notices button"))
    ann.click("Decline")
    expect ann.texts(css(".bid-notices span")) == ["Bo bids 4 coins for your Stout Foxcap."]
  })
}

test "the title of a tab in the background says when there's a bid to answer"
    with scenarios, test_tabs {
  play(() => {
    party = dealt()
    tab = party.open_game(party.ann())
    tab.hide()
    party.bo().send(party.bid(0, 4))
    expect becomes_true(10s, () => tab.title() == "A bid, and your turn: Foray")
    party.ann().send(party.turn(:pass))
    expect becomes_true(10s, () => tab.title() == "A bid for you: Foray")
    party.bo().send(Server.bidding.withdraw(party.id, 0))
    expect becomes_true(10s, () => tab.title() == "Foray")
  })
}

test "a bidder is told what became of their bid, even if they were away" with scenarios, test_tabs {
  ending = each("accepted", "declined", "dropped")
  news = "Your bid of 4 coins for Stout Foxcap was {ending}."
  play(() => {
    party = dealt()
    party.bo().send(party.bid(1, 4))
    (bo, cy) = (party.open_game(party.bo()), party.open_game(party.cy()))
    party.ann().send(match ending {
      "accepted" => Server.bidding.accept(party.id, 0)
      "declined" => Server.bidding.decline(party.id, 0)
      else => party.turn(:slice(1))
    })

    wait(2s)
    expect bo.has_text(css(".toast"), news) and not cy.has_text(css("body"), "Your bid")
    bo.reload()
    expect bo.count(css(".toast")) == 0 and bo.texts(css(".bid-news")) == [news]
    expect bo.has_text(css(".pages"), if ending == "accepted" { "and Ann accepted." } else { news })
  })
}

test "a bidder is told of a bid that ends with the game" with scenarios, test_tabs {
  is_accepted = each(true, false)
  play(() => {
    party = dealt(foray(4))
    for _ in 1..=3 { party.play_round() }
    for other in [party.ann(), party.cy()] { other.send(party.turn(:pass)) }
    party.bo().send(party.bid(1, 4))
    wait(177s)
    bo = party.open_game(party.bo())
    if is_accepted { party.ann().send(Server.bidding.accept(party.id, 0)) }
    wait(4s)
    expect bo.is_visible("Play again")
    expect bo.has_text(css(".toast"), if is_accepted { "was accepted." } else { "was dropped." })
  })
}

test "a computer's answer is shown, though it comes at once" with scenarios, test_tabs {
  play(() => {
    party = dealt(people: 1, computers: 1)
    ann = party.open_game(party.ann())
    ann.click("Bid for Tall Plumbell")
    ann.click("Bid 5 coins")
    wait(3s)
    expect ann.has_text(css(".toast"), "Your bid of 5 coins for Tall Plumbell was declined.")
  })
}

test "the rules explain bids" with scenarios, test_tabs {
  play(() => {
    party = dealt()
    tab = party.open_game(party.ann())
    tab.click("Rules")
    expect tab.has_text(css("dialog"), "You get 3 bids in a round")
  })
}
