// When each of the four trading dialogs closes, and what it says if it stays open.
import test_tabs { BrowserTab, css }
import server/scenarios { wait }
import ./bidding
import ./main { play }
import ./party { dealt }

test "the price dialog closes with its round, and forgets its slider" with scenarios, test_tabs {
  play(() => {
    party = dealt()
    ann = party.open_game(party.ann())
    ann.click("Price Tall Foxcap")
    ann.type("Asking price", "7")
    expect ann.is_visible("Ask 7 coins")
    wait(party.time_left() + 2s)
    expect ann.is_visible("Round 2 of 8") and ann.count(css("dialog")) == 0
    expect party.board().exhibits[0].price is none
    ann.click("Price Tall Foxcap")
    expect ann.is_visible("Ask 5 coins")
  })
}

fn shows_ended_bid(tab: BrowserTab, news: Str) -> Bool {
  tab.has_text(css("dialog"), news)
    and tab.is_disabled("Decline")
    and tab.is_disabled("Accept 4 coins")
}

test "the answer dialog stays open to say that its bid was withdrawn or dropped"
    with scenarios, test_tabs {
  play(() => {
    party = dealt()
    party.bo().send(party.bid(0, 4))
    ann = party.open_game(party.ann())
    ann.click(css("#mushroom-0 .open-bid button"))
    party.bo().send(Server.bidding.withdraw(party.id, 0))
    wait(2s)
    expect shows_ended_bid(ann, "This bid has been withdrawn.")

    ann.click("Close")
    party.bo().send(party.bid(0, 4))
    wait(2s)
    ann.click(css("#mushroom-0 .open-bid button"))
    expect ann.is_enabled("Accept 4 coins")
    wait(party.time_left() + 2s)
    expect shows_ended_bid(ann, "This bid has been dropped.") and party.coins() == [10, 10, 10]
  })
}

test "the bid dialog stays open while a price of 1 rules a bid out, and follows a sale"
    with scenarios, test_tabs {
  play(() => {
    party = dealt()
    bo = party.open_game(party.bo())
    bo.click("Bid for Tall Foxcap")
    party.ann().send(party.turn(:ask(0, 1)))
    wait(2s)
    expect bo.is_disabled("Bid 1 coin")
      and bo.has_text(css("dialog"), "A bid has to be under its asking price of 1.")
    party.cy().send(party.turn(:buy(0, 0, 1)))
    wait(2s)
    expect bo.texts(css("dialog h2")) == ["Bid for Cy's Tall Foxcap"]
    bo.click("Bid 1 coin")
    expect party.board().bids is [bid] and (bid.bidder, bid.amount, bid.seller) == (1, 1, 2)
    expect bo.count(css("dialog")) == 0
  })
}

test "no dialog is still open when someone comes back to the board" with scenarios, test_tabs {
  button = each(".stall .buy", "#mushroom-4 .open-bid button", "#mushroom-1 button")
  play(() => {
    party = dealt()
    party.ann().send(party.turn(:ask(0, 4)))
    party.cy().send(party.bid(4, 3))
    bo = party.bo().open_tab("/")
    bo.click(css("a.card"))
    bo.click(css(button))
    expect bo.count(css("dialog")) == 1
    bo.back()
    bo.click(css("a.card"))
    expect bo.is_visible("Round 1 of 8") and bo.count(css("dialog")) == 0
  })
}
