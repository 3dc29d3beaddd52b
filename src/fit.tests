// These measure the page, so they run in Chromium.
import test_tabs { BrowserTab, css }
import server/scenarios { wait }
import ./account { joined, joined_as }
import ./bidding
import ./bids { Lot }
import ./game { Settings }
import ./game_view
import ./lobby
import ./playing
import ./main { play }

test "the rules can be read to the end of each line" with scenarios, test_tabs {
  play(() => {
    tab = joined("Ann").open_tab("/")
    tab.click("Rules")
    expect not tab.overflows_horizontally(css("dialog"))
  })
}

fn fits(tab: BrowserTab) -> Bool { not tab.overflows_horizontally(css("html, dialog")) }

test "a game's screens and dialogs fit the window, even with the longest names"
    with scenarios, test_tabs {
  set_time_limit(3m)
  width = each(390, 1280)
  play(() => {
    (host, guest) = (joined_as("host", "W".repeat(100)), joined_as("guest", "M".repeat(100)))
    settings = Settings { title: "W".repeat(60), last_round: 4, pace: :daily, has_bonus: true }
    id = host.send(Server.lobby.host(settings))
    showing = Server.game_view.show(id)
    tab = guest.open_tab("/join/{host.send(showing).code}")
    tab.resize(width, 800)
    expect fits(tab)
    tab.click("Take a seat")
    expect tab.is_visible("Leave") and fits(tab)
    tab.click("Rules")
    expect fits(tab)
    tab.click("Close")

    host.send(Server.playing.deal(id, host.send(showing).players))
    host.send(Server.playing.take_turn(id, 1, :ask(0, 3)))
    wait(2s)
    tab.click("Slice Tall Plumbell")
    wait(2s)
    for button in [css(".stall .buy"), "Price Tall Plumbell", "Bid for Tall Foxcap"] {
      tab.click(button)
      expect fits(tab)
      tab.click("Cancel")
    }

    guest.send(
      Server.bidding.place(id, Lot { round: 2, number: 0, seller: 0, is_sliced: false }, 2)
    )
    host.send(Server.bidding.place(id, Lot { round: 2, number: 4, seller: 1, is_sliced: true }, 10))
    wait(2s)
    expect tab.count(css(".open-bid")) == 4 and fits(tab)
    tab.click(css("#mushroom-4 .open-bid button"))
    expect fits(tab)
    tab.click("Decline")

    tab.click("Pass")
    expect fits(tab)
    host.send(Server.playing.take_turn(id, 2, :pass))
    for round in 3..=4 {
      for collector in [host, guest] { collector.send(Server.playing.take_turn(id, round, :pass)) }
    }

    wait(2s)
    expect tab.is_visible("Play again") and fits(tab)
    tab.visit("/")
    expect tab.is_visible("Finished") and fits(tab)
  })
}
