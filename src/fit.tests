// These measure the page, so they run in Chromium.
import test_tabs { BrowserTab, css }
import server/scenarios { wait }
import ./account { joined, joined_as }
import ./main { play }
import ./party { foray, seat_all }

test "the rules can be read to the end of each line" with scenarios, test_tabs {
  play(() => {
    tab = joined("Ann").open_tab("/")
    tab.click("Rules")
    expect not tab.overflows_horizontally(css("dialog"))
  })
}

fn fits(tab: BrowserTab) -> Bool { not tab.overflows_horizontally(css("html, dialog")) }

test "a game's screens and dialogs fit the window, even with the longest names"
    with scenarios, test_tabs {
  set_time_limit(3m)
  width = each(390, 1280)
  play(() => {
    (host, guest) = (joined_as("host", "W".repeat(100)), joined_as("guest", "M".repeat(100)))
    var party = seat_all([host], foray(4, :daily, title: "W".repeat(60)))
    tab = guest.open_tab("/join/{party.code}")
    tab.resize(width, 800)
    expect fits(tab)
    tab.click("Take a seat")
    party.people.push(guest)
    expect tab.is_visible("Leave") and fits(tab)
    tab.click("Rules")
    expect fits(tab)
    tab.click("Close")

    party.deal()
    host.send(party.turn(:ask(0, 3)))
    wait(2s)
    tab.click("Slice Tall Plumbell")
    wait(2s)
    for button in [css(".stall .buy"), "Price Tall Plumbell", "Bid for Tall Foxcap"] {
      tab.click(button)
      expect fits(tab)
      tab.click("Cancel")
    }

    guest.send(party.bid(0, 2))
    host.send(party.bid(4, 10))
    wait(2s)
    expect tab.count(css(".open-bid")) == 4 and fits(tab)
    tab.click(css("#mushroom-4 .open-bid button"))
    expect fits(tab)
    tab.click("Decline")

    tab.click("Pass")
    expect fits(tab)
    host.send(party.turn(:pass))
    for _ in 3..=4 { party.play_round() }
    wait(2s)
    expect tab.is_visible("Play again") and fits(tab)
    tab.visit("/")
    expect tab.is_visible("Finished") and fits(tab)
  })
}
