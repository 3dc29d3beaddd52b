// The variety bonus, through the page. In a stacked deal, each Tall mushroom turns two rounds after
// it's sliced, and each Crooked one four.
import test_tabs { css }
import server/scenarios { wait }
import ./account { joined }
import ./main { play, play_stacked }
import ./party { Party, dealt, foray }

const bonus_is_on = "Variety bonus: 5 coins for each other species that you hold in blue"

test "the bonus is on unless the host turns it off, and is shown, and kept by a rematch"
    with scenarios, test_tabs {
  has_bonus = each(true, false)
  shown = if has_bonus { bonus_is_on } else { "No variety bonus" }
  play(() => {
    ann = joined("Ann").open_tab("/")
    expect ann.is_checked("Variety bonus")
    if not has_bonus { ann.click("Variety bonus") }
    ann.type("Rounds", "4")
    ann.click("Host a game")
    bos_account = joined("Bo")
    bo = bos_account.open_tab("/join/{ann.texts(css(".game-code"))[0]}")
    expect ann.is_visible(shown) and bo.is_visible(shown)
    bo.click("Take a seat")
    wait(2s)
    ann.click("Deal the mushrooms")
    address = ann.address()
    for tab in [ann, bo] { tab.close() }
    wait(13m)
    bo_again = bos_account.open_tab(address)
    expect bo_again.has_text(css("thead"), "Variety bonus") == has_bonus
    bo_again.click("Play again")
    expect bo_again.is_visible("Room for 5 more") and bo_again.is_visible(shown)
  })
}

// Ann is left with 4 coins, two blue Plumbells and a blue Mossgill, Bo with 17, two blue Foxcaps
// and a pale Mossgill, and Cy with 9 and a blue Mossgill. One round remains.
fn trade_all_round(has_bonus: Bool) -> Party {
  party = dealt(foray(10, has_bonus: has_bonus))
  party.play_round(:slice(0), :slice(4), :slice(8))
  party.play_round(:slice(2), :slice(6), :slice(10))
  party.play_round(ann: :ask(1, 3), cy: :buy(1, 0, 3))
  party.play_round(ann: :ask(0, 1), bo: :buy(0, 0, 1), cy: :slice(9))
  party.play_round(ann: :ask(2, 1), bo: :buy(2, 0, 1))
  party.play_round(bo: :ask(4, 5), cy: :ask(8, 1))
  party.play_round(ann: :buy(4, 1, 5), bo: :ask(6, 5), cy: :ask(9, 1))
  party.play_round(ann: :buy(8, 2, 1), bo: :buy(9, 2, 1))
  party.play_round(ann: :buy(6, 1, 5))
  party
}

test "the standings, the winner and the list of games count the bonus" with scenarios, test_tabs {
  has_bonus = each(true, false)
  play_stacked(() => {
    party = trade_all_round(has_bonus)
    tab = party.open_game(party.ann())
    expect tab.texts(css(".purse.primary"))
      == if has_bonus {
        [
          "3 blue and a bonus of 10, so 44 in all",
          "2 blue and a bonus of 5, so 42 in all",
          "1 blue, so 19 in all",
        ]
      } else {
        ["3 blue, so 34 in all", "2 blue, so 37 in all", "1 blue, so 19 in all"]
      }

    party.play_round()
    wait(2s)
    (winner, standings, listed) = if has_bonus {
      (
        "Ann wins, with 44 coins",
        "Ann 1 4 3 10 44 Bo 2 17 2 5 42 Cy 3 9 1 0 19",
        "Won with 44 coins",
      )
    } else {
      ("Bo wins, with 37 coins", "Bo 1 17 2 37 Ann 2 4 3 34 Cy 3 9 1 19", "Place 2, with 34 coins")
    }

    expect tab.is_visible(winner) and tab.texts(css("tbody tr > *")).join(" ") == standings
    tab.visit("/")
    expect tab.texts(css(".finished .badge")) == [listed]
  })
}

test "a buyer is told if a mushroom could add to their bonus" with scenarios, test_tabs {
  has_bonus = each(true, false)
  play_stacked(() => {
    party = dealt(foray(has_bonus: has_bonus))
    party.play_round(ann: :slice(0))
    party.play_round(ann: :ask(0, 2), bo: :buy(0, 0, 2))
    party.play_round(ann: :ask(1, 2))
    party.play_round(bo: :ask(0, 9))

    // Bo already has a blue Foxcap, and Ann was dealt them.
    for (buyer, number, could_add) in [
      (party.cy(), 1, true),
      (party.bo(), 1, false),
      (party.ann(), 0, false),
    ] {
      tab = party.open_game(buyer)
      tab.click(css("#mushroom-{number} .buy"))
      expect tab.is_visible(
        "It could add 5 coins to your variety bonus, since you hold no other blue Foxcap."
      ) == (could_add and has_bonus)
    }
  })
}

test "the rules explain the bonus" with scenarios, test_tabs {
  play(() => {
    tab = joined("Ann").open_tab("/")
    tab.click("Rules")
    expect tab.has_text(css("dialog"), "5 extra coins for each species of which you hold a blue")
  })
}
