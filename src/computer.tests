import test_tabs { css }
import server/scenarios { wait }
import ../share/terms { LastRound }
import ./account { joined }
import ./fate { draw_fates, end_round }
import ./lobby { gather }
import ./main { play }
import ./market { Slice, play_move }
import ./playing { board_of }

type Count = Int where 2 <= it <= 6

test "computers only make moves that are allowed, to the end of any game" (
  count: Count,
  last_round: LastRound,
  has_bonus: Bool,
) {
  set_time_limit(2m)
  var market = Market(count, last_round, has_bonus)
  fates = draw_fates(count)
  while not market.is_over() {
    for seat in 0..count { play_move(edit market, seat, choose_move(market, seat)) }
    expect market.has_everyone_moved()
    end_round(edit market, fates)
  }

  expect market.coins.sum() == 10 * count
}

test "a computer takes a bargain that it can afford, and otherwise gets on with slicing" {
  var market = Market(2, 8)
  play_move(edit market, 0, :slice(0))
  market.specimens[0].price = 6
  expect choose_move(market, 1) == :slice(4)
  market.specimens[0].price = 2
  expect choose_move(market, 1) == :buy(0, 0, 2)
  market.coins[1] = 1
  expect choose_move(market, 1) == :slice(4)
}

test "a computer pays more for a mushroom that could add to its bonus" {
  has_bonus = each(true, false)
  var market = Market(2, 8, has_bonus)
  play_move(edit market, 0, :slice(0))
  market.specimens[0].price = 6  // At 50%, it's worth 7.5 coins with the bonus, and 5 without.
  expect choose_move(market, 1) == if has_bonus { :buy(0, 0, 6) } else { :slice(4) }
}

// The computer, in seat 1, holds only Tall Foxcap, which was sliced in round 1. It's round 2.
fn holding_a_foxcap(has_bonus: Bool) -> Market {
  var market = Market(2, 8, has_bonus)
  market.round = 2
  market.specimens = List.filled(8, Specimen { owner: 0 })
  market.specimens[0] = Specimen { owner: 1, slice: Slice { round: 1, slicer: 0 } }
  market
}

test "a computer asks more for a mushroom that could add to its bonus" {
  expect choose_move(holding_a_foxcap(true), 1) == :ask(0, 7)
  expect choose_move(holding_a_foxcap(false), 1) == :ask(0, 4)
}

test "a computer doesn't leave on sale, even at ten coins, a mushroom that's worth fifteen to it" {
  has_bonus = each(true, false)
  var market = holding_a_foxcap(has_bonus)
  market.round = 3
  market.specimens[0].blue_in = 2
  expect choose_move(market, 1) == :pass
  market.specimens[0].price = 10
  expect choose_move(market, 1) == if has_bonus { :withdraw(0) } else { :pass }
}

test "someone plays alone against computers, which move after them" with scenarios, test_tabs {
  play(() => {
    tab = joined("Ann").open_tab("/")
    tab.click("Host a game")
    expect tab.is_disabled("Deal the mushrooms")
    for button in [
      "Add a computer",
      "Add a computer",
      "Remove Badger (computer)",
      "Add a computer",
    ] {
      tab.click(button)
      wait(1s)
    }

    expect tab.texts(css(".seats strong")) == ["Ann", "Hedgehog (computer)", "Badger (computer)"]
    tab.click("Deal the mushrooms")
    wait(1m)
    expect tab.is_visible("Nobody has moved yet.")
    tab.click("Pass")
    wait(4s)
    expect tab.is_visible("Round 2 of 8")
      and tab.is_visible("Badger (computer) sliced Tall Mossgill.")
  })
}

test "only the host adds computers, and they don't lose their turns to someone who's away"
    with scenarios {
  play(() => {
    party = gather()
    adding = Server.lobby.add_computer(party.id)
    expect party.bo.send(adding) fails e and e.kind is :forbidden
    for _ in 0..3 { party.ann.send(adding) }
    expect party.ann.send(adding) fails e and e.message == "All six seats have been taken."
    party.ann.send(Server.playing.deal(party.id, party.shown().players))
    expect party.ann.send(adding) fails e and e.message.contains("already been dealt")
    wait(181s)
    expect board_of(party).round == 2 and board_of(party).turns.map(it => it.seat) == [3, 4, 5]
  })
}
