import tasks
import test_tabs { css, open_tab }
import server/scenarios { kill, start, wait }
import ../share/terms { LastRound }
import ./account { join_by_form, joined }
import ./fate { draw_fates, end_round }
import ./lobby
import ./main { play }
import ./market { Slice, play_move }
import ./party { dealt, gather }

type Count = Int where 2 <= it <= 6

test "computers only make moves that are allowed, to the end of any game" (
  count: Count,
  last_round: LastRound,
  has_bonus: Bool,
) {
  set_time_limit(2m)
  var market = Market(count, last_round, has_bonus)
  fates = draw_fates(count)
  while not market.is_over() {
    for seat in 0..count { play_move(edit market, seat, choose_move(market, seat)) }
    expect market.has_everyone_moved()
    end_round(edit market, fates)
  }

  expect market.coins.sum() == 10 * count
}

test "a computer takes a bargain that it can afford, and otherwise gets on with slicing" {
  var market = Market(2, 8)
  play_move(edit market, 0, :slice(0))
  market.specimens[0].price = 6
  expect choose_move(market, 1) == :slice(4)
  market.specimens[0].price = 2
  expect choose_move(market, 1) == :buy(0, 0, 2)
  market.coins[1] = 1
  expect choose_move(market, 1) == :slice(4)
}

test "a computer pays more for a mushroom that could add to its bonus" {
  has_bonus = each(true, false)
  var market = Market(2, 8, has_bonus)
  play_move(edit market, 0, :slice(0))
  market.specimens[0].price = 6  // At 50%, it's worth 7.5 coins with the bonus, and 5 without.
  expect choose_move(market, 1) == if has_bonus { :buy(0, 0, 6) } else { :slice(4) }
}

// The computer, in seat 1, holds only Tall Foxcap, which was sliced in round 1. It's round 2.
fn holding_a_foxcap(has_bonus: Bool) -> Market {
  var market = Market(2, 8, has_bonus)
  market.round = 2
  market.specimens = List.filled(8, Specimen { owner: 0 })
  market.specimens[0] = Specimen { owner: 1, slice: Slice { round: 1, slicer: 0 } }
  market
}

test "a computer asks more for a mushroom that could add to its bonus" {
  expect choose_move(holding_a_foxcap(true), 1) == :ask(0, 7)
  expect choose_move(holding_a_foxcap(false), 1) == :ask(0, 4)
}

test "a computer doesn't leave on sale, even at ten coins, a mushroom that's worth fifteen to it" {
  has_bonus = each(true, false)
  var market = holding_a_foxcap(has_bonus)
  market.round = 3
  market.specimens[0].blue_in = 2
  expect choose_move(market, 1) == :pass
  market.specimens[0].price = 10
  expect choose_move(market, 1) == if has_bonus { :withdraw(0) } else { :pass }
}

test "someone plays alone against computers, which move after them" with scenarios, test_tabs {
  play(() => {
    tab = joined("Ann").open_tab("/")
    tab.click("Host a game")
    expect tab.is_disabled("Deal the mushrooms")
    for button in [
      "Add a computer",
      "Add a computer",
      "Remove Badger (computer)",
      "Add a computer",
    ] {
      tab.click(button)
      wait(1s)
    }

    expect tab.texts(css(".seats strong")) == ["Ann", "Hedgehog (computer)", "Badger (computer)"]
    tab.click("Deal the mushrooms")
    wait(1m)
    expect tab.is_visible("Nobody has moved yet.")
    tab.click("Pass")
    wait(4s)
    expect tab.is_visible("Round 2 of 8")
      and tab.is_visible("Badger (computer) sliced Tall Mossgill.")
  })
}

test "the first game goes as README.md says" with scenarios, test_tabs {
  play(() => {
    tab = open_tab("/")
    join_by_form(tab, "Ann")
    for button in ["Host a game", "Add a computer", "Deal the mushrooms"] { tab.click(button) }
    wait(1s)
    expect tab.is_visible("Round 1 of 8")
    tab.click("Slice Tall Foxcap")
    expect tab.texts(css("#mushroom-0 .odds > *")) == ["50%", "to end blue"]
    expect tab.has_text(css("#mushroom-0"), "Your secret: not in round")
    wait(3s)
    expect tab.is_visible("Badger (computer) sliced Tall Plumbell.")
      and tab.is_visible("Round 2 of 8")
  })
}

test "only the host adds computers, and they don't lose their turns to someone who's away"
    with scenarios {
  play(() => {
    party = gather()
    adding = Server.lobby.add_computer(party.id)
    expect party.bo().send(adding) fails e and e.kind is :forbidden
    for _ in 0..3 { party.ann().send(adding) }
    expect party.ann().send(adding) fails e and e.message == "All six seats have been taken."
    party.deal()
    expect party.ann().send(adding) fails e and e.message.contains("already been dealt")
    wait(181s)
    expect party.board().round == 2 and party.board().turns.map(it => it.seat) == [3, 4, 5]
  })
}

fn least_accepted(market: Market) -> Price? {
  all_amounts: List<Price> = [1, 2, 3, 4, 5, 6, 7, 8, 9, 10]
  all_amounts.first_where(amount => {
    accepts(market, Bid { round: market.round, bidder: 0, number: 0, seller: 1, amount })
  })
}

test "a computer accepts just a bid of more than its chance times ten, or fifteen with the bonus" {
  var plain = holding_a_foxcap(false), with_bonus = holding_a_foxcap(true)

  // The chances are 1/2, 3/7, 1/3, 1/5 and 0.
  cases: List<(Size, Price, Price)> = [(2, 6, 8), (3, 5, 7), (4, 4, 6), (5, 3, 4), (6, 1, 1)]
  for (round, least, least_with_bonus) in cases {
    plain.round = round
    with_bonus.round = round
    expect least_accepted(plain) == least and least_accepted(with_bonus) == least_with_bonus
  }

  plain.specimens[0].blue_in = 2
  expect least_accepted(plain) is none

  // Once it has a blue Foxcap, another can't add to its bonus.
  with_bonus.specimens[1] = plain.specimens[0]
  with_bonus.specimens[0].slice = none
  with_bonus.last_round = 16
  expect least_accepted(with_bonus) == 4
}

test "a computer answers within three seconds, and still takes its own turn" with scenarios {
  play(() => {
    party = dealt(people: 1, computers: 1)
    party.ann().send(party.bid(4, 5))
    wait(3s)
    expect party.statuses() == [:declined] and party.board().turns.is_empty()
    party.ann().send(party.bid(4, 6))
    wait(3s)
    expect party.statuses() == [:declined, :accepted] and party.coins() == [4, 16]
    expect party.board().turns.map(it => (it.round, it.seat)) == [(1, 0), (1, 1)]
    expect party.ann().send(party.bid(5, 5)) fails e and e.message.contains("enough coins")
  })
}

test "a computer answers several bids at once, before its turn, after it and at the last moment"
    with scenarios {
  (time_left, has_moved) = each((2m, false), (10s, true), (5s, true), (400ms, true))
  play(() => {
    party = dealt(computers: 1)
    requests = [party.bid(13, 1), party.bid(14, 2), party.bid(15, 9)]
    wait(party.time_left() - time_left)
    _ = tasks.map_index(3, i => party.people[i].send(requests[i]))
    wait(3s)
    board = party.board()
    expect board.bids.sorted_by(it => it.bidder).map(it => it.status)
      == [:declined, :declined, :accepted]
    expect board.turns.any(it => it.seat == 3) == has_moved
  })
}

test "a computer answers a bid that was made just before a crash" with scenarios {
  play(() => {
    party = dealt(computers: 1)
    party.ann().send(party.bid(12, 9))
    kill()
    start([])
    wait(3s)
    expect party.statuses() == [:accepted]
  })
}

test "a computer's acceptance can end the round" with scenarios {
  play(() => {
    party = dealt(computers: 1)
    for other in [party.bo(), party.cy()] { other.send(party.turn(:pass)) }
    wait(172s)
    party.ann().send(party.bid(15, 9))
    wait(3s)
    expect party.board().round == 2 and party.coins() == [1, 10, 10, 19]
  })
}
