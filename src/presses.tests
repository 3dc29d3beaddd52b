// Presses that begin before the page has changed, or too soon afterward.
import test_tabs { BrowserTab, css }
import server/scenarios { becomes_true, wait }
import ./account { joined, joined_as }
import ./bidding
import ./lobby
import ./main { play }
import ./market { Move }
import ./party { Party, dealt, foray, gather, seat_all }

type Input = mouse | finger | space_bar

fn begin_press(tab: BrowserTab, input: Input, button: Str) {
  match input {
    :mouse => {
      tab.point_at(button, 20.0, 12.0)
      tab.pointer_down()
    }
    :finger => tab.finger_down(button, 20.0, 12.0)
    :space_bar => {
      tab.focus(button)
      tab.key_down("space")
    }
  }
}

fn end_press(tab: BrowserTab, input: Input) {
  match input {
    :mouse => tab.pointer_up()
    :finger => tab.finger_up()
    :space_bar => tab.key_up("space")
  }
}

fn press(tab: BrowserTab, input: Input, button: Str) {
  begin_press(tab, input, button)
  end_press(tab, input)
}

// Returns within 10 ms of this coming true. `becomes_true` can be far later.
fn wait_for(condition: fn() -> Bool) {
  for _ in 0..300 {
    if condition() { return }
    wait(10ms)
  }

  expect condition()
}

// When a press begins, by the page's change.
table Start      | delay: Duration? | is_too_soon: Bool {
  before         | none             | true
  just_too_soon  | 450ms            | true
  just_in_time   | 510ms            | false
  at_once        | 100ms            | true
  a_second_later | 1s               | false
}

type Hold = Int where 0 <= it <= 2_000  // in milliseconds

// Presses a button while `change` is made. That has to return as soon as the page shows it.
fn press_around(
  tab: BrowserTab,
  input: Input,
  button: Str,
  start: Start,
  hold: Hold,
  change: fn(),
) {
  if start is :before { begin_press(tab, input, button) }
  change()
  if start.delay is some(delay) {
    due = Clock.now() + delay

    // Otherwise a step can wait half a second for the page's next look at the server.
    tab.set_network(:offline, optional: true)
    wait(due - Clock.now())
    begin_press(tab, input, button)
    expect Clock.now() - due < 20ms
    tab.set_network(:ok)
  }

  wait(Duration.from_ms(hold))
  end_press(tab, input)
}

// ## Pass and Slice

fn is_told_of_new_round(tab: BrowserTab) -> Bool {
  tab.has_text(css("body"), "A new round has begun. Have another look.")
}

// Bo's turns, each with its round.
fn bos_turns(party: Party) -> List<(Int, Move)> {
  party.board().turns.filter(it => it.seat == 1).map(it => (Int(it.round), it.move))
}

test "a press on Pass that's held over the deadline takes no turn, and the next one does"
    with scenarios, test_tabs {
  set_time_limit(3m)
  input = each(Input.mouse, :finger, :space_bar)
  play(() => {
    party = dealt(foray(pace: :brisk), people: 2)
    for collector in [party.ann(), party.bo(), party.ann()] { collector.send(party.turn(:pass)) }
    bo = party.open_game(party.bo())
    expect becomes_true(45s, () => bo.texts(css(".countdown")) == ["0:01"])
    begin_press(bo, input, "Pass")
    wait_for(() => bo.is_visible("Round 3 of 8"))
    wait(2s)
    end_press(bo, input)
    expect bos_turns(party) == [(1, :pass)] and is_told_of_new_round(bo)
    press(bo, input, "Pass")
    expect bos_turns(party) == [(1, :pass), (3, :pass)] and not is_told_of_new_round(bo)
  })
}

test "a click on Slice just after an accepted bid has ended the round takes no turn"
    with scenarios, test_tabs {
  play(() => {
    party = dealt(people: 2)
    party.ann().send(party.turn(:pass))
    party.bo().send(party.bid(0, 3))
    bo = party.open_game(party.bo())
    party.ann().send(Server.bidding.accept(party.id, 0))
    wait_for(() => bo.is_visible("Round 2 of 8"))
    wait(100ms)
    bo.click("Slice Tall Plumbell")
    expect party.board().exhibits[4].slice is none and is_told_of_new_round(bo)
    expect bo.count(css(".hint")) == 0 and bo.is_enabled("Pass")
    wait(900ms)
    bo.click("Slice Tall Plumbell")
    expect bos_turns(party) == [(1, :accepted_bid(0)), (2, :slice(4))]
    expect bo.count(css(".hint")) == 1
  })
}

// If Ann moves last, Bo has moved, so his buttons are disabled until the page changes.
type Ending = time_runs_out | bid_is_accepted | ann_moves_last | bo_moves_elsewhere

test "however a round ends, a press takes a turn just if it began over half a second later" (
  input: Input,
  ending: Ending,
  is_slice: Bool,
  start: Start,
  hold: Hold,
) with scenarios, test_tabs {
  // A step can't aim at a button that's disabled, so the next test has this case.
  if ending is :ann_moves_last and start is :before { return }

  set_time_limit(3m)
  (button, move) = if is_slice { ("Slice Tall Plumbell", Move.slice(4)) } else { ("Pass", :pass) }
  play(() => {
    party = dealt(foray(pace: :brisk), people: 2)
    bo = party.open_game(party.bo())
    (if ending is :ann_moves_last { party.bo() } else { party.ann() }).send(party.turn(:pass))
    if ending is :bid_is_accepted { party.bo().send(party.bid(0, 3)) }
    wait(2s)
    press_around(bo, input, button, start, hold, () => {
      match ending {
        :time_runs_out => wait(party.time_left())
        :bid_is_accepted => party.ann().send(Server.bidding.accept(party.id, 0))
        :ann_moves_last => party.ann().send(party.turn(:pass))
        :bo_moves_elsewhere => party.bo().send(party.turn(:pass))
      }

      wait_for(() => bo.is_visible("Round 2 of 8"))
    })

    expect bos_turns(party).has((2, move)) == not start.is_too_soon
    expect is_told_of_new_round(bo) == start.is_too_soon
    if start.is_too_soon {
      wait(1s)
      press(bo, input, button)
    }

    expect bos_turns(party).last() == (2, move)
  })
}

test "a press that began while Pass was disabled takes no turn" with scenarios, test_tabs {
  set_time_limit(3m)
  input = each(Input.mouse, :finger)
  play(() => {
    party = dealt(people: 2)
    party.bo().send(party.turn(:pass))
    bo = party.open_game(party.bo())
    (bar, pass) = (bo.bounding_box(css(".round-bar")), bo.bounding_box("Pass"))
    (x, y) = (pass.x - bar.x + 20.0, pass.y - bar.y + 20.0)
    if input is :finger {
      bo.finger_down(css(".round-bar"), x, y)
    } else {
      bo.point_at(css(".round-bar"), x, y)
      bo.pointer_down()
    }

    party.ann().send(party.turn(:pass))
    wait(2s)
    end_press(bo, input)
    expect bos_turns(party) == [(1, :pass)] and is_told_of_new_round(bo)
  })
}

test "the deal begins a round too, and Enter is judged by itself, not by the press before it"
    with scenarios, test_tabs {
  play(() => {
    party = gather()
    bo = party.open_game(party.bo())
    party.deal()
    wait_for(() => bo.is_visible("Round 1 of 8"))
    bo.press_in("Pass", "enter")
    expect bos_turns(party).is_empty() and is_told_of_new_round(bo)
    begin_press(bo, :mouse, "Pass")
    wait(2s)
    end_press(bo, :mouse)
    expect bos_turns(party).is_empty()
    bo.press_in("Pass", "enter")
    expect bos_turns(party) == [(1, :pass)]
  })
}

test "a press takes no turn just after Back has found that the round is over"
    with scenarios, test_tabs {
  play(() => {
    party = dealt(people: 2)
    bo = party.open_game(party.bo())
    bo.click(css(".brand"))
    for collector in [party.ann(), party.bo()] { collector.send(party.turn(:pass)) }
    bo.back()
    wait_for(() => bo.is_visible("Round 2 of 8"))
    bo.press_in("Pass", "enter")
    expect bos_turns(party) == [(1, :pass)] and is_told_of_new_round(bo)
  })
}

test "a press takes no turn just after the list's link has led back to a later round"
    with scenarios, test_tabs {
  play(() => {
    party = dealt()
    bo = party.open_game(party.bo())
    bo.click(css(".brand"))
    party.play_round()
    wait(2s)
    bo.click(css("a.card"))
    wait_for(() => bo.is_visible("Round 2 of 8"))
    bo.press_in("Pass", "enter")
    expect bos_turns(party) == [(1, :pass)] and is_told_of_new_round(bo)
  })
}

test "someone is told why, even if the new round moves Slice from under their finger"
    with scenarios, test_tabs {
  set_time_limit(3m)
  play(() => {
    party = dealt(people: 2)
    party.ann().send(party.turn(:pass))
    party.bo().send(party.bid(0, 3))
    bo = party.open_game(party.bo())
    begin_press(bo, :finger, "Slice Tall Plumbell")
    party.ann().send(Server.bidding.accept(party.id, 0))
    wait(2s)
    end_press(bo, :finger)
    expect bos_turns(party) == [(1, :accepted_bid(0))] and is_told_of_new_round(bo)
  })
}

// ## Deal

const deal = "Deal the mushrooms"

fn is_told_of_new_seats(tab: BrowserTab) -> Bool {
  tab.has_text(css("body"), "The seats have changed since you saw them. Have another look.")
}

test "a press on Deal as someone takes a seat deals nothing, and the host can press again"
    with scenarios, test_tabs {
  set_time_limit(3m)
  start = each(Start.before, :at_once)
  play(() => {
    (party, mal) = (gather(people: 2), joined("Mal"))
    ann = party.open_game(party.ann())
    press_around(ann, :mouse, deal, start, 50, () => {
      _ = mal.send(Server.lobby.take_seat(party.code))
      wait_for(() => ann.is_visible("Remove Mal"))
    })

    expect party.shown().board is none and is_told_of_new_seats(ann)
    ann.click("Remove Mal")
    wait(1s)
    ann.click(deal)
    expect party.board().collectors.map(it => it.name) == ["Ann", "Bo"]
  })
}

// Ann, Bo and Cy are seated at first. If Cy comes back, he has left before the press begins.
table Reseating     | is_arrival: Bool | names: List<Text> {
  mal_comes         | true             | ["Ann", "Bo", "Cy", "Mal"]
  namesake_replaces | true             | ["Ann", "Cy", "Bo"]
  cy_comes_back     | true             | ["Ann", "Bo", "Cy"]
  bo_leaves         | false            | ["Ann", "Cy"]
  computer_is_added | false            | ["Ann", "Bo", "Cy", "Badger (computer)"]
}

test "however the seats change, a press deals unless it began too soon after a person came" (
  input: Input,
  reseating: Reseating,
  start: Start,
  hold: Hold,
) with scenarios, test_tabs {
  set_time_limit(3m)
  play(() => {
    party = gather()
    newcomer = joined_as("newcomer", if reseating is :mal_comes { "Mal" } else { "Bo" })
    (joining, leaving) = (Server.lobby.take_seat(party.code), Server.lobby.leave(party.id))
    ann = party.open_game(party.ann())
    if reseating is :cy_comes_back { party.cy().send(leaving) }
    wait(2s)
    press_around(ann, input, deal, start, hold, () => {
      if reseating is :namesake_replaces | :bo_leaves { party.bo().send(leaving) }
      match reseating {
        :mal_comes | :namesake_replaces => _ = newcomer.send(joining)
        :cy_comes_back => _ = party.cy().send(joining)
        :bo_leaves => {}
        :computer_is_added => party.ann().send(Server.lobby.add_computer(party.id))
      }

      wait_for(() => ann.texts(css(".seats strong")) == reseating.names)
    })

    is_refused = reseating.is_arrival and start.is_too_soon
    expect (party.shown().board is none) == is_refused and is_told_of_new_seats(ann) == is_refused
    if is_refused {
      wait(1s)
      press(ann, input, deal)
    }

    expect party.board().collectors.map(it => it.name) == reseating.names
  })
}

// Whether the host can read this beside Deal without scrolling, in a window that's 800 high.
fn is_beside_deal(tab: BrowserTab, text: Str) -> Bool {
  if not tab.is_visible(text) { return false }
  (words, button) = (tab.bounding_box(css("p", text: text)), tab.bounding_box(deal))
  words.y < button.y + button.height + 20.0
    and button.y < words.y + words.height + 20.0
    and max(words.y + words.height, button.y + button.height) <= 800.0
}

test "on a phone, the host can read beside Deal who would be dealt in" with scenarios, test_tabs {
  set_time_limit(3m)
  (latecomers, shown): (List<Text>, Text) = each(
    (["Mal"], "4 collectors: Ann, Bo, Cy and Mal"),
    (["Mal", "Di", "Ed"], "6 collectors: Ann, Bo, Cy, Mal, Di and Ed"),
  )
  play(() => {
    party = gather()
    ann = party.open_game(party.ann())
    ann.resize(390, 800)
    for name in latecomers { _ = joined(name).send(Server.lobby.take_seat(party.code)) }
    wait(3s)
    expect is_beside_deal(ann, shown)
    ann.tap(deal)
    expect party.board().collectors.map(it => it.name) == ["Ann", "Bo", "Cy"] + latecomers
  })
}

test "six of the longest names fit beside Deal, and don't move it as they come"
    with scenarios, test_tabs {
  set_time_limit(3m)
  width = each(390, 800, 1280)
  names = List.filled_by(6, seat => "{"W".repeat(99)}{seat}")
  play(() => {
    host = joined_as("host", names[0])
    party = seat_all([host], foray(4, :daily, has_bonus: false))
    (tab, joining) = (party.open_game(host), Server.lobby.take_seat(party.code))
    tab.resize(width, 800)
    place = tab.bounding_box(deal)
    for at, name in names[1..] { _ = joined_as("guest-{at}", name).send(joining) }
    wait(3s)
    expect is_beside_deal(tab, "6 collectors: {names[..5].join(", ")} and {names[5]}")
    expect tab.bounding_box(deal) == place and not tab.overflows_horizontally(css("html"))
  })
}
