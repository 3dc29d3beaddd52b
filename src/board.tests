// These read the board back from the page. Where the fates are random, they use the rounds in which
// nothing can have turned yet, or else go by what did.
import test_tabs { BrowserTab, css }
import server/scenarios { TestClient, wait }
import ../share/species
import ./main { play, play_stacked }
import ./party { dealt, foray }
import ./playing

test "the board shows each basket, its coins and its odds" with scenarios, test_tabs {
  play(() => {
    party = dealt(foray(5))
    party.play_round(ann: :ask(1, 3))
    party.play_round(ann: :slice(0), bo: :buy(1, 0, 3), cy: :ask(8, 6))
    party.bo().send(party.turn(:pass))

    tab = party.open_game(party.bo())
    expect tab.is_visible("Round 3 of 5") and tab.count(css(".pips .reached")) == 3
    expect tab.is_visible("Waiting for Ann and Cy.")
    expect tab.texts(css(".basket h2")) == ["Your basket", "Ann's basket", "Cy's basket"]
    expect tab.texts(css(".purse")) == ["7 coins", "13 coins", "10 coins"]
    expect tab.texts(css("#basket-0 h3")) == ["Tall Foxcap", "Crooked Foxcap", "Little Foxcap"]
    expect tab.texts(css("#mushroom-8 .price-tag")) == ["Asking 6"]

    // Each round that's left in time is worth an eighth. Bo can't slice until round 4.
    expect tab.texts(css("#basket-0 .odds b")) == ["38%", "25%", "25%"]
    expect tab.texts(css("#basket-1 .odds b")) == ["13%", "13%", "13%", "13%", "13%"]
    expect tab.texts(css("#mushroom-0 .rounds small")) == ["R3", "R4", "R5", "R6"]
    expect tab.texts(css("#mushroom-0 .rounds b")) == ["12.5%", "12.5%", "12.5%", "late"]
    expect tab.is_visible("Sliced by Ann in round 2") and tab.count(css(".exhibit svg.pale")) == 1
    tab.hover(css("#mushroom-0 .rounds li:last-child"))
    wait(1s)
    expect tab.texts(css("[role=tooltip]")) == ["The game ends before round 6."]
  })
}

test "a pale mushroom's odds fall alike for everyone, and only its slicer sees the hint"
    with scenarios, test_tabs {
  number = each(0, 1, 2, 3)  // Two of these turn, and two don't.
  play(() => {
    party = dealt()
    party.play_round(ann: :slice(number))
    (ann, bo, card) =
      (party.open_game(party.ann()), party.open_game(party.bo()), "#mushroom-{number}")
    quiet_round = party.ann().send(Server.playing.my_hints(party.id))[0].quiet_round
    expect ann.texts(css("{card} .hint")) == ["Your secret: not in round {quiet_round}"]
    expect ann.texts(css(".quiet small")) == ["R{quiet_round}"]
    expect bo.count(css(".hint, .quiet")) == 0

    for while_pale in ["43%", "33%", "20%", "0%"] {
      party.play_round()
      wait(2s)
      is_blue = party.board().exhibits[number].blue_in is not none
      for tab in [ann, bo] {
        expect tab.texts(css("{card} .odds b")) == [if is_blue { "Blue!" } else { while_pale }]
        expect tab.is_visible("1 blue, so 20 in all") == is_blue
        expect (tab.count(css("{card} svg.blue")) == 1) == is_blue
      }

      expect (ann.count(css(".hint")) == 1) == (not is_blue and party.board().round <= quiet_round)
      expect bo.texts(css(".prompt small"))[0].ends_with(bo.texts(css(".outcome"))[0])
      expect ann.texts(css("{card} .rounds b")) == bo.texts(css("{card} .rounds b"))
    }

    blue_in = party.board().exhibits[number].blue_in else 0
    expect bo.texts(css(".outcome")) == [5, 4, 3, 2, 1].map(round => {
      if round == blue_in {
        "{species.name_of(number)} turned blue!"
      } else {
        "Nothing turned blue."
      }
    })
  })
}

test "the field notes tell what happened, latest first" with scenarios, test_tabs {
  play(() => {
    party = dealt()
    party.play_round(ann: :ask(1, 3), bo: :ask(7, 1), cy: :slice(10))
    party.cy().send(party.turn(:buy(1, 0, 3)))
    party.bo().send(party.turn(:withdraw(7)))
    tab = party.open_game(party.ann())
    expect tab.is_visible("End of round 1: Nothing turned blue.")
    expect tab.texts(css(".pages > *")) == [
      "Round 2",
      "Bo took Little Plumbell off sale.",
      "Cy bought Stout Foxcap from Ann for 3 coins.",
      "Round 1",
      "Nothing turned blue.",
      "Cy sliced Crooked Mossgill.",
      "Bo asked 1 coin for Little Plumbell.",
      "Ann asked 3 coins for Stout Foxcap.",
    ]
  })
}

test "a mushroom's rounds show what has happened, and what still may" with scenarios, test_tabs {
  number = each(0, 1, 2, 3)
  play(() => {
    party = dealt()
    party.play_round(bo: :slice(4 + number))
    for _ in 2..=3 { party.play_round() }
    tab = party.open_game(party.cy())
    (cells, current, history) = match party.board().exhibits[4 + number].blue_in {
      none => ("pale pale 16.7% 16.7%", "R4", "Sliced by Bo in round 1")
      some(2) => ("blue · · ·", "", "Turned in round 2")
      else => ("pale blue · ·", "", "Turned in round 3")
    }

    expect tab.texts(css(".rounds b")).join(" ") == cells and tab.is_visible(history)
    expect tab.texts(css(".rounds .current small")).join(" ") == current
  })
}

test "a mushroom that has been sold still names its slicer, who keeps the hint"
    with scenarios, test_tabs {
  play(() => {
    party = dealt()
    party.play_round(ann: :ask(0, 4))
    party.play_round(ann: :slice(0), bo: :buy(0, 0, 4))
    (ann, bo) = (party.open_game(party.ann()), party.open_game(party.bo()))
    expect bo.is_visible("Sliced by Ann in round 2") and bo.count(css(".hint")) == 0
    expect ann.is_visible("Sliced by you in round 2") and ann.count(css("#basket-1 .hint")) == 1
  })
}

test "someone who has sold out is told so, and can still pass or bid" with scenarios, test_tabs {
  is_bidding = each(true, false)
  play(() => {
    party = dealt()
    for number in 0..4 {
      party.play_round(ann: :ask(number, 1), bo: :buy(number, 0, 1))
    }

    ann = party.open_game(party.ann())
    expect ann.is_visible("Round 5 of 8")
      and ann.has_text(css("#basket-0"), "Sold out, with nothing left but coins.")
    expect ann.texts(css(".purse")) == ["14 coins", "6 coins", "10 coins"]
    expect ann.count(css("#basket-1 .exhibit")) == 8
    if is_bidding {
      ann.click("Bid for Tall Foxcap")
      ann.click(css("dialog button.primary"))
      expect party.statuses() == [:open]
    } else {
      ann.click("Pass")
      expect party.moved() == [true, false, false]
    }
  })
}

test "someone with only a keyboard can find out what a late round is" with scenarios, test_tabs {
  play(() => {
    party = dealt(foray(4))
    party.play_round(ann: :slice(0))
    tab = party.open_game(party.bo())
    expect tab.texts(css(".rounds b")).has("late")
    tab.press_in("Rules", "enter")
    expect tab.has_text(css("dialog"), "The game ends before")
  })
}

fn without_numbers(text: Str) -> Text {
  text.words().list().filter(word => not word.bytes.any(byte => byte.is_digit())).join(" ")
}

test "whatever a tooltip on the board says, the rules say too" with scenarios, test_tabs {
  play_stacked(() => {
    party = dealt(foray(5))
    party.play_round(ann: :slice(0))
    party.play_round(ann: :slice(1))
    party.play_round()
    tab = party.open_game(party.bo())
    marks = tab.texts(css("[data-tip] b")).map(without_numbers)
    meanings = tab.texts(css("[data-tip] .sr-only")).map(without_numbers)
    expect marks.size == tab.count(css("[data-tip]")) and Set.of(marks).size == 5

    tab.press_in("Rules", "enter")
    key = tab.texts(css("dialog dt, dialog dd"))
      .map(without_numbers)
      .chunks(2)
      .map(it => (it[0], it[1]))
    for at, mark in marks { expect key.has((mark, meanings[at])) }
  })
}
