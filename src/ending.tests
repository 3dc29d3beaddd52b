// The end of a game, through the page.
import test_tabs { css }
import server/scenarios { wait }
import ../share/species
import ./main { play }
import ./party { dealt, foray }
import ./playing

test "the result adds ten coins for each blue mushroom, and ranks the collectors"
    with scenarios, test_tabs {
  play(() => {
    party = dealt(foray(has_bonus: false))
    for place in 0..4 { party.play_round(:slice(place), :slice(4 + place)) }

    // Cy sells a mushroom that nobody slices, so only the price matters.
    party.play_round(cy: :ask(8, 3))
    party.play_round(ann: :buy(8, 2, 3))
    party.play_round()
    tab = party.open_game(party.cy())
    party.play_round()
    wait(2s)

    expect tab.is_visible("Bo wins, with 30 coins") and not tab.is_visible("Pass")
    expect tab.count(css(".winners svg.plumbell.blue")) == 2 and tab.count(css(".winners svg")) == 2
    expect tab.texts(css("tbody tr > *")).join(" ") == "Bo 1 10 2 30 Ann 2 7 2 27 Cy 3 13 0 13"
    expect tab.count(css(".fates .paid")) == 4
      and tab.texts(css(".fates .muted"))[8] == "Held by Ann"
  })
}

test "a tie is shared, and the result tells what would have happened" with scenarios, test_tabs {
  place = each(0, 1, 2, 3)
  play(() => {
    party = dealt(foray(4))
    for _ in 1..=3 { party.play_round() }
    party.play_round(ann: :slice(place))
    tab = party.open_game(party.bo())
    expect tab.is_visible("Ann, Bo and Cy share the win, with 10 coins")

    stories = tab.texts(css(".fate"))
    for number, fated in party.bo().send(Server.playing.final_waits(party.id)) {
      expect stories[number].starts_with(match fated {
        none => "Was never going to turn"
        some(rounds) if number == place => "Would have turned in round {4 + rounds}"
        some(rounds) => "Needed a slice and {rounds} round"
      })
    }
  })
}

test "the result says when each blue one turned, and which did at the very end"
    with scenarios, test_tabs {
  first = each(0, 1, 2, 3)
  play(() => {
    party = dealt(foray(4))
    for step in 0..4 {
      place = (first + step) % 4
      party.play_round(:slice(place), :slice(4 + place), :slice(8 + place))
    }

    tab = party.open_game(party.ann())
    (stories, last_news) = (tab.texts(css(".fate")), tab.texts(css(".winners p"))[0])
    for number, exhibit in party.board().exhibits {
      expect last_news.contains(species.name_of(number)) == (exhibit.blue_in == 4)
      if exhibit.blue_in is some(round) { expect stories[number] == "Turned blue in round {round}" }
    }
  })
}
