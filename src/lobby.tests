import tasks
import test_tabs { css }
import server/scenarios { TestClient, anonymous, becomes_true, wait }
import ./account { joined, joined_as, signed_in }
import ./game_view { GameView }
import ./main { play }
import ./party { dealt, foray, gather, seat_all }
import ./rematch

test "a code gives one seat, however it's typed and however often" with scenarios {
  play(() => {
    party = gather()
    expect party.bo().send(Server.lobby.take_seat(" {party.code.lower_ascii()}")) == party.id
    expect party.shown().names == ["Ann", "Bo", "Cy"]
    expect party.bo().send(Server.lobby.take_seat("")) fails e
      and e.message.contains("No game has that code")
  })
}

test "someone can host 200 games in a day, and no more, even by asking for several at once"
    with scenarios {
  set_time_limit(2m)
  play(() => {
    party = dealt(foray(4))
    for _ in 1..=4 { party.play_round() }
    hosting = Server.lobby.host(foray(4, :daily, title: "More"))
    for _ in 2..=198 { _ = party.ann().send(hosting) }
    replies = tasks.map_index(4, _ => party.ann().post_call(hosting))
    expect replies.count(reply => reply.status() == 200) == 2
    expect replies.count(reply => reply.contains("You've hosted 200 games today")) == 2

    // That goes for a rematch too, but she can still join someone else's.
    again = Server.rematch.play_again(party.id)
    expect party.ann().send(again) fails e and e.message.contains("You've hosted 200 games today")
    expect party.bo().send(again) == party.ann().send(again)

    wait(24h)
    _ = party.ann().send(hosting)
  })
}

test "five people race for the last three seats, and three get one" with scenarios {
  play(() => {
    party = gather()
    guests = ["Di", "Ed", "Flo", "Gus", "Hal"].map(name => joined(name))
    simulate(only: [], () => {
      replies = tasks.map_index(5, i => guests[i].post_call(Server.lobby.take_seat(party.code)))
      expect replies.count(reply => reply.contains("All six seats have been taken.")) == 2
      expect party.shown().names.size == 6
    })
  })
}

test "only the host removes someone or calls the game off, and the host can't leave"
    with scenarios {
  play(() => {
    party = gather()
    (id, ann, bo, players) = (party.id, party.ann(), party.bo(), party.shown().players)
    expect bo.send(Server.lobby.remove(id, players[2])) fails e and e.kind is :forbidden
    expect bo.send(Server.lobby.call_off(id)) fails e and e.kind is :forbidden
    expect ann.send(Server.lobby.leave(id)) fails e and e.message.contains("You're the host")
    expect ann.send(Server.lobby.remove(id, players[0])) fails e
      and e.message.contains("You're the host")
    ann.send(Server.lobby.call_off(id))
    expect bo.send(Server.game_view.show(id)) fails e and e.kind is :not_found
  })
}

test "a host whose screen is behind doesn't remove the wrong person" with scenarios {
  play(() => {
    party = gather()
    removing = Server.lobby.remove(party.id, party.shown().players[1])
    party.bo().send(Server.lobby.leave(party.id))
    expect party.ann().send(removing) fails e and e.message.contains("The seats have changed")
    expect party.shown().names == ["Ann", "Cy"]
  })
}

test "a stranger can't see a game, even if they're an admin" with scenarios {
  play(() => {
    showing = Server.game_view.show(gather().id)
    expect anonymous().send(showing) fails e and e.kind is :signed_out
    expect joined("Mal").send(showing) fails e and e.kind is :not_found
    expect signed_in("admin").send(showing) fails e and e.kind is :not_found
  })
}

// ## Through the page

test "a friend joins by the code or the link, and the host sees them arrive and leave"
    with scenarios, test_tabs {
  play(() => {
    (ann, bo) = (joined("Ann").open_tab("/"), joined("Bo").open_tab("/"))
    ann.type("Rounds", "12")
    ann.type("Time for each round", "brisk")
    ann.click("Host a game")
    code = ann.texts(css(".game-code"))[0]
    ann.click("Copy the link")
    expect ann.copied() is some(link) and link.ends_with("/join/{code}")

    bo.type("Their game's code", code.lower_ascii())
    bo.click("Find the game")
    expect bo.is_visible("At the table: Ann") and bo.is_visible("12 rounds of up to 45 seconds")
    bo.click("Take a seat")
    expect bo.address() == ann.address() and not bo.is_visible("Call off")
    expect becomes_true(2s, () => ann.texts(css(".seats strong")) == ["Ann", "Bo"])
    expect ann.is_visible("Room for 4 more")

    bo.click("Leave")
    expect bo.address() == "/"
    expect becomes_true(2s, () => ann.texts(css(".seats strong")) == ["Ann"])
  })
}

test "the host removes someone, and then calls the game off" with scenarios, test_tabs {
  play(() => {
    party = gather()
    (ann, cy) = (party.open_game(party.ann()), party.open_game(party.cy()))
    ann.click("Remove Bo")
    expect ann.texts(css(".seats strong")) == ["Ann", "Cy"]
    ann.click("Call off")
    ann.click("Call it off")
    wait(2s)
    expect ann.address() == "/" and cy.has_text(css("h1"), "called off")
  })
}

test "a press that was meant for one Cy isn't applied to another" with scenarios, test_tabs {
  button = each("Remove Cy", "Deal the mushrooms")
  play(() => {
    (party, other_cy) = (gather(), joined_as("other-cy", "Cy"))
    ann = party.open_game(party.ann())
    ann.set_network(:late_request(2s))
    ann.click(button)
    party.cy().send(Server.lobby.leave(party.id))
    _ = other_cy.send(Server.lobby.take_seat(party.code))
    wait(10s)
    expect party.shown().names == ["Ann", "Bo", "Cy"] and party.shown().board is none
    expect ann.has_text(css("body"), "The seats have changed")
  })
}

type Guest = Int where 0 <= it <= 2
type Press = Int where 0 <= it <= 2  // to remove that guest, or else to deal

// All three guests are called Sam. The first two are seated when Ann presses, and each of `comings`
// then takes a seat or leaves it before her press arrives.
test "whoever comes and goes, the host's press applies to just the people that they saw" (
  comings: [Guest?; 4],
  press: Press,
) with scenarios, test_tabs {
  set_time_limit(2m)
  play(() => {
    (ann, guests) = (joined("Ann"), List.filled_by(3, i => joined_as("sam-{i}", "Sam")))
    party = seat_all([ann, guests[0], guests[1]], foray(4, :daily, has_bonus: false))
    (showing, joining) = (Server.game_view.show(party.id), Server.lobby.take_seat(party.code))
    var seated: List<Int> = [0, 1]

    tab = party.open_game(ann)
    tab.set_network(:late_request(2s))
    tab.click(["Remove Sam", "Remove Sam (2)", "Deal the mushrooms"][press])
    for guest in comings.filter_map(it => it) {
      if seated.find(guest) is some(at) {
        guests[guest].send(Server.lobby.leave(party.id))
        _ = seated.remove(at)
      } else {
        _ = guests[guest].send(joining)
        seated.push(guest)
      }
    }

    wait(10s)
    expect (party.shown().board is not none) == (press == 2 and seated == [0, 1])
    for guest, client in guests {
      is_removed = press < 2 and guest == press
      expect (client.post_call(showing).status() == 200) == (seated.has(guest) and not is_removed)
    }
  })
}

test "a second Bo is told from the first, even with a space after their name"
    with scenarios, test_tabs {
  play(() => {
    party = gather()
    _ = joined_as("other-bo", "Bo ").send(Server.lobby.take_seat(party.code))
    tab = party.open_game(party.ann())
    expect tab.texts(css(".seats strong")) == ["Ann", "Bo", "Cy", "Bo (2)"]
  })
}
