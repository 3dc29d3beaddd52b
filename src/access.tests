import server/access_test { Customer }
import server/request_search
import server/scenarios { TestClient, anonymous }
import server/two_worlds
import ./account { joined, signed_in }
import ./game { Settings }
import ./game_view
import ./lobby { gather }
import ./main { play }
import ./people { invited }
import ./playing { play_round, turn }
import ./rematch
import ./seating { Seated }

// This fails if a user can see or change what's another's, or use what's only for staff. It finds
// each export by itself. If the app is meant to share something, list that here.
test "each route keeps users apart" with scenarios {
  set_time_limit(5m)
  access_test.run(play, set_up_users, [
    :shared("/_calls/account/join"),
    :shared("/_calls/reset/*"),
    :shared_input("/_calls/lobby/*", "code"),  // A game's code works for whoever has it.
  ])
}

// The test above lets a `:shared` route send anything. This one plays a scene twice, changing only
// a secret, and fails if any route then sends an outsider something different.
test "only staff can tell what a member's email address is" with scenarios {
  set_time_limit(5m)
  two_worlds.run(play, worlds => {
    (admin, (bo, _)) = (signed_in("admin"), invited("bo"))
    _ = worlds.secretly_either(
      owner: admin,
      outsiders: [bo, anonymous()],
      () => admin.post_call(Server.people.invite("Ann", "ann@example.com", :member)),
      () => admin.post_call(Server.people.invite("Ann", "amy@example.com", :member)),
    )
  })
}

// In the second world, a deal that's refused uses up some random numbers, so the fates differ.
test "only its slicer can tell what a hint is" with scenarios {
  set_time_limit(5m)
  two_worlds.run(play, worlds => {
    party = gather()
    dealing = Server.playing.deal(party.id, ["Ann", "Bo", "Cy"])
    _ = worlds.secretly_either(
      owner: party.ann,
      outsiders: [party.bo, signed_in("admin")],
      () => party.ann.post_call(dealing),
      () => {
        _ = party.ann.post_call(Server.playing.deal(party.id, []))
        party.ann.post_call(dealing)
      },
    )

    play_round(party, ann: :ask(0, 4))
    party.ann.send(turn(party, :slice(0)))
    party.bo.send(turn(party, :buy(0, 0, 4)))
  })
}

// List what a lower role may use after `except`, so that a route that's added later is refused too.
const only_for_admins = """
  /_calls/people/* except /_calls/people/list /_calls/people/invite /_calls/people/withdraw
  /_calls/people/set_disabled
  """

// This is called for each of two users, on one server. If the test can't make an export work, it
// prints a line to add here, and a release waits for that.
fn set_up_users(name: Str) -> Customer {
  (user, signed_out, admin) = (joined(name), joined("old-{name}"), signed_in("admin"))
  expect signed_out.post("/_calls/sign_out", "").status() == 204
  ((clerk, _), (leaver, leaver_id)) =
    (invited("clerk-{name}", :staff), invited("left-{name}", :staff))
  friend = joined("friend-{name}")
  play_games(name, user, friend)
  Customer {
    people: [user, friend],
    staff: [copy admin, copy clerk],  // They may see every user's data.
    staff_only: ["/_calls/people/*"],
    refused: [(signed_out, "/_calls/account/my_name"), (clerk, only_for_admins)],
    leavers: [(leaver, admin.new_call(Server.people.set_disabled(leaver_id, true)))],
  }
}

// Leaves a game at each stage, and uses every export on the way.
fn play_games(name: Str, host: TestClient, friend: TestClient) {
  for rounds_played in [4, 1] {
    id = seat_both(name, host, friend)
    host.send(Server.playing.deal(id, [name, "friend-{name}"]))
    for round in 1..=rounds_played {
      host.send(Server.playing.take_turn(id, round, :ask(round - 1, 1)))
      friend.send(
        Server.playing.take_turn(
          id,
          round,
          if round == 1 { :slice(4) } else { :buy(round - 1, 0, 1) },
        )
      )
    }

    if rounds_played == 4 {
      _ = host.send(Server.playing.final_waits(id))
      _ = host.send(Server.rematch.play_again(id))
    }
  }

  friend.send(Server.lobby.leave(seat_both(name, host, friend)))
  host.send(Server.lobby.remove(seat_both(name, host, friend), Seated {
    seat: 1,
    name: "friend-{name}",
  }))
}

// Returns the id of a new game.
fn seat_both(name: Str, host: TestClient, friend: TestClient) -> Text {
  id = host.send(Server.lobby.host(Settings {
    title: "{name}'s game",
    last_round: 4,
    pace: :daily,
  }))

  friend.send(Server.lobby.take_seat(host.send(Server.game_view.show(id)).code))
}

test "no request breaks a rule or panics" (seed: request_search.Seed) with scenarios {
  set_time_limit(10m)
  request_search.run(play, seed, set_up_users)
}
