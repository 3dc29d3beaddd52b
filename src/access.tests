import server/access_test { Customer }
import server/request_search
import server/scenarios { TestClient, anonymous }
import server/two_worlds
import ../share/terms { LastRound }
import ./account { joined, signed_in }
import ./bidding
import ./bids { Lot }
import ./game_view
import ./lobby
import ./main { play, play_stacked, stacked_waits }
import ./market { Move }
import ./party { Party, foray, gather, seat_all }
import ./people { invited }
import ./playing
import ./rematch

// This fails if a user can see or change what's another's, or use what's only for staff. It finds
// each export by itself. The list has what's meant to be shared.
test "each route keeps users apart" with scenarios {
  set_time_limit(5m)
  access_test.run(play, set_up_users, [
    :shared("/_calls/account/join"),
    :shared("/_calls/reset/*"),
    :shared_input("/_calls/lobby/*", "code"),  // A game's code works for whoever has it.
  ])
}

// The test above lets a `:shared` route send anything. This one plays a scene twice, changing only
// a secret, and fails if any route then sends an outsider something different.
test "only staff can tell what a member's email address is" with scenarios {
  set_time_limit(5m)
  two_worlds.run(play, worlds => {
    (admin, (bo, _)) = (signed_in("admin"), invited("bo"))
    _ = worlds.secretly_either(
      owner: admin,
      outsiders: [bo, anonymous()],
      () => admin.post_call(Server.people.invite("Ann", "ann@example.com", :member)),
      () => admin.post_call(Server.people.invite("Ann", "amy@example.com", :member)),
    )

    play_games("bo", bo, joined("friend-bo"))
  })
}

test "only its slicer can tell what a hint is" with scenarios {
  set_time_limit(5m)
  two_worlds.run(play, worlds => {
    party = deal_two_ways(edit worlds)
    party.play_round(ann: :ask(0, 4))
    party.ann().send(party.turn(:slice(0)))
    party.bo().send(party.turn(:buy(0, 0, 4)))
    play_games("Bo", party.bo(), joined("friend-Bo"))
  })
}

// Both worlds have the same fates here, or their colors would differ.
test "a hint stays private while its mushroom is sold and turns, and after the game"
    with scenarios {
  set_time_limit(5m)
  two_worlds.run(play_stacked, worlds => {
    party = deal_two_ways(edit worlds, last_round: 4)
    party.bo().send(party.bid(0, 1))
    party.bo().send(Server.bidding.withdraw(party.id, 0))
    party.cy().send(party.bid(4, 1))
    party.bo().send(Server.bidding.decline(party.id, 1))
    party.cy().send(party.bid(4, 2))
    party.bo().send(Server.bidding.accept(party.id, 2))
    party.ann().send(party.turn(:slice(0)))
    party.bo().send(party.turn(:pass))
    party.play_round(ann: :ask(0, 4), bo: :buy(0, 0, 4))
    expect party.bo().send(party.turn(:slice(0))) fails e
      and e.message.contains("already been sliced")
    party.play_round(ann: :slice(1), bo: :ask(0, 5), cy: :buy(0, 1, 5))
    party.play_round(ann: :slice(2))
    expect party.board().exhibits[0].blue_in == 3
    expect party.bo().send(Server.playing.final_waits(party.id))[..4] == stacked_waits
    remove_guests(party.bo(), party.bo().send(Server.rematch.play_again(party.id)))
  })
}

// In the second world, a deal that's refused uses up some random numbers, so the secrets differ.
fn deal_two_ways(edit worlds: two_worlds.Worlds, last_round: LastRound = 8) -> Party {
  party = gather(foray(last_round))
  dealing = Server.playing.deal(party.id, party.shown().players)
  _ = worlds.secretly_either(
    owner: party.ann(),
    outsiders: [party.bo(), signed_in("admin"), anonymous()],
    () => party.ann().post_call(dealing),
    () => {
      _ = party.ann().post_call(Server.playing.deal(party.id, []))
      party.ann().post_call(dealing)
    },
  )

  _ = invited("di")  // so that a visitor has set a password
  party
}

// List what a lower role may use after `except`, so that a route that's added later is refused too.
const only_for_admins = """
  /_calls/people/* except /_calls/people/list /_calls/people/invite /_calls/people/withdraw
  /_calls/people/set_disabled
  """

// This is called for each of two users, on one server. If the test can't make an export work, it
// prints a line to add here.
fn set_up_users(name: Str) -> Customer {
  (user, signed_out, admin) = (joined(name), joined("old-{name}"), signed_in("admin"))
  expect signed_out.post("/_calls/sign_out", "").status() == 204
  ((clerk, _), (leaver, leaver_id)) =
    (invited("clerk-{name}", :staff), invited("left-{name}", :staff))
  friend = joined("friend-{name}")
  play_games(name, user, friend)
  manage_people(name, admin)
  Customer {
    people: [user, friend],
    staff: [copy admin, copy clerk],  // They may see every user's data.
    staff_only: ["/_calls/people/*"],
    refused: [(signed_out, "/_calls/account/my_name"), (clerk, only_for_admins)],
    leavers: [(leaver, admin.new_call(Server.people.set_disabled(leaver_id, true)))],
  }
}

// Invites two people, and withdraws one invitation. The other is left for a search to work on.
fn manage_people(name: Str, admin: TestClient) {
  for guest in ["spare-{name}", "guest-{name}"] {
    admin.send(Server.people.invite(guest, "{guest}@example.com", :member))
  }

  admin.send(Server.people.set_role(people.id_of(admin, "spare-{name}"), :staff))
  admin.send(Server.people.withdraw(people.id_of(admin, "guest-{name}")))
}

// Leaves a game at each stage, and uses every export on the way. The searches replay these
// requests, so turns and bids are written out. `Party.turn` would add a read of the board to each.
fn play_games(name: Str, host: TestClient, friend: TestClient) {
  // The host's move and the friend's, by round.
  moves: List<(Move, Move)> = [
    (:ask(0, 1), :slice(4)),
    (:slice(1), :buy(0, 0, 1)),
    (:ask(2, 1), :ask(4, 1)),
    (:withdraw(2), :pass),
  ]

  settings = foray(4, :daily, has_bonus: false, title: "{name}'s game")
  for rounds_played in [4, 3] {
    party = seat_all([host, friend], settings)
    party.deal()
    for at, (hosts_move, friends_move) in moves[..rounds_played] {
      host.send(Server.playing.take_turn(party.id, at + 1, hosts_move))
      friend.send(Server.playing.take_turn(party.id, at + 1, friends_move))
    }

    expect host.send(Server.playing.my_hints(party.id)).map(hint => hint.number) == [1]
    if rounds_played == 4 {
      _ = host.send(Server.playing.final_waits(party.id))
      _ = host.send(Server.rematch.play_again(party.id))
    } else {
      haggle(party)
    }
  }

  sell_by_bids(seat_all([host, friend], settings))

  friend.send(Server.lobby.leave(seat_all([host, friend], settings).id))
  remove_guests(host, seat_all([host, friend], settings).id)
}

// In round 4, each ends a bid in both ways, and is left with one that's open.
fn haggle(party: Party) {
  for seat, owner in party.people {
    (id, bidder) = (party.id, party.people[1 - seat])
    lot = Lot { round: 4, number: 4 * seat + 3, seller: seat, is_sliced: false }
    bidder.send(Server.bidding.place(id, lot, 1))
    bidder.send(Server.bidding.withdraw(id, 3 * seat))
    bidder.send(Server.bidding.place(id, lot, 2))
    owner.send(Server.bidding.decline(id, 3 * seat + 1))
    bidder.send(Server.bidding.place(id, lot, 3))
  }
}

fn sell_by_bids(party: Party) {
  party.deal()
  for seat, owner in party.people {
    lot = Lot { round: 1, number: 4 * seat, seller: seat, is_sliced: false }
    party.people[1 - seat].send(Server.bidding.place(party.id, lot, 1))
    owner.send(Server.bidding.accept(party.id, seat))
  }
}

// Adds a computer, and then removes everyone but the host.
fn remove_guests(host: TestClient, id: Str) {
  host.send(Server.lobby.add_computer(id))
  for guest in host.send(Server.game_view.show(id)).players[1..] {
    host.send(Server.lobby.remove(id, guest))
  }
}

test "no request breaks a rule or panics" (seed: request_search.Seed) with scenarios {
  set_time_limit(10m)
  request_search.run(play, seed, set_up_users)
}
