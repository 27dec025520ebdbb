import server/access_test { Customer }
import server/scenarios { Call, TestClient, anonymous, wait }
import server/two_worlds
import ./account { joined, signed_in }
import ./main { play }
import ./people { id_of, invited }
import ./scenes { Game, begun, settled }
import ./seasons
import ./villages
import ./almanac
import ./matches
import ./overview
import ./talk

// This fails if a user can see or change what's another's, or use what's only for staff. It finds
// each export by itself, and its list has what's meant to be shared.
test "each route keeps users apart" with scenarios {
  set_time_limit(5m)
  access_test.run(play, set_up_users, [
    :shared("/_calls/account/join"),
    :shared("/_calls/reset/*"),
    :shared_input("/_calls/invitations/*", "code"),
    :grants_access("/_calls/invitations/accept"),
  ])
}

// The test above lets a `:shared` route send anything. This one plays a scene twice, changing only
// a secret, and fails if any route then sends an outsider something different. secrecy.tests and
// talk.tests do the same for rain and talk.
test "only staff can tell what a member's email address is" with scenarios {
  set_time_limit(5m)
  two_worlds.run(play, worlds => {
    (admin, (bo, _)) = (signed_in("admin"), invited("bo"))
    _ = worlds.secretly_either(
      owner: admin,
      outsiders: [bo, anonymous()],
      () => admin.post_call(Server.people.invite("Ann", "ann@example.com", :member)),
      () => admin.post_call(Server.people.invite("Ann", "amy@example.com", :member)),
    )
  })
}

// The first test lets staff see everything, so this one checks that they can't.
test "an admin can't look into a village that they don't live in" with scenarios {
  play(() => {
    (id, admin) = (begun(["Ann", "Bo"]).id, signed_in("admin"))
    expect admin.send(Server.villages.mine()).is_empty()
    expect admin.send(Server.villages.show(id)) fails e and e.kind is :not_found
    expect admin.send(Server.seasons.latest(id)) fails e and e.kind is :not_found
    expect admin.send(Server.seasons.show(id, 1)) fails e and e.kind is :not_found
    expect admin.send(Server.matches.latest(id)) fails e and e.kind is :not_found
    expect admin.send(Server.overview.show(id)) fails e and e.kind is :not_found
    expect admin.send(Server.almanac.show(id)) fails e and e.kind is :not_found
    expect admin.send(Server.talk.recent(id)) fails e and e.kind is :not_found
  })
}

// List what a lower role may use after `except`, so that a route that's added later is refused too.
const only_for_admins = """
  /_calls/people/* except /_calls/people/list /_calls/people/invite /_calls/people/withdraw
  /_calls/people/set_disabled
  """

// This is called for each of two users, on one server. If the test can't make an export work, it
// prints a line to add here, and a release waits for that.
fn set_up_users(name: Str) -> Customer {
  (user, signed_out, admin) = (joined(name), joined("old-{name}"), signed_in("admin"))
  expect signed_out.post("/_calls/sign_out", "").status() == 204
  ((clerk, _), (leaver, leaver_id)) =
    (invited("clerk-{name}", :staff), invited("left-{name}", :staff))

  (friend, lodger) = (joined("friend-{name}"), joined("lodger-{name}"))
  decide_three_matches(user, settled(user, [copy friend], name: "Middle {name}"))
  start_playing(name, [copy user, copy friend])
  id = settled(user, [copy friend, copy leaver, joined("pest-{name}")], name: name)
  neighbors = user.send(Server.villages.show(id)).neighbors
  user.send(Server.villages.remove_neighbor(id, neighbors[3].id))

  admin.send(Server.people.invite("late-{name}", "late-{name}@example.com", :member))
  admin.send(Server.people.withdraw(id_of(admin, "late-{name}")))
  Customer {
    people: [copy user, friend],
    staff: [copy admin, copy clerk],  // They may see every user's data.
    staff_only: ["/_calls/people/*"],
    refused: [(signed_out, "/_calls/account/my_name"), (clerk, only_for_admins)],
    leavers: [
      (leaver, admin.new_call(Server.people.set_disabled(leaver_id, true))),
      (copy lodger, eviction(name, admin, lodger)),
    ],
  }
}

// This takes a village of its own, since nobody can be removed from one during a season.
fn start_playing(name: Str, players: List<TestClient>) {
  game = Game(players, name: "Upper {name}")
  game.start(pace: :slow)
  game.take_turns([0; 8])
  game.start(pace: :slow)
  game.take_turns([1])
}

// Shares a match in a new village of two people, plays one off, and ends one early. The clock puts
// all their timber into stilts, so every season is a tie.
fn decide_three_matches(host: TestClient, id: Str) {
  for last_season in [3, 6] {
    host.send(Server.matches.start(id, 3, :brisk))
    for season in 1..=3 {
      if season > 1 { host.send(Server.seasons.start(id, :brisk)) }
      wait(5m)
    }

    if last_season == 3 {
      host.send(Server.matches.share(id, last_season))
    } else {
      host.send(Server.matches.start_play_off(id, last_season, :brisk))
      wait(5m)
    }
  }

  host.send(Server.matches.start(id, 3, :brisk))
  wait(5m)
  host.send(Server.matches.end_early(id, 8))
}

// Returns the call that removes the lodger from a new village. The admin hosts it, since the test
// may first change anyone else's role, which signs them out.
fn eviction(name: Str, admin: TestClient, lodger: TestClient) -> Call {
  id = settled(admin, [lodger], name: "Lower {name}")
  lodger_id = admin.send(Server.villages.show(id)).neighbors[1].id
  admin.new_call(Server.villages.remove_neighbor(id, lodger_id))
}
