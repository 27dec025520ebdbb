// The proofs only cover the exports that they list. This test finds every route by itself.
import server/scenarios { Reply, TestClient, anonymous }
import server/two_worlds
import ./account { joined, signed_in }
import ./main { play }
import ./matches
import ./people { invited }
import ./scenes { Game, fix_rain, move_in }
import ./seasons
import ./villages

test "no route tells anyone else what fell in Bo's valley" with scenarios {
  set_time_limit(5m)

  // The routes are tried as the season begins, and with one turn left.
  turn_count = each(0, 11)
  two_worlds.run(play, worlds => {
    (ann, bo, cy, latecomer) = (joined("Ann"), joined("Bo"), joined("Cy"), joined("Di"))
    game = Game([copy ann, copy bo, copy cy])

    // A finished season gives the almanac something to show, and the next is in its match.
    ann.send(Server.matches.start(game.id, 3, :slow))
    game.take_turns([0; 12])

    _ = worlds.secretly_either(
      owner: bo,
      outsiders: [copy ann, copy cy, copy latecomer, signed_in("admin"), anonymous()],
      () => fix_next_rainfall(bo, [3, 1, 4]),
      () => fix_next_rainfall(bo, [3, 6, 4]),
    )

    ann.send(Server.seasons.start(game.id, :slow))
    expect game.board_of("Ann").my_rainfall == 3 and game.board_of("Cy").my_rainfall == 4
    move_in(latecomer, game.id, ann)

    // Eleven turns leave every house at 9 or 12 feet, which is dry in just one of the worlds.
    game.take_turns(List.filled(turn_count, 1))
    provoke_refusals(game, [ann, cy, latecomer])

    // This sets a password by a mailed code, which `two_worlds` couldn't do by itself.
    _ = invited("ed")
  })
}

// `secretly_either` wants a reply, but doesn't compare it. So the season isn't started here.
fn fix_next_rainfall(owner: TestClient, feet_by_seat: [Int]) -> Reply {
  reply = owner.post_call(Server.account.my_name())
  fix_rain(feet_by_seat)
  reply
}

// These need several arguments to agree, so `two_worlds` wouldn't come up with them.
fn provoke_refusals(game: Game, callers: [TestClient]) {
  seen = game.board()
  turn = seen.turn else panic("the flood hasn't come")
  bo_id = game.host().send(Server.villages.show(game.id)).neighbors[1].id
  for caller in callers {
    expect caller.send(Server.villages.remove_neighbor(game.id, bo_id)) fails _
    expect caller.send(Server.matches.share(game.id, seen.number)) fails _
    expect caller.send(Server.matches.start_play_off(game.id, seen.number, :slow)) fails _
    expect caller.send(Server.matches.end_early(game.id, seen.number)) fails _
    for number in turn.number - 1..=turn.number + 1 {
      expect caller.send(Server.seasons.build(game.id, seen.number, number, 9)) fails _
    }
  }
}
