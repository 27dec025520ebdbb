import tasks
import server/scenarios { TestClient, anonymous, kill }
import ./account { joined, signed_in }
import ./main { play }
import ./scenes { begun, move_in, settled, trio }
import ./villages

test "only the host starts a season, with company, and one at a time" with scenarios {
  play(() => {
    (ann, bo) = (joined("Ann"), joined("Bo"))
    id = settled(ann, [])
    starting = Server.seasons.start(id, :easy)
    expect ann.send(starting) fails e and e.message == "A season needs at least two neighbors."
    expect bo.send(starting) fails e and e.kind is :not_found

    move_in(bo, id, ann)
    expect bo.send(starting) fails e and e.message == "Only the village's host can do that."
    expect bo.send(Server.seasons.latest(id)) is none
    ann.send(starting)
    expect ann.send(starting) fails e and e.message == "A season has already begun."
  })
}

test "each player learns a rainfall, which outlasts a restart, and outsiders see nothing"
    with scenarios {
  play(() => {
    game = begun(["Ann", "Bo"])
    name = each("Ann", "Bo")
    seen = game.board_of(name)
    expect seen.my_rainfall is not none and seen.aftermath is none
    expect seen.plots.map(plot => plot.is_mine) == [name == "Ann", name == "Bo"]
    kill()
    scenarios.start([])
    expect game.board_of(name) == seen

    looking = Server.seasons.latest(game.id)
    expect signed_in("admin").send(looking) fails e and e.kind is :not_found
    expect anonymous().send(looking) fails e and e.kind is :signed_out
  })
}

test "players stay until the flood, but a latecomer only watches, and may go" with scenarios {
  play(() => {
    (game, cy) = (begun(["Ann", "Bo"]), joined("Cy"))
    (id, ann, bo) = (game.id, game.host(), game.person("Bo"))
    bo_id = ann.send(Server.villages.show(id)).neighbors[1].id
    refusal = "Nobody who is building can leave before the flood."
    expect bo.send(Server.villages.leave(id)) fails e and e.message == refusal
    expect ann.send(Server.villages.remove_neighbor(id, bo_id)) fails e and e.message == refusal

    move_in(cy, id, bo)
    expect cy.send(Server.seasons.latest(id)) is some(seen)
      and seen.plots.size == 2
      and seen.my_rainfall is none
    expect cy.send(Server.seasons.build(id, 1, 0, 0)) fails e and e.kind is :forbidden
    cy.send(Server.villages.leave(id))
  })
}

test "the flood comes with the last build, and is the sum of what each player was told"
    with scenarios {
  play(() => {
    game = begun(["Ann", "Bo", "Cy"])
    told = game.people.map(name => game.board_of(name).my_rainfall else never)
    game.take_turns([1; 11])
    expect game.board().aftermath is none
    game.take_turns([1])
    aftermath = game.board().aftermath else never
    expect aftermath.fates.map(fate => fate.rainfall) == told
    expect aftermath.height == told[0] + told[1] + told[2] and game.board().turn is none
  })
}

test "a build is refused out of turn, beyond the timber, or from a stranger" with scenarios {
  play(() => {
    game = begun(["Ann", "Bo"])
    (id, ann, bo) = (game.id, game.host(), game.person("Bo"))
    expect bo.send(Server.seasons.build(id, 1, 0, 0)) fails e and e.message == "It isn't your turn."
    expect ann.send(Server.seasons.build(id, 1, 3, 0)) fails e
      and e.message == "It isn't your turn."
    expect ann.send(Server.seasons.build(id, 2, 0, 0)) fails e and e.kind is :not_found
    expect joined("Mal").send(Server.seasons.build(id, 1, 0, 0)) fails e and e.kind is :not_found
    for rooms in [-1, 3, 256] {
      expect ann.send(Server.seasons.build(id, 1, 0, rooms)) fails e
        and e.message == "This round's timber can't build that many rooms."
    }

    expect game.board().moves.is_empty()
  })
}

test "two devices that take the same turn at once build once, though the next is theirs too"
    with scenarios {
  play(() => {
    game = begun(["Ann", "Bo"])
    game.take_turns([0])
    replies = simulate(only: [], () => {
      tasks.map_index(
        2,
        rooms => game.person("Bo").post_call(Server.seasons.build(game.id, 1, 1, rooms)),
      )
    })

    expect replies.count(reply => reply.status() == 200) == 1
    expect game.board().moves.size == 2 and game.board().turn?.seat == 1
  })
}

test "a neighbor who leaves just as the host starts either plays or has gone" with scenarios {
  play(() => {
    game = trio()
    (ann, cy) = (game.host(), game.person("Cy"))
    (started, left) = simulate(
      only: [],
      () => tasks.all(
        () => ann.post_call(Server.seasons.start(game.id, :easy)),
        () => cy.post_call(Server.villages.leave(game.id)),
      ),
    )

    names = game.board().plots.map(plot => plot.name)
    expect started.status() == 200 and names == ann.send(Server.villages.mine())[0].neighbors
    if left.status() == 200 {
      expect names == ["Ann", "Bo"]
    } else {
      expect names == ["Ann", "Bo", "Cy"] and left.contains("before the flood")
    }
  })
}

test "a build is saved once, even if the server crashes or its disk fails" with scenarios {
  play(() => {
    game = begun(["Ann", "Bo"], pace: :slow)
    same_call = game.host().with_header("idempotency-key", "first-build")
    _ = simulate(() => same_call.post_call(Server.seasons.build(game.id, 1, 0, 1)))
    same_call.send(Server.seasons.build(game.id, 1, 0, 1))
    expect game.board().moves.size == 1 and game.board().plots[0].rooms == 2
  })
}

test "a valley gets from 1 to 6 feet of rain, each about as often" {
  rolls = List.filled_by(6_000, _ => random_rainfall())
  for feet in 1..=6 { expect 850 < rolls.count(roll => roll == feet) < 1_150 }
}
