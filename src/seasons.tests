import server/scenarios { TestClient, anonymous, kill }
import ./account { joined, signed_in }
import ./invitations
import ./main { play }
import ./villages { invitation_to, settled }

// `players` is by seat, and the first is the host.
pub data Game { id: Text, players: List<TestClient> }

pub fn begun(names: [Str], pace: Pace = :easy) -> Game {
  players = names.map(name => joined(name))
  id = settled(players[0], players[1..])
  players[0].send(Server.seasons.start(id, pace))
  Game { id, players }
}

pub fn Game.board(self, seat: Int = 0) -> Board {
  @players[seat].send(Server.seasons.latest(@id)) else panic("a season has begun")
}

test "only the host starts a season, with company, and one at a time" with scenarios {
  play(() => {
    (ann, bo) = (joined("Ann"), joined("Bo"))
    id = settled(ann, [])
    starting = Server.seasons.start(id, :easy)
    expect ann.send(starting) fails e and e.message == "A season needs at least two neighbors."
    expect bo.send(starting) fails e and e.kind is :not_found

    _ = bo.send(Server.invitations.accept(invitation_to(id, ann)))
    expect bo.send(starting) fails e and e.message == "Only the village's host can do that."
    expect bo.send(Server.seasons.latest(id)) is none
    ann.send(starting)
    expect ann.send(starting) fails e and e.message == "A season has already begun."
  })
}

test "each player learns a rainfall, which outlasts a restart, and outsiders see nothing"
    with scenarios {
  play(() => {
    game = begun(["Ann", "Bo"])
    seat = each(0, 1)
    seen = game.board(seat: seat)
    expect seen.my_rainfall is not none and seen.aftermath is none
    expect seen.plots.map(plot => plot.is_mine) == [seat == 0, seat == 1]
    kill()
    scenarios.start([])
    expect game.board(seat: seat) == seen

    looking = Server.seasons.latest(game.id)
    expect signed_in("admin").send(looking) fails e and e.kind is :not_found
    expect anonymous().send(looking) fails e and e.kind is :signed_out
  })
}

test "players stay until the flood, but a latecomer only watches, and may go" with scenarios {
  play(() => {
    (game, cy) = (begun(["Ann", "Bo"]), joined("Cy"))
    (id, ann, bo) = (game.id, game.players[0], game.players[1])
    bo_id = ann.send(Server.villages.show(id)).neighbors[1].id
    refusal = "Nobody who is building can leave before the flood."
    expect bo.send(Server.villages.leave(id)) fails e and e.message == refusal
    expect ann.send(Server.villages.remove_neighbor(id, bo_id)) fails e and e.message == refusal

    _ = cy.send(Server.invitations.accept(invitation_to(id, bo)))
    expect cy.send(Server.seasons.latest(id)) is some(seen)
      and seen.plots.size == 2
      and seen.my_rainfall is none
    cy.send(Server.villages.leave(id))
  })
}
