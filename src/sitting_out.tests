// Staying in a village without playing its seasons.
import tasks
import test_tabs { css }
import server/scenarios { TestClient, becomes_true, kill, wait }
import ./account { joined }
import ./main { play }
import ./scenes { Game, begun, gathered, invitation_to, move_in, settled }
import ./seasons
import ./villages
import ./almanac
import ./invitations
import ./talk

fn sit_out(id: Str, person: TestClient) { person.send(Server.villages.set_sitting_out(id, true)) }

fn play_again(id: Str, person: TestClient) {
  person.send(Server.villages.set_sitting_out(id, false))
}

fn sitting_out(id: Str, viewer: TestClient) -> List<Text> {
  viewer.send(Server.villages.show(id)).neighbors.filter(it => it.is_sitting_out).map(it => it.name)
}

// The players of the season that has just begun, by seat, and then who opens it.
fn lineup(game: Game) -> Text {
  seen = game.board()
  turn = seen.turn else panic("a season is running")
  "{seen.plots.map(plot => plot.name).join(", ")}; {seen.plots[turn.seat].name} opens"
}

// Bo sits out during the first season, and Ann starts the second as soon as that has ended.
fn second_season_without_bo() -> Game {
  game = begun(["Ann", "Bo", "Cy"])
  (id, bo) = (game.id, game.person("Bo"))
  before = game.board_of("Bo")
  sit_out(id, bo)
  expect game.board_of("Bo") == before
  expect bo.send(Server.villages.leave(id)) fails e
    and e.message == "Nobody who is building can leave before the flood."
  game.take_turns([0; 12])
  expect game.board().moves.count(move => move.seat == 1 and not move.is_late) == 4

  game.start()
  game
}

test "whoever sits out finishes their season, watches the next, and may go during it"
    with scenarios {
  play(() => {
    game = second_season_without_bo()
    bo = game.person("Bo")
    expect lineup(game) == "Ann, Cy; Cy opens"
    game.take_turns([0])
    expect bo.send(Server.seasons.latest(game.id)) is some(seen)
      and seen.plots.map(plot => plot.stilts) == [0, 4]
      and seen.my_rainfall is none
    expect bo.send(Server.seasons.build(game.id, 2, 1, 0)) fails e and e.kind is :forbidden
    bo.send(Server.talk.say(game.id, "Higher!"))

    ann = game.host()
    bo_id = ann.send(Server.villages.show(game.id)).neighbors[1].id
    if each(true, false) {
      bo.send(Server.villages.leave(game.id))
    } else {
      ann.send(Server.villages.remove_neighbor(game.id, bo_id))
    }

    expect ann.send(Server.villages.mine())[0].neighbors == ["Ann", "Cy"]
  })
}

test "sitting out outlasts a restart, and playing again counts from the next season"
    with scenarios {
  play(() => {
    game = second_season_without_bo()
    (id, ann, bo, cy) = (game.id, game.host(), game.person("Bo"), game.person("Cy"))
    kill()
    scenarios.start([])
    for viewer in [ann, bo, cy] { expect sitting_out(id, viewer) == ["Bo"] }

    play_again(id, bo)
    expect bo.send(Server.seasons.latest(id)) is some(seen)
      and seen.plots.size == 2
      and seen.my_rainfall is none
    game.take_turns([0; 8])
    game.start()
    expect lineup(game) == "Ann, Bo, Cy; Bo opens"

    game.take_turns([0; 12])
    standings = ann.send(Server.almanac.show(id)).standings
    expect standings.map(it => "{it.name} {it.seasons}") == ["Ann 3", "Bo 2", "Cy 3"]
  })
}

test "a season needs two players and a person, but not the host" with scenarios {
  play(() => {
    game = gathered(["Ann", "Bo"])
    (id, ann, bo) = (game.id, game.host(), game.person("Bo"))
    starting = Server.seasons.start(id, :easy)
    sit_out(id, ann)
    expect ann.send(starting) fails e
      and e.message == "A season needs two neighbors who aren't sitting out."

    ann.send(Server.villages.add_computer(id, :otter))
    ann.send(Server.villages.add_computer(id, :heron))
    sit_out(id, bo)
    expect ann.send(starting) fails e
      and e.message == "A season needs a person to play, and every person is sitting out."

    play_again(id, bo)
    ann.send(starting)
    expect lineup(game) == "Bo, Otter, Heron; Bo opens"
  })
}

test "sitting out is each person's own choice, in one village, until they leave" with scenarios {
  play(() => {
    (ann, bo, cy) = (joined("Ann"), joined("Bo"), joined("Cy"))
    (id, other_id) = (settled(ann, [copy bo, copy cy]), settled(ann, [copy bo]))
    for _ in 0..2 { sit_out(id, bo) }
    for other in [ann, cy] { play_again(id, other) }
    expect sitting_out(id, cy) == ["Bo"] and sitting_out(other_id, ann).is_empty()

    bo.send(Server.villages.leave(id))
    expect sit_out(id, bo) fails e and e.kind is :not_found
    move_in(bo, id, ann)
    expect sitting_out(id, bo).is_empty()
    for other in [ann, cy] { sit_out(id, other) }
    expect sitting_out(id, bo) == ["Ann", "Cy"]
  })
}

test "whoever sits out still takes one of the six plots" with scenarios {
  play(() => {
    (ann, guests) = (joined("Ann"), ["Bo", "Cy", "Di", "Ed", "Flo"].map(name => joined(name)))
    id = settled(ann, guests)
    sit_out(id, guests[0])
    expect joined("Gus").send(Server.invitations.accept(invitation_to(id, ann))) fails e
      and e.message == "This village is full."
  })
}

test "a host who sits out may leave during a season, which goes on to its flood" with scenarios {
  play(() => {
    (ann, bo, cy) = (joined("Ann"), joined("Bo"), joined("Cy"))
    id = settled(ann, [copy bo, copy cy])
    ann.send(Server.villages.add_computer(id, :otter))
    for person in [ann, bo] { sit_out(id, person) }
    ann.send(Server.seasons.start(id, :brisk))
    ann.send(Server.villages.leave(id))
    expect cy.send(Server.villages.show(id)).host_name == "Bo" and sitting_out(id, cy) == ["Bo"]
    bo.send(Server.villages.leave(id))
    expect cy.send(Server.villages.leave(id)) fails e and e.kind is :invalid

    wait(5m)
    expect cy.send(Server.seasons.latest(id))?.aftermath is not none
  })
}

test "of two who sit out just as the host starts, each is in the season whole or not at all"
    with scenarios {
  play(() => {
    (ann, bo, cy) = (joined("Ann"), joined("Bo"), joined("Cy"))
    id = settled(ann, [copy bo, copy cy])
    (started, _, _) = simulate(
      only: [],
      () => tasks.all(
        () => ann.post_call(Server.seasons.start(id, :easy)),
        () => sit_out(id, bo),
        () => sit_out(id, cy),
      ),
    )

    expect sitting_out(id, ann) == ["Bo", "Cy"]
    expect started.status() == 200 or started.contains("who aren't sitting out")
    for person in [ann, bo, cy] {
      seen = person.send(Server.seasons.latest(id))
      expect (seen is not none) == (started.status() == 200)
      if seen is some(board) {
        expect board.plots.any(plot => plot.is_mine) == (board.my_rainfall is not none)
      }
    }
  })
}

test "a player chooses on the page, and every neighbor sees it" with scenarios, test_tabs {
  play(() => {
    game = begun(["Ann", "Bo", "Cy"])
    (bo, cy) = (game.tab_of("Bo"), game.tab_of("Cy"))
    bo.click("Sit out")
    expect bo.is_visible("You'll finish this season, and then sit out.")
    expect bo.count(css(".choice")) == 3 and not bo.is_visible("Leave the village")
    expect becomes_true(2s, () => cy.texts(css(".neighbors li:has(.warning) .name")) == ["Bo"])
    expect cy.is_visible("Sitting out") and not cy.is_visible("Play again")

    bo.click("Play again")
    expect bo.is_visible("You're in for the next season.")
    expect becomes_true(2s, () => not cy.is_visible("Sitting out"))
  })
}

test "the page tells a watcher whether they'll build in the next season" with scenarios, test_tabs {
  play(() => {
    tab = second_season_without_bo().tab_of("Bo")
    expect tab.texts(css(".plates strong")) == ["Ann", "Cy"] and tab.count(css(".cloud.mine")) == 0
    expect tab.is_visible("You're sitting out, so you're only watching.")
    expect tab.is_visible("Leave the village") and tab.count(css(".choice")) == 0

    tab.click("Play again")
    expect tab.is_visible("This season began without you. You'll build in the next one.")
    expect tab.count(css(".choice")) == 0
  })
}

test "each neighbor has their house's color, and one with no house has none of those"
    with scenarios, test_tabs {
  play(() => {
    tab = second_season_without_bo().tab_of("Ann")
    expect tab.texts(css(".neighbors .houseless .name")) == ["Bo"]
    for seat, name in ["Ann", "Cy"] {
      expect tab.texts(css(".neighbors .seat-{seat} .name")) == [name]
    }
  })
}

test "everyone's page says why a season can't start" with scenarios, test_tabs {
  play(() => {
    (ann, bo) = (joined("Ann"), joined("Bo"))
    id = settled(ann, [])
    host = ann.open_tab("/villages/{id}")
    expect host.has_text(css("aside"), "You need a neighbor first.")
    move_in(bo, id, ann)
    guest = bo.open_tab("/villages/{id}")

    host.click("Sit out")
    wait(2s)
    for tab in [host, guest] {
      expect tab.is_visible("A season needs two neighbors who aren't sitting out.")
      expect not tab.is_visible("Start the monsoon")
    }

    host.click("Add Otter")
    host.click("Add Heron")
    guest.click("Sit out")
    wait(2s)
    for tab in [host, guest] {
      expect tab.is_visible("A season needs a person to play, and every person is sitting out.")
      expect not tab.is_visible("Start the monsoon")
    }

    guest.click("Play again")
    wait(2s)
    host.click("Start the monsoon")
    expect host.texts(css(".plates strong")) == ["Bo", "Otter", "Heron"]
  })
}
