import tasks
import server/scenarios { TestClient, kill, wait }
import ./main { play }
import ./scenes {
  Deal, Game, fix_rain, gathered, move_in, scores_0_0_0, scores_0_4_4, scores_4_5, scores_4_6_3,
  scores_4_7_5, scores_5_0_4, settled, tied, trio,
}
import ./seasons
import ./villages
import ./almanac

fn scores(game: Game) -> Scoreboard {
  game.host().send(Server.matches.latest(game.id)) else panic("there's a match")
}

fn totals(game: Game) -> Text {
  scores(game).contenders.map(it => "{it.name} {it.total}").join(", ")
}

fn champions(game: Game) -> List<Text> {
  scores(game).contenders.filter(it => it.is_champion).map(it => it.name)
}

fn almanac_points(game: Game) -> List<Int> {
  game.host().send(Server.almanac.show(game.id)).standings.map(it => it.points)
}

test "a match adds up just its own seasons, through a restart, and its leader is champion"
    with scenarios {
  play(() => {
    game = trio()
    (id, ann) = (game.id, game.host())
    game.play_seasons([scores_4_7_5])
    expect ann.send(Server.matches.latest(id)) is none
    game.play_match(3, [scores_5_0_4])
    fix_rain(scores_4_7_5.rain)
    ann.send(Server.seasons.start(id, :slow))
    kill()
    scenarios.start([])
    expect scores(game).seasons == [2, 3] and totals(game) == "Ann 5, Bo 0, Cy 4"

    game.finish(scores_4_7_5)
    expect scores(game).stage is :under_way and champions(game).is_empty()
    game.play_seasons([scores_0_4_4])
    expect totals(game) == "Ann 9, Bo 11, Cy 13" and champions(game) == ["Cy"]
    expect almanac_points(game) == [13, 18, 18]

    ann.send(Server.seasons.start(id, :easy))
    expect ann.send(Server.matches.latest(id)) is none
  })
}

test "whoever leaves a match keeps their total, carries on from it, and can still win"
    with scenarios {
  play(() => {
    var game = trio()
    game.play_match(3, [scores_5_0_4])
    game.leave("Bo")
    game.join("Dee")
    game.play_seasons([scores_4_7_5])
    game.remove("Cy")
    game.join("Bo")
    game.play_seasons([scores_0_4_4])

    expect totals(game) == "Ann 9, Bo 4, Cy 11, Dee 9" and champions(game) == ["Cy"]
    expect scores(game).contenders[1].points == [some(0), none, some(4)]
    expect game.person("Cy").send(Server.matches.latest(game.id)) fails e and e.kind is :not_found
  })
}

test "a match in which every house floods ends with no champion" with scenarios {
  play(() => {
    game = trio()
    game.play_match(3, [scores_0_0_0, scores_0_0_0, scores_0_0_0])
    expect scores(game).stage is :ended and champions(game).is_empty()
    game.start_match(7)
    expect (scores(game).number, scores(game).length) == (2, 7) and scores(game).seasons == [4]
  })
}

test "only the host starts a match, of 3, 5 or 7, with company, and one at a time" with scenarios {
  play(() => {
    game = trio()
    (id, ann, bo) = (game.id, game.host(), game.person("Bo"))
    starting = Server.matches.start(id, 3, :easy)
    expect bo.send(starting) fails e and e.message == "Only the village's host can do that."
    for length in [-3, 0, 1, 4, 9] {
      reply = ann.post(
        "/_calls/matches/start",
        `{"id": "` + id + "\", \"length\": {length}, " + `"pace": "easy"}`,
      )
      expect reply.contains("A match is 3, 5 or 7 seasons.")
    }

    expect ann.send(Server.seasons.latest(id)) is none
    expect ann.send(Server.matches.start(settled(ann, []), 3, :easy)) fails e
      and e.message == "A season needs at least two neighbors."

    game.play_match(5, [scores_5_0_4])
    expect ann.send(starting) fails e and e.message == "A match is already under way."
    expect scores(game).length == 5 and game.board().number == 1
  })
}

test "a season that began outside a match ends outside it, and the next match starts from 0"
    with scenarios {
  play(() => {
    game = trio()
    (id, ann) = (game.id, game.host())
    game.play_seasons([scores_5_0_4, scores_4_7_5])
    fix_rain(scores_0_4_4.rain)
    ann.send(Server.seasons.start(id, :easy))
    expect ann.send(Server.matches.start(id, 3, :easy)) fails e
      and e.message == "A season has already begun."
    game.finish(scores_0_4_4)
    expect ann.send(Server.matches.latest(id)) is none

    ann.send(Server.matches.start(id, 3, :easy))
    expect scores(game).seasons == [4] and totals(game) == "Ann 0, Bo 0, Cy 0"
  })
}

test "a computer counts like a person, and the clock can finish a match" with scenarios {
  play(() => {
    game = gathered(["Ann", "Heron"])
    var herons = 0
    for season in 1..=3 {
      fix_rain([1, 1])
      if season == 1 { game.start_match(3, pace: :brisk) } else { game.start(pace: :brisk) }
      wait(3m)
      herons += game.board().plots[1].rooms
    }

    expect totals(game) == "Ann 3, Heron {herons}" and champions(game) == ["Heron"]
  })
}

test "of a season and two matches that are started at once, just one begins" with scenarios {
  play(() => {
    game = trio()
    (id, ann) = (game.id, game.host())
    (single, short, long) = simulate(
      only: [],
      () => tasks.all(
        () => ann.post_call(Server.seasons.start(id, :easy)),
        () => ann.post_call(Server.matches.start(id, 3, :easy)),
        () => ann.post_call(Server.matches.start(id, 7, :easy)),
      ),
    )

    expect [single, short, long].count(reply => reply.status() == 200) == 1
    length = ann.send(Server.matches.latest(id))?.length
    expect game.board().number == 1
    expect (length == 3) == (short.status() == 200) and (length == 7) == (long.status() == 200)
  })
}

// ## Ties

fn opener(game: Game) -> Text {
  seen = game.board()
  seen.plots[seen.turn?.seat else panic("a season is running")].name
}

test "a tie holds up every other season, and the winner of its play-off is champion"
    with scenarios {
  play(() => {
    game = tied()
    (id, ann, bo) = (game.id, game.host(), game.person("Bo"))
    expect totals(game) == "Ann 13, Bo 13, Cy 12" and champions(game).is_empty()
    expect ann.send(Server.seasons.start(id, :easy)) fails e
      and e.message == "The match is tied. Share it or start a play-off first."
    expect ann.send(Server.matches.start(id, 3, :easy)) fails e
      and e.message == "A match is already under way."
    expect bo.send(Server.matches.start_play_off(id, 3, :easy)) fails e and e.kind is :forbidden
    expect bo.send(Server.matches.share(id, 3)) fails e and e.kind is :forbidden

    fix_rain(scores_4_5.rain)
    ann.send(Server.matches.start_play_off(id, 3, :easy))
    expect game.board().plots.map(plot => plot.name) == ["Ann", "Bo"] and opener(game) == "Ann"
    expect game.board_of("Cy").my_rainfall is none and scores(game).stage is :playing_off
    expect ann.send(Server.matches.share(id, each(3, 4))) fails e and e.kind is :invalid

    game.finish(scores_4_5)
    expect game.board().plots.map(plot => plot.stilts) == [10, 8]
    expect champions(game) == ["Bo"] and totals(game) == "Ann 13, Bo 13, Cy 12"
    expect almanac_points(game) == [17, 18, 12]

    ann.send(Server.seasons.start(id, :easy))
    expect game.board().plots.size == 3 and opener(game) == "Bo"
  })
}

test "if every house floods in the play-off, its players share the match" with scenarios {
  play(() => {
    (game, deluge) = (tied(), Deal { ..scores_4_5, rain: [6, 6] })
    (id, ann) = (game.id, game.host())
    fix_rain(deluge.rain)
    ann.send(Server.matches.start_play_off(id, 3, :easy))
    game.finish(deluge)
    expect champions(game) == ["Ann", "Bo"]
    expect ann.send(Server.matches.start_play_off(id, 4, :easy)) fails e
      and e.message == "There's no tie to settle."
  })
}

test "a play-off needs every leader, but the match can still be shared" with scenarios {
  play(() => {
    game = tied()
    (id, ann, bo) = (game.id, game.host(), game.person("Bo"))
    playing_off = Server.matches.start_play_off(id, 3, :easy)
    bo.send(Server.villages.set_sitting_out(id, true))
    expect ann.send(playing_off) fails e
      and e.message == "A play-off needs every leader, and Bo is sitting out."
    bo.send(Server.villages.leave(id))
    expect ann.send(playing_off) fails e
      and e.message == "A play-off needs every leader, and Bo no longer lives here."

    ann.send(Server.matches.share(id, 3))
    expect champions(game) == ["Ann", "Bo"] and not scores(game).is_ended_early
    move_in(bo, id, ann)
    expect ann.send(playing_off) fails e and e.message == "There's no tie to settle."
  })
}

test "a new host settles the tie, and a leader who came back has their new seat" with scenarios {
  play(() => {
    game = tied()
    (id, ann, bo, cy) = (game.id, game.host(), game.person("Bo"), game.person("Cy"))
    ann.send(Server.villages.leave(id))
    expect ann.send(Server.matches.share(id, 3)) fails e and e.kind is :not_found
    expect ann.send(Server.matches.start_play_off(id, 3, :easy)) fails e and e.kind is :not_found
    expect ann.send(Server.matches.end_early(id, 3)) fails e and e.kind is :not_found

    move_in(ann, id, bo)
    cy.send(Server.villages.set_sitting_out(id, true))
    expect ann.send(Server.matches.share(id, 3)) fails e and e.kind is :forbidden
    bo.send(Server.matches.start_play_off(id, 3, :slow))
    expect game.board().plots.map(plot => plot.name) == ["Bo", "Ann"]
  })
}

test "a screen that shows an earlier tie can't settle this one" with scenarios {
  play(() => {
    game = tied()
    (id, ann) = (game.id, game.host())
    ann.send(Server.matches.share(id, 3))
    game.play_match(3, [scores_5_0_4, scores_4_7_5, scores_4_6_3])
    expect ann.send(Server.matches.share(id, 3)) fails e and e.kind is :invalid
    expect ann.send(Server.matches.start_play_off(id, 3, :easy)) fails e and e.kind is :invalid
    expect scores(game).stage is :tied
  })
}

test "a tie that's shared and played off at once, as a leader sits out, is settled one way"
    with scenarios {
  set_time_limit(120s)
  play(() => {
    game = tied()
    (id, ann, bo) = (game.id, game.host(), game.person("Bo"))
    (sharing, playing_off, _) = simulate(
      only: [],
      () => tasks.all(
        () => ann.post_call(Server.matches.share(id, 3)),
        () => ann.post_call(Server.matches.start_play_off(id, 3, :easy)),
        () => bo.send(Server.villages.set_sitting_out(id, true)),
      ),
    )

    if sharing.status() == 200 {
      expect playing_off.status() != 200 and game.board().number == 3
      expect champions(game) == ["Ann", "Bo"]
    } else {
      expect playing_off.status() == 200 and scores(game).stage is :playing_off
      expect game.board().plots.map(plot => plot.name) == ["Ann", "Bo"]
    }
  })
}

// ## Ending early

test "only the host ends a match early, between seasons, and can't win that way" with scenarios {
  play(() => {
    game = trio()
    (id, ann, bo) = (game.id, game.host(), game.person("Bo"))
    fix_rain(scores_5_0_4.rain)
    ann.send(Server.matches.start(id, 5, :easy))
    expect ann.send(Server.matches.end_early(id, 1)) fails e
      and e.message == "A season has already begun."
    game.finish(scores_5_0_4)
    expect bo.send(Server.matches.end_early(id, 1)) fails e and e.kind is :forbidden

    (count, standing, winners) = each((1, "Ann 5, Bo 0, Cy 4", ""), (2, "Ann 9, Bo 7, Cy 9", "Cy"))
    if count == 2 { game.play_seasons([scores_4_7_5]) }
    expect ann.send(Server.matches.end_early(id, count - 1)) fails e and e.kind is :invalid
    ann.send(Server.matches.end_early(id, count))
    ended = scores(game)
    expect ended.stage is :ended and ended.is_ended_early
    expect totals(game) == standing and champions(game).join(" ") == winners
    expect ann.send(Server.almanac.show(id)).seasons.size == count

    // She doesn't become a champion by ceasing to be the host.
    ann.send(Server.villages.leave(id))
    move_in(ann, id, bo)
    expect bo.send(Server.matches.end_early(id, count)) fails e and e.kind is :invalid
    expect scores(game) == ended

    bo.send(Server.matches.start(id, 3, :easy))
    expect scores(game).seasons == [count + 1] and totals(game) == "Bo 0, Cy 0, Ann 0"
  })
}

test "there's nothing to end early outside a match, or once its seasons have been played"
    with scenarios {
  play(() => {
    game = trio()
    (id, ann, refusal) = (game.id, game.host(), "No match has seasons still to play.")
    expect ann.send(Server.matches.end_early(id, 0)) fails e and e.message == refusal
    game.play_match(3, [scores_5_0_4, scores_4_7_5, each(scores_0_4_4, scores_4_6_3)])
    expect ann.send(Server.matches.end_early(id, 3)) fails e and e.message == refusal
  })
}

test "a season that starts as the match is ended early is either in it or after it" with scenarios {
  play(() => {
    game = trio()
    (id, ann) = (game.id, game.host())
    game.play_match(3, [scores_5_0_4])
    (ending, _) = simulate(
      only: [],
      () => tasks.all(
        () => ann.post_call(Server.matches.end_early(id, 1)),
        () => ann.send(Server.seasons.start(id, :easy)),
      ),
    )

    if ending.status() == 200 {
      expect ann.send(Server.matches.latest(id)) is none
    } else {
      expect scores(game).seasons == [1, 2] and scores(game).stage is :under_way
    }
  })
}
