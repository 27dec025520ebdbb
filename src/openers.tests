// Who opens a season, even once neighbors have come and gone since the last.
import server/scenarios { TestClient, wait }
import ./main { play }
import ./scenes { Game, begun, gathered }
import ./seasons

// The clock plays a whole season. Returns its players by seat, and who started each round.
fn play_season(game: Game) -> (List<Text>, List<Text>) {
  game.start(pace: :brisk)
  wait(15m)
  board = game.board()
  seats = board.plots.map(plot => plot.name)
  (seats, List.filled_by(4, round => seats[board.moves[round * seats.size].seat]))
}

// Plays this many seasons, and returns who opened each.
fn openers(game: Game, count: Int) -> List<Text> {
  List.filled_by(count, _ => play_season(game).1[0])
}

test "the next player opens after someone in an earlier seat has left" with scenarios {
  play(() => {
    var game = gathered(["Ann", "Bo", "Cy"])
    expect openers(game, 2) == ["Ann", "Bo"]
    game.leave("Ann")
    (seats, round_starters) = play_season(game)
    expect seats == ["Bo", "Cy"] and round_starters == ["Cy", "Bo", "Cy", "Bo"]
  })
}

test "the next player opens after a computer has been removed" with scenarios {
  play(() => {
    var game = gathered(["Ann", "Otter", "Bo"])
    expect openers(game, 3) == ["Ann", "Otter", "Bo"]
    game.remove("Otter")
    expect openers(game, 1) == ["Ann"]
  })
}

test "nobody is skipped when the last opener leaves or is removed" with scenarios {
  play(() => {
    var game = gathered(["Ann", "Bo", "Cy", "Dee"])
    expect openers(game, 2) == ["Ann", "Bo"]
    if each(true, false) { game.leave("Bo") } else { game.remove("Bo") }
    expect openers(game, 1) == ["Cy"]
  })
}

test "if the next to open has left, the player after them does" with scenarios {
  play(() => {
    var game = gathered(["Ann", "Bo", "Cy", "Dee"])
    expect openers(game, 2) == ["Ann", "Bo"]
    game.leave("Cy")
    expect openers(game, 1) == ["Dee"]
  })
}

test "a newcomer opens before the turn goes back to the first seat" with scenarios {
  play(() => {
    var game = gathered(["Ann", "Bo", "Cy"])
    expect openers(game, 3) == ["Ann", "Bo", "Cy"]
    game.leave("Bo")
    game.join("Dee")
    expect openers(game, 1) == ["Dee"]
  })
}

test "an opener who leaves and comes back sits at the end, and doesn't open again" with scenarios {
  play(() => {
    var game = gathered(["Ann", "Bo", "Cy"])
    expect openers(game, 2) == ["Ann", "Bo"]
    game.leave("Bo")
    game.join("Bo")
    (seats, round_starters) = play_season(game)
    expect seats == ["Ann", "Cy", "Bo"] and round_starters == ["Cy", "Bo", "Ann", "Cy"]
  })
}

test "an opener in the last seat who leaves and comes back isn't a newcomer" with scenarios {
  play(() => {
    var game = gathered(["Ann", "Bo", "Cy"])
    expect openers(game, 3) == ["Ann", "Bo", "Cy"]
    game.leave("Cy")
    game.join("Cy")
    expect openers(game, 1) == ["Ann"]
  })
}

test "the next to open keeps their place if they leave and come back" with scenarios {
  play(() => {
    var game = gathered(["Ann", "Bo", "Cy", "Dee"])
    expect openers(game, 1) == ["Ann"]
    game.leave("Bo")
    game.join("Bo")

    // Bo then opens from the last seat, so the line after his season starts again with Ann.
    expect openers(game, 4) == ["Bo", "Ann", "Cy", "Dee"]
  })
}

test "someone who sat a season out comes back as a newcomer" with scenarios {
  play(() => {
    var game = gathered(["Ann", "Bo", "Cy"])
    expect openers(game, 2) == ["Ann", "Bo"]
    game.leave("Bo")
    expect openers(game, 1) == ["Cy"]
    game.join("Bo")
    expect openers(game, 2) == ["Bo", "Ann"]
  })
}

test "if all of last season's players have left, the first newcomer opens" with scenarios {
  play(() => {
    var game = gathered(["Ann", "Bo"])
    expect openers(game, 1) == ["Ann"]
    for name in ["Cy", "Dee"] { game.join(name) }
    for name in ["Ann", "Bo"] { game.leave(name) }
    expect openers(game, 1) == ["Cy"]
  })
}

test "the next player opens the next season, which an old screen can't build in" with scenarios {
  play(() => {
    game = begun(["Ann", "Bo"])
    game.take_turns([0; 8])
    game.start()
    expect game.board().number == 2 and game.board().turn?.seat == 1
    expect game.person("Bo").send(Server.seasons.build(game.id, 1, 0, 0)) fails e
      and e.message == "That turn is over, so nothing was built."
  })
}

test "the opener moves one seat along when the last seat is filled or emptied" with scenarios {
  play(() => {
    var game = begun(["Ann", "Bo"])
    for _ in 0..2 {
      game.take_turns([0; 8])
      game.start()
    }

    expect game.board().turn?.seat == 0
    game.take_turns([0; 8])
    game.join("Cy")
    game.start()
    expect game.board().turn?.seat == 1

    game.take_turns([0; 12])
    game.leave("Cy")
    game.start()
    expect game.board().turn?.seat == 0
  })
}
