import server/scenarios { kill, move_clock, start, wait }
import ../share/game { Pace }
import ./board { Move }
import ./main { play }
import ./scenes { begun, gathered }
import ./seasons

test "when a player's time runs out, their timber goes into stilts" with scenarios {
  play(() => {
    (pace, limit) = each((Pace.brisk, 30s), (Pace.easy, 2m), (Pace.slow, 24h))
    game = begun(["Ann", "Bo"], pace: pace)
    wait(limit - 5s)
    expect game.board().moves.is_empty()
    wait(10s)
    expect game.board().moves == [Move { seat: 0, round: 1, rooms: 0, stilts: 4, is_late: true }]
    expect game.host().send(Server.seasons.build(game.id, 1, 0, 2)) fails e
      and e.message == "That turn is over, so nothing was built."
    game.take_turns([2])
  })
}

test "a build after the deadline is refused, even before the clock has acted" with scenarios {
  play(() => {
    game = begun(["Ann", "Bo"])
    move_clock(3m)
    expect game.host().send(Server.seasons.build(game.id, 1, 0, 2)) fails e
      and e.message == "Your time ran out, so this timber goes into stilts."
  })
}

test "a long outage costs only the turn that it interrupts" with scenarios {
  play(() => {
    game = begun(["Ann", "Bo"])
    kill()
    wait(3h)
    start([])
    wait(10s)
    expect game.board().moves.size == 1
  })
}

test "a season that everyone abandons still ends" with scenarios {
  play(() => {
    game = begun(["Ann", "Bo"], pace: :brisk)
    wait(5m)
    expect game.board().aftermath is some(ended) and ended.fates.all(fate => fate.points == 1)
  })
}

test "computers take their own turns within seconds, even when they open a season" with scenarios {
  play(() => {
    game = gathered(["Ann", "Heron", "Otter"])
    for _ in 0..2 {
      game.start(pace: :slow)
      for _ in 0..4 {
        wait(12s)
        game.take_turns([1])
      }

      wait(12s)
      expect game.board().aftermath is not none and game.board().moves.all(move => not move.is_late)
    }
  })
}
