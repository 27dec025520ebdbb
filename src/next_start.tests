// What the host's page offers for the next start.
import test_tabs { BrowserTab }
import server/scenarios { becomes_true, kill, wait }
import ../share/game { Pace }
import ./main { play }
import ./scenes { Game, fix_rain, scores_4_6_3, scores_4_7_5, scores_5_0_4, trio }
import ./matches
import ./seasons
import ./villages

const time = "Time for each turn"
const length = "How long to play"

fn wait_for_water(tab: BrowserTab) {
  expect becomes_true(2s, () => tab.is_visible("The water is rising…"))
  expect becomes_true(8s, () => tab.is_visible("Watch again"))
}

fn time_left(game: Game) -> Duration {
  turn = game.board().turn else panic("a season is running")
  turn.deadline - game.host().send(Server.seasons.server_time())
}

test "each start of a match offers the last season's time, and a new village's 2 minutes"
    with scenarios, test_tabs {
  set_time_limit(180s)
  play(() => {
    game = trio()
    ann = game.tab_of("Ann")
    expect ann.value(time) == "easy"
    ann.type(length, "A match of 3 seasons")
    ann.type(time, "A day")
    fix_rain(scores_5_0_4.rain)
    ann.click("Start the monsoon")
    game.finish(scores_5_0_4)
    wait_for_water(ann)
    expect ann.value(time) == "slow"
    ann.reload()
    expect ann.value(time) == "slow"
    kill()
    scenarios.start([])
    ann.reload()
    expect ann.value(time) == "slow"

    fix_rain(scores_4_7_5.rain)
    ann.click("Start the monsoon")
    expect 24h - 5s < time_left(game) <= 24h
    game.finish(scores_4_7_5)
    wait_for_water(ann)

    ann.type(time, "30 seconds")
    fix_rain(scores_4_6_3.rain)
    ann.click("Start the monsoon")
    game.finish(scores_4_6_3)
    wait_for_water(ann)
    expect ann.is_visible("Start the play-off") and ann.value(time) == "brisk"

    mudlark = Game(game.people.map(name => game.person(name)), name: "Mudlark")
    ann.visit("/villages/{mudlark.id}")
    expect ann.value(time) == "easy"
  })
}

test "a new host is offered the last season's time, and a replay keeps what they picked"
    with scenarios, test_tabs {
  play(() => {
    var game = trio()
    game.start(pace: :slow)
    game.take_turns([0; 12])
    game.leave("Ann")
    bo = game.tab_of("Bo")
    expect (bo.value(length), bo.value(time)) == ("", "slow")

    bo.type(length, "A match of 5 seasons")
    bo.type(time, "30 seconds")
    bo.click("Watch again")
    wait_for_water(bo)
    expect (bo.value(length), bo.value(time)) == ("5", "brisk")
    bo.click("Start the monsoon")
    expect bo.is_visible("The match's first season of five")
    expect 25s < time_left(game) <= 30s
  })
}

type Start = fresh | in_match | play_off | after_match

fn pace_after(pace: Pace) -> Pace { Pace.all[(Int(pace) + 1) % Pace.all.size] }

// Plays up to that kind of start. Only the latest season is at `pace`, and each is a tie.
fn ready_for(start: Start, pace: Pace) -> Game {
  game = trio()
  (id, host) = (game.id, game.host())
  if start is :fresh {
    host.send(Server.seasons.start(id, pace_after(pace)))
  } else {
    host.send(Server.matches.start(id, if start is :in_match { 5 } else { 3 }, pace_after(pace)))
  }

  for next in [pace_after(pace), pace] {
    game.take_turns([0; 12])
    host.send(Server.seasons.start(id, next))
  }

  game.take_turns([0; 12])
  if start is :after_match { host.send(Server.matches.share(id, 3)) }
  game
}

test "every kind of start has the latest season's time, unless the host has picked another"
    with scenarios, test_tabs {
  set_time_limit(180s)
  play(() => {
    (start, latest, picks) = (each(Start.all), each(Pace.all), each(false, true))
    game = ready_for(start, latest)
    host = game.tab_of("Ann")
    wanted = if picks { pace_after(latest) } else { latest }
    if picks { host.type(time, wanted.label) }

    // Each of these takes the form off the page for a while.
    host.click("Watch again")
    wait_for_water(host)
    for is_out in [true, false] {
      for name in ["Bo", "Cy"] {
        game.person(name).send(Server.villages.set_sitting_out(game.id, is_out))
      }

      expect becomes_true(2s, () => host.is_visible(time) != is_out)
    }

    wait(1s)
    expect host.value(time) == wanted.name
    host.click(if start is :play_off { "Start the play-off" } else { "Start the monsoon" })
    expect wanted.turn - 5s < time_left(game) <= wanted.turn
  })
}

test "what the host picked doesn't outlast a season, even one that their page missed"
    with scenarios, test_tabs {
  play(() => {
    game = trio()
    host = game.tab_of("Ann")
    host.type(length, "A match of 7 seasons")
    host.type(time, "30 seconds")
    host.hide()
    game.start(pace: :slow)
    game.take_turns([0; 12])
    host.show()
    expect becomes_true(8s, () => host.is_visible("Watch again"))
    expect (host.value(length), host.value(time)) == ("", "slow")
  })
}

test "a host who picked a match can go back to one season" with scenarios, test_tabs {
  play(() => {
    game = trio()
    host = game.tab_of("Ann")
    host.type(length, "A match of 3 seasons")
    host.type(length, "One season")
    host.click("Start the monsoon")
    expect game.board().pace is :easy and game.host().send(Server.matches.latest(game.id)) is none
  })
}
