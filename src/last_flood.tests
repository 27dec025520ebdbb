// What the page does so that nobody misses a flood.
import test_tabs { BrowserTab, css }
import server/scenarios { becomes_true, wait }
import ./account { joined }
import ./board { tab_of }
import ./main { play }
import ./seasons { Game }
import ./villages { settled }

// Ann gets 3 feet of rain in the first season, and Bo 4.
fn seven_feet_coming() -> Game {
  (ann, bo) = (joined("Ann"), joined("Bo"))
  game = Game { id: settled(ann, [copy bo]), players: [copy ann, bo] }
  for feet in [3, 4] { Random.below.answer_next(feet - 1) }
  ann.send(Server.seasons.start(game.id, :easy))
  game
}

// Ann ends with 8 feet and 5 rooms, and Bo with 6 feet and 6 rooms.
const ann_stays_dry: [Int] = [1, 2, 1, 1, 1, 1, 1, 1]

fn expect_start_only_after_flood(host: BrowserTab) {
  expect becomes_true(2s, () => host.is_visible("The water is rising…"))
  while host.is_visible("The water is rising…") {
    expect not host.is_visible("Start the monsoon")
    expect host.is_visible("You can start it once the water has finished rising.")
    wait(0.3s)
  }

  expect host.count(css(".results")) == 1 and host.is_visible("Start the monsoon")
}

test "the host's page offers no start while the water rises, in any season or a replay"
    with scenarios, test_tabs {
  set_time_limit(120s)
  play(() => {
    game = seven_feet_coming()
    host = tab_of(game, 0)
    game.take_turns(ann_stays_dry)
    expect_start_only_after_flood(host)
    host.click("Watch again")
    expect_start_only_after_flood(host)

    host.click("Start the monsoon")
    game.take_turns([0; 8])
    expect_start_only_after_flood(host)
  })
}

test "a host who comes after the flood can start at once" with scenarios, test_tabs {
  play(() => {
    game = seven_feet_coming()
    game.take_turns(ann_stays_dry)
    expect tab_of(game, 0).is_visible("Start the monsoon")
  })
}

test "a host whose page missed a whole season can start the next" with scenarios, test_tabs {
  play(() => {
    game = seven_feet_coming()
    host = tab_of(game, 0)
    host.set_network(:offline)
    game.take_turns(ann_stays_dry)
    game.players[0].send(Server.seasons.start(game.id, :easy))
    game.take_turns([0; 8])
    host.set_network(:ok)
    expect becomes_true(40s, () => host.is_visible("Season 2, the flood"))
    expect becomes_true(5s, () => host.is_visible("Start the monsoon"))
  })
}
