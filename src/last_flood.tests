// What the page does so that nobody misses a flood.
import test_tabs { BrowserTab, css }
import server/scenarios { becomes_true, wait }
import ./main { play }
import ./scenes { Game, fix_rain, gathered }

// Ann gets 3 feet of rain in the first season, and Bo 4.
fn seven_feet_coming() -> Game {
  game = gathered(["Ann", "Bo"])
  fix_rain([3, 4])
  game.start()
  game
}

// Ann ends with 8 feet and 5 rooms, and Bo with 6 feet and 6 rooms.
const ann_stays_dry: [Int] = [1, 2, 1, 1, 1, 1, 1, 1]

fn expect_start_only_after_flood(host: BrowserTab) {
  expect becomes_true(2s, () => host.is_visible("The water is rising…"))
  while host.is_visible("The water is rising…") {
    expect not host.is_visible("Start the monsoon")
    expect host.is_visible("You can start it once the water has finished rising.")
    wait(0.3s)
  }

  expect host.count(css(".results")) == 1 and host.is_visible("Start the monsoon")
}

test "the host's page offers no start while the water rises, in any season or a replay"
    with scenarios, test_tabs {
  set_time_limit(120s)
  play(() => {
    game = seven_feet_coming()
    host = game.tab_of("Ann")
    game.take_turns(ann_stays_dry)
    expect_start_only_after_flood(host)
    host.click("Watch again")
    expect_start_only_after_flood(host)

    host.click("Start the monsoon")
    game.take_turns([0; 8])
    expect_start_only_after_flood(host)
  })
}

test "a host who comes after the flood can start at once" with scenarios, test_tabs {
  play(() => {
    game = seven_feet_coming()
    game.take_turns(ann_stays_dry)
    expect game.tab_of("Ann").is_visible("Start the monsoon")
  })
}

test "a host whose page missed a whole season can start the next" with scenarios, test_tabs {
  play(() => {
    game = seven_feet_coming()
    host = game.tab_of("Ann")
    host.set_network(:offline)
    game.take_turns(ann_stays_dry)
    game.start()
    game.take_turns([0; 8])
    host.set_network(:ok)
    expect becomes_true(40s, () => host.is_visible("Season 2, the flood"))
    expect becomes_true(5s, () => host.is_visible("Start the monsoon"))
  })
}

fn last_flood_in(tab: BrowserTab) -> Text { tab.texts(css(".last-flood")).join(" ") }

test "while a season runs, each page says how the one before ended, and links to it"
    with scenarios, test_tabs {
  set_time_limit(120s)
  play(() => {
    var game = seven_feet_coming()
    (anns, bos) = (game.tab_of("Ann"), game.tab_of("Bo"))
    expect anns.count(css(".last-flood")) == 0
    game.take_turns(ann_stays_dry)
    expect_start_only_after_flood(anns)
    game.join("Cy")
    anns.click("Start the monsoon")
    cys = game.tab_of("Cy")
    wait(2s)

    ending = "Season 1's flood was 7 feet, and Ann won."
    expect last_flood_in(anns) == "{ending} You scored 5."
    expect last_flood_in(bos) == "{ending} Your house flooded."
    expect last_flood_in(cys) == ending
    for tab in [anns, bos, cys] {
      tab.click("Season 1's flood")
      expect tab.address() == "/villages/{game.id}/seasons/1"
      expect tab.texts(css(".size")) == ["8 ft 5 rooms", "6 ft 6 rooms"]
    }
  })
}

test "the line follows the seasons, even if a start cuts off the flood" with scenarios, test_tabs {
  play(() => {
    game = seven_feet_coming()
    tab = game.tab_of("Bo")
    game.take_turns(ann_stays_dry)
    fix_rain([6, 5])
    game.start()
    expect becomes_true(3s, () => last_flood_in(tab).starts_with("Season 1's flood was 7 feet"))

    game.take_turns([2; 8])
    expect becomes_true(2s, () => tab.count(css(".last-flood")) == 0)
    game.start()
    wait(2s)
    expect last_flood_in(tab) == "Season 2's flood was 11 feet, and nobody won. Your house flooded."
  })
}
