// Opening the game just as the village changes, on a slow connection.
import test_tabs { BrowserTab, css }
import server/scenarios { becomes_true, wait }
import ./main { play }
import ./scenes { Game, scores_4_6_3, scores_4_7_5, scores_5_0_4, trio }
import ./matches
import ./seasons

// Bo presses Play on the almanac. `change` is made while `request` is on its way to the server, and
// his news of it comes later still.
fn opened_during(game: Game, request: Str, change: fn()) -> BrowserTab {
  bo = game.tab_of("Bo", screen: "/almanac")
  bo.set_network(:late_request(1s), only: "/_calls/{request}")
  bo.click("Play")
  bo.set_network(:late_request(1.5s), only: "/_calls/live")
  change()
  bo
}

fn expect_no_false_alarm(tab: BrowserTab) {
  for _ in 0..30 {
    wait(0.1s)
    expect not tab.screen().contains("Something went wrong")
      and not tab.screen().contains("4th season")
  }
}

test "the game opens with no error just as a match's last season starts" with scenarios, test_tabs {
  set_time_limit(120s)
  play(() => {
    (length, word) = each((3, "three"), (7, "seven"))
    game = trio()
    game.play_match(length, List.filled(length - 1, scores_5_0_4))
    bo = opened_during(game, "overview/show", () => game.start())
    expect_no_false_alarm(bo)
    expect bo.is_visible("The match's last season of {word}")
  })
}

test "the game opens with no error just as a match's last season floods" with scenarios, test_tabs {
  set_time_limit(120s)
  play(() => {
    (length, game) = (each(3, 7), trio())
    game.play_match(length, List.filled(length - 1, scores_5_0_4))
    game.start()
    game.take_turns([0; 11])
    bo = opened_during(game, "overview/show", () => game.take_turns([0]))
    expect_no_false_alarm(bo)
    expect becomes_true(6s, () => bo.is_visible("Ann is the champion!"))
  })
}

type Change =
  | season_starts
  | season_floods
  | tie_is_shared
  | play_off_starts
  | play_off_floods
  | match_is_left_behind

// Plays up to just before that change.
fn ready_for(change: Change) -> Game {
  game = trio()
  (id, ann) = (game.id, game.host())
  game.play_match(
    3,
    if change is :season_starts | :season_floods {
      [scores_5_0_4, scores_4_7_5][..]
    } else {
      [scores_5_0_4, scores_4_7_5, scores_4_6_3][..]
    },
  )
  match change {
    :season_floods => {
      ann.send(Server.seasons.start(id, :easy))
      game.take_turns([0; 11])
    }
    :play_off_floods => {
      ann.send(Server.matches.start_play_off(id, 3, :easy))
      game.take_turns([0; 7])
    }
    :match_is_left_behind => ann.send(Server.matches.share(id, 3))
    else => {}
  }

  game
}

fn make(game: Game, change: Change) {
  (id, ann) = (game.id, game.host())
  match change {
    :season_starts | :match_is_left_behind => ann.send(Server.seasons.start(id, :easy))
    :season_floods | :play_off_floods => game.take_turns([0])
    :tie_is_shared => ann.send(Server.matches.share(id, 3))
    :play_off_starts => ann.send(Server.matches.start_play_off(id, 3, :easy))
  }
}

// All that the page says of the season, the match and the neighbors, with no clock or rising water.
fn gist(tab: BrowserTab) -> List<Text> {
  parts = "main > header, .match-banner, .plates, main h2, aside > :not(.talk)"
  tab.texts(css(parts)) + [tab.title()]
}

test "whichever request is late, the game shows the village as it was just before or just after"
    with scenarios, test_tabs {
  set_time_limit(180s)
  play(() => {
    (change, request) = (each(Change.all), each("overview/show", "talk/recent"))
    game = ready_for(change)

    // This is what Bo would have seen on a good connection, with the game open all along.
    steady = game.person("Bo").open_tab("/villages/{game.id}", browser: "steady")
    var true_pages: List<List<Text>> = [gist(steady)]
    bo = opened_during(game, request, () => make(game, change))
    var shown = List<List<Text>>()
    for pause in List.filled(20, 0.1s) + List.filled(6, 1s) {
      wait(pause)
      true_pages.push(gist(steady))
      if bo.count(css(".riverside")) > 0 { shown.push(gist(bo)) }
    }

    expect shown.filter(page => not true_pages.has(page)) == []
    expect shown.last() == true_pages.last() and true_pages.last() != true_pages.first()
  })
}
