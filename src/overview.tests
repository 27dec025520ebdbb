// Opening the game just as the village changes, on a slow connection.
import test_tabs { BrowserTab, css }
import server/scenarios { becomes_true, wait }
import ./board { tab_of }
import ./main { play }
import ./matches { p, play_match, trio }
import ./seasons { Game }

// Bo presses Play on the almanac. `change` is made while `request` is on its way to the server, and
// his news of it comes later still.
fn opened_during(game: Game, request: Str, change: fn()) -> BrowserTab {
  bo = game.players[1].open_tab("/villages/{game.id}/almanac")
  bo.set_network(:late_request(1s), only: "/_calls/{request}")
  bo.click("Play")
  bo.set_network(:late_request(1.5s), only: "/_calls/live")
  change()
  bo
}

fn expect_no_false_alarm(tab: BrowserTab) {
  for _ in 0..12 {
    wait(0.25s)
    expect not tab.screen().contains("Something went wrong")
      and not tab.screen().contains("4th season")
  }
}

test "the game opens with no error just as a match's last season starts" with scenarios, test_tabs {
  set_time_limit(120s)
  play(() => {
    (length, word) = each((3, "three"), (7, "seven"))
    game = trio()
    play_match(game, length, List.filled(length - 1, p))
    bo = opened_during(
      game,
      "matches/latest",
      () => game.players[0].send(Server.seasons.start(game.id, :easy)),
    )
    expect_no_false_alarm(bo)
    expect bo.is_visible("The match's last season of {word}")
  })
}

test "the game opens with no error just as a match's last season floods" with scenarios, test_tabs {
  set_time_limit(120s)
  play(() => {
    (length, game) = (each(3, 7), trio())
    play_match(game, length, List.filled(length - 1, p))
    game.players[0].send(Server.seasons.start(game.id, :easy))
    game.take_turns([0; 11])
    bo = opened_during(game, "seasons/latest", () => game.take_turns([0]))
    expect_no_false_alarm(bo)
    expect becomes_true(6s, () => bo.is_visible("Ann is the champion!"))
  })
}
