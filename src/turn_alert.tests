// How each of a village's screens calls a player to their turn.
import test_tabs { BrowserTab, css, role }
import server/scenarios { becomes_true, wait }
import ./main { play }
import ./scenes { Game, begun, gathered }

// Whether the title says that it's the viewer's turn, and whether the screen does.
fn says_my_turn(tab: BrowserTab) -> (Bool, Bool) {
  (tab.title() == "Your turn!", tab.is_visible("Your turn"))
}

// Ann, Bo and Cy have begun their second season, which Bo opens. Dee has joined since.
fn second_season() -> Game {
  var game = begun(["Ann", "Bo", "Cy"])
  game.take_turns([0; 12])
  game.start(pace: :slow)
  game.join("Dee")
  game
}

test "the almanac and a past season's page call a player to their turn, and link to the game"
    with scenarios, test_tabs {
  set_time_limit(120s)
  play(() => {
    game = second_season()
    ann = game.tab_of("Ann", screen: "/seasons/1")
    cy = game.tab_of("Cy", screen: "/almanac")
    dee = game.tab_of("Dee", screen: "/almanac")
    game.take_turns([0])
    wait(2s)
    expect [ann, cy, dee].map(says_my_turn) == [(false, false), (true, true), (false, false)]

    cy.click(role(:link, "Your turn"))
    expect cy.address() == "/villages/{game.id}"
    cy.click("5 ft of stilts")
    cy.click("Build")
    wait(2s)
    expect [ann, cy, dee].map(says_my_turn) == [(true, true), (false, false), (false, false)]
    expect ann.attribute(role(:link, "Your turn"), "href") == "/villages/{game.id}"
  })
}

test "the running season's own page has no link to the game, since a player can build there"
    with scenarios, test_tabs {
  play(() => {
    ann = begun(["Ann", "Bo"]).tab_of("Ann", screen: "/seasons/1")
    expect ann.title() == "Your turn!" and ann.texts(css(".turn h2")) == ["Your turn"]
    expect ann.count(role(:link, "Your turn")) == 0

    ann.click("2 ft of stilts and 1 room")
    ann.click("Build")
    expect ann.texts(css(".seat-0 .size span")) == ["2 ft", "2 rooms"]
    expect ann.is_visible("Bo is building…") and ann.title() == "Season 1 in Reed Bend"
  })
}

test "on each of a village's screens, shown or hidden, just the player whose turn it is is told"
    with scenarios, test_tabs {
  set_time_limit(180s)
  play(() => {
    (screen, is_hidden) = (each("", "/almanac", "/seasons/1", "/seasons/2"), each(false, true))
    game = second_season()
    tabs = game.people.map(name => game.tab_of(name, screen: screen))
    if is_hidden {
      for tab in tabs { tab.hide() }
    }

    // Dee's turn in another village is nothing to do with this one.
    Game([game.person("Dee"), game.person("Ann")], name: "Mudlark").start(pace: :slow)

    // Nobody has a turn once the last is taken.
    for (count, builder) in [(0, 1), (1, 2), (1, 0), (10, -1)] {
      game.take_turns(List.filled(count, 0))
      wanted = List.filled_by(4, seat => (seat == builder, seat == builder))
      expect becomes_true(10s, () => tabs.map(says_my_turn) == wanted)
    }
  })
}

test "a hidden tab's title calls a player to their turn, even from the lobby"
    with scenarios, test_tabs {
  play(() => {
    game = gathered(["Ann", "Bo"])
    tab = game.tab_of("Bo")
    tab.hide()
    game.start()
    wait(7s)
    expect tab.title() == "Reed Bend"
    game.take_turns([0])
    expect becomes_true(7s, () => tab.title() == "Your turn!")
  })
}
