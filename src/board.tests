// These scenes read a season back from the page.
import test_tabs { BrowserTab, css }
import server/scenarios { becomes_true }
import ./account { joined }
import ./main { play }
import ./seasons { Game, begun }
import ./villages { settled }

pub fn tab_of(game: Game, seat: Int) -> BrowserTab {
  game.players[seat].open_tab("/villages/{game.id}")
}

test "the host starts a season, and each player sees just their own cloud"
    with scenarios, test_tabs {
  play(() => {
    (ann, bo) = (joined("Ann"), joined("Bo"))
    game = Game { id: settled(ann, [copy bo]), players: [ann, bo] }
    (host, guest) = (tab_of(game, 0), tab_of(game, 1))
    expect guest.is_visible("Waiting for Ann to start a season.")
      and not guest.is_visible("Start the monsoon")
    host.click("Start the monsoon")
    expect becomes_true(2s, () => guest.is_visible("Season 1, round 1 of 4"))
    expect host.texts(css(".cloud.mine")) == ["{game.board(seat: 0).my_rainfall else 0} ft"]
    expect guest.texts(css(".cloud.mine")) == ["{game.board(seat: 1).my_rainfall else 0} ft"]
    expect guest.count(css(".cloud"), showing: "ft") == 1
  })
}

test "the figures and the drawing show what each player has built" with scenarios, test_tabs {
  play(() => {
    // Each gets 5 timber a round. The order is Ann, Bo, Cy, and then Bo, Cy.
    game = begun(["Ann", "Bo", "Cy"])
    game.take_turns([0, 1, 2, 0, 2])
    tab = tab_of(game, 1)
    expect tab.texts(css(".plates > li"))
      == ["Ann 5 ft 1 room +5", "You 8 ft 2 rooms +3 +5", "Cy 2 ft 5 rooms +1 +1"]
    expect tab.texts(css(".plates .next strong")) == ["Ann"]
      and tab.is_visible("Season 1, round 2 of 4")
    expect List.filled_by(3, seat => tab.count(css(".house.seat-{seat} .room"))) == [1, 2, 5]

    // The gauge is 20 feet tall.
    for seat, height in ["25", "40", "10"] {
      expect tab.attribute(css(".seat-{seat} .stilts"), "style") is some(style)
        and style.contains("height: {height}")
    }
  })
}
