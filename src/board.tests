// These scenes read a season back from the page.
import test_tabs { BrowserTab, css, role }
import server/scenarios { becomes_true, wait }
import ./account { joined }
import ./main { play }
import ./scenes { Game, begun, fix_rain, gathered, invitation_to, move_in }
import ./seasons

test "the host starts a season, and each player sees just their own cloud"
    with scenarios, test_tabs {
  play(() => {
    game = gathered(["Ann", "Bo"])
    (host, guest) = (game.tab_of("Ann"), game.tab_of("Bo"))
    expect guest.is_visible("Waiting for Ann to start a season.")
      and not guest.is_visible("Start the monsoon")
    host.click("Start the monsoon")
    expect becomes_true(2s, () => guest.is_visible("Season 1, round 1 of 4"))
    expect host.texts(css(".cloud.mine")) == ["{game.board_of("Ann").my_rainfall else 0} ft"]
    expect guest.texts(css(".cloud.mine")) == ["{game.board_of("Bo").my_rainfall else 0} ft"]
    expect guest.count(css(".cloud"), showing: "ft") == 1
  })
}

test "the figures and the drawing show what each player has built" with scenarios, test_tabs {
  play(() => {
    // Each gets 5 timber a round. The order is Ann, Bo, Cy, and then Bo, Cy.
    game = begun(["Ann", "Bo", "Cy"])
    game.take_turns([0, 1, 2, 0, 2])
    tab = game.tab_of("Bo")
    expect tab.texts(css(".plates > li"))
      == ["Ann 5 ft 1 room +5", "You 8 ft 2 rooms +3 +5", "Cy 2 ft 5 rooms +1 +1"]
    expect tab.texts(css(".plates .next strong")) == ["Ann"]
      and tab.is_visible("Season 1, round 2 of 4")
    expect List.filled_by(3, seat => tab.count(css(".house.seat-{seat} .room"))) == [1, 2, 5]

    // The gauge is 20 feet tall.
    for seat, height in ["25", "40", "10"] {
      expect tab.attribute(css(".seat-{seat} .stilts"), "style") is some(style)
        and style.contains("height: {height}")
    }

    // Ann's floor is level with the gauge's line for 5 feet.
    line = tab.bounding_boxes(css(".tick"))[1]
    expect tab.texts(css(".tick")) == ["0", "5", "10", "15", "20"]
    expect (line.y + line.height - tab.bounding_box(css(".seat-0 .stilts")).y).abs() < 1.0
  })
}

test "the page lists the round's coming turns, in order" with scenarios, test_tabs {
  play(() => {
    game = begun(["Ann", "Bo", "Cy"])
    tab = game.tab_of("Bo")
    for coming in [
      "Then You Cy",
      "Then Cy",
      "This is the round's last turn.",
      "Then Cy Ann",
      "Then Ann",
    ] {
      expect becomes_true(2s, () => tab.texts(css(".coming")) == [coming])
      game.take_turns([0])
    }
  })
}

test "a player chooses while they wait, and builds when their turn comes"
    with scenarios, test_tabs {
  play(() => {
    game = begun(["Ann", "Bo", "Cy"])
    (ann, bo) = (game.tab_of("Ann"), game.tab_of("Bo"))
    expect bo.texts(css(".gain")) == ["5 ft", "0 rooms", "3 ft", "1 room", "1 ft", "2 rooms"]
    bo.click("5 ft of stilts")
    expect bo.is_visible("Ann is building…") and bo.is_disabled("Build")
    expect ann.title() == "Your turn!" and ann.is_disabled("Build")

    ann.click("1 ft of stilts and 2 rooms")
    ann.click("Build")
    wait(2s)
    expect bo.is_visible("Ann built 1 ft of stilts and 2 rooms.") and bo.is_visible("Your turn")
    bo.click("Build")
    expect bo.texts(css(".size")) == ["1 ft 3 rooms", "5 ft 1 room", "0 ft 1 room"]
  })
}

test "one press builds once on a bad network, though the next turn is theirs too"
    with scenarios, test_tabs {
  play(() => {
    game = begun(["Ann", "Bo"])
    game.take_turns([0])
    tab = game.tab_of("Bo")
    tab.click("2 rooms")
    tab.set_network(each(:lost_request(1), :lost_reply(1), :repeat(5s)))
    tab.click("Build")
    wait(15s)
    expect tab.texts(css(".size")) == ["4 ft 1 room", "0 ft 3 rooms"]
    expect tab.is_visible("Your turn") and tab.is_disabled("Build")
  })
}

test "the countdown runs down, and a missed turn is explained" with scenarios, test_tabs {
  play(() => {
    tab = begun(["Ann", "Bo"], pace: :brisk).tab_of("Ann")
    expect becomes_true(12s, () => tab.texts(css("[role=timer]")) == ["0:20"])
    wait(17s)
    expect tab.is_visible("Your turn")
    wait(7s)
    expect tab.is_visible("You ran out of time, and got 4 ft of stilts.")
  })
}

test "the countdown warns of a turn's last seconds, and a computer's turn has none"
    with scenarios, test_tabs {
  play(() => {
    tab = begun(["Ann", "Otter"], pace: :brisk).tab_of("Ann")
    (timer, warning) = (css("[role=timer]"), css("[role=timer].danger"))
    for (left, warnings) in [("0:20", 0), ("0:10", 0), ("0:09", 1), ("0:02", 1)] {
      expect becomes_true(12s, () => tab.texts(timer) == [left])
      expect (left, tab.count(warning)) == (left, warnings)
    }

    expect becomes_true(5s, () => tab.is_visible("Otter is building…")) and tab.count(timer) == 0
    expect becomes_true(8s, () => tab.is_visible("Your turn") and tab.count(timer) == 1)
    expect tab.count(warning) == 0
  })
}

test "the keyboard can find out that an earlier turn was missed" with scenarios, test_tabs {
  play(() => {
    game = begun(["Ann", "Bo"], pace: :brisk)
    wait(31s)
    game.take_turns([1])
    tips = tips_by_keyboard(game.tab_of("Bo"))
    expect tips.has("Ann's house. Round 1: ran out of time, and got 4 ft of stilts.")
    expect tips.has("Bo's house. Round 1: built 2 ft of stilts and 1 room.")
  })
}

test "the keyboard can open every tooltip on a village's screens" with scenarios, test_tabs {
  set_time_limit(120s)
  play(() => {
    game = begun(["Ann", "Bo", "Cy"])
    game.take_turns(List.filled(each(0, 5, 12), 1))
    tab = game.tab_of("Ann")
    for screen in ["Play", "Almanac"] {
      tab.click(screen)
      expect tips_by_keyboard(tab).size == tab.count(css("[data-tip], [title]"))
    }
  })
}

// Presses Tab until it has been all round the page, and returns the tooltips that this shows.
fn tips_by_keyboard(tab: BrowserTab) -> Set<Text> {
  var tips = Set<Text>()
  for _ in 0..30 {
    tab.press("tab")
    wait(0.4s)
    for tip in tab.texts(role(:tooltip)) { tips.add(tip) }
  }

  tips
}

test "the forecast follows a player's rainfall and hunches, which last a season"
    with scenarios, test_tabs {
  play(() => {
    game = begun(["Ann", "Bo", "Cy"])
    (tab, own) = (game.tab_of("Ann"), game.board().my_rainfall else never)
    unguessed = "The flood will be {own + 2} to {own + 12} ft."
    expect tab.is_visible("{own} ft fell in your valley") and tab.is_visible(unguessed)
    bars = tab.bounding_boxes(css(".odds div"))
    sixths = bars.map(bar => (6.0 * bar.height / bars[5].height).round().to_int_clamped(0, 99))
    expect sixths == [1, 2, 3, 4, 5, 6, 5, 4, 3, 2, 1]
    expect tab.texts(css(".odds span")) == [2, 4, 6, 8, 10, 12].map(feet => "{own + feet}")

    tab.type("Your hunch for Bo's valley", "5 ft?")
    tab.type("Your hunch for Cy's valley", "2 ft?")
    tab.reload()
    expect tab.is_visible("If your hunches are right, the flood will be {own + 7} ft.")
    expect tab.has_text(css(".turn"), "The chances trust your hunches.")
    tab.type("Your hunch for Cy's valley", "?")
    expect tab.is_visible(
      "If your hunches are right, the flood will be {own + 6} to {own + 11} ft."
    )

    game.take_turns([0; 12])
    game.start()
    wait(2s)
    expect tab.has_text(css(".range"), "The flood will be")
  })
}

test "a latecomer's hunches narrow the forecast, in just their own village"
    with scenarios, test_tabs {
  play(() => {
    var first = begun(["Ann", "Bo"])
    second = Game([first.host(), first.person("Bo")])
    second.start()
    first.join("Cy")
    move_in(first.person("Cy"), second.id, second.host())

    cy = first.tab_of("Cy")
    cy.type("Your hunch for Ann's valley", "2 ft?")
    expect cy.is_visible("If your hunches are right, the flood will be 3 to 8 ft.")
    expect cy.count(css(".odds div")) == 6
    cy.type("Your hunch for Bo's valley", "5 ft?")
    certain = "If your hunches are right, the flood will be 7 ft."
    expect cy.is_visible(certain) and cy.count(css(".odds")) == 0

    cy.visit("/villages/{second.id}")
    expect cy.is_visible("The flood will be 2 to 12 ft.")
    cy.visit("/villages/{first.id}")
    expect cy.is_visible(certain)
  })
}

test "each choice shows how high the house can get, and its chance of staying dry"
    with scenarios, test_tabs {
  play(() => {
    game = begun(["Ann", "Bo"])
    (tab, own) = (game.tab_of("Ann"), game.board().my_rainfall else never)

    // By how many of the six rainfalls in Bo's valley would leave the house dry.
    percents = [0, 17, 33, 50, 67, 83, 100]
    expect tab.texts(css(".outlook")) == [16, 14, 12].map(feet => {
      "Can still reach {feet} ft {percents[min(feet - own - 1, 6)]}% dry at best"
    })

    // Ann has 6 ft before the last turn.
    game.take_turns([1; 7])
    wait(2s)
    expect tab.texts(css(".outlook")) == [10, 8, 6].map(feet => {
      "Ends at {feet} ft {percents[(feet - own - 1).clamp(0, 6)]}% to stay dry"
    })

    // With this hunch, the flood is 7 ft.
    tab.type("Your hunch for Bo's valley", "{7 - own} ft?")
    expect tab.texts(css(".outlook")) == [
      "Ends at 10 ft 100% to stay dry",
      "Ends at 8 ft 100% to stay dry",
      "Ends at 6 ft 0% to stay dry",
    ]
  })
}

test "the flood rises a valley at a time, and then the dry rooms score" with scenarios, test_tabs {
  play(() => {
    // Ann ends with 14 ft, which no flood reaches, and Bo with 2 ft, which every flood does.
    game = begun(["Ann", "Bo"])
    tab = game.tab_of("Ann")
    (anns, bos) =
      (game.board_of("Ann").my_rainfall else never, game.board_of("Bo").my_rainfall else never)
    game.take_turns([1, 1, 2, 0, 0, 2, 2, 0])
    expect becomes_true(3s, () => tab.texts(css(".water span")) == ["{anns} ft"])
    expect tab.texts(css(".cloud")) == ["{anns} ft", "?"] and tab.count(css(".results")) == 0

    wait(4s)
    expect tab.texts(css(".cloud")) == ["{anns} ft", "{bos} ft"]
    expect tab.is_visible("You win!") and tab.is_visible("The flood rose to {anns + bos} ft.")
    expect tab.texts(css(".results tbody tr"))
      == ["You {anns} ft 14 ft 2 2", "Bo {bos} ft 2 ft 8 Flooded"]
    expect tab.count(css(".flooded")) == 1 and tab.count(css(".flooded.seat-1")) == 1

    pixels_per_foot = tab.bounding_box(css(".seat-0 .stilts")).height / 14.0
    expect (tab.bounding_box(css(".water")).height - pixels_per_foot * F64(anns + bos)).abs() < 1.0
    expect game.tab_of("Bo").is_visible("Ann wins")

    tab.click("Watch again")
    expect tab.is_visible("The water is rising…")
    expect becomes_true(5s, () => tab.is_visible("You win!"))
  })
}

test "the flood's badge covers no label of the gauge" with scenarios, test_tabs {
  set_time_limit(120s)
  play(() => {
    (rain, labels) = each<(List<Int>, Text)>(
      ([5, 5, 5], "0 5 10 20"),
      ([1, 1, 1], "5 10 15 20"),
      ([3, 3, 3], "0 5 15 20"),
      ([2, 2, 2, 2, 2, 3], "0 5 20 25 30 35"),
    )

    game = gathered(["Ann", "Bo", "Cy", "Di", "Ed", "Flo"][..rain.size])
    fix_rain(rain)
    game.start()
    game.take_turns(List.filled(4 * rain.size, 0))
    tab = game.tab_of("Ann")
    expect tab.texts(css(".tick span")).join(" ") == labels
    for width in [360, 1280] {
      tab.resize(width, 900)
      badge = tab.bounding_box(css(".water span"))
      expect tab.bounding_boxes(css(".tick span")).all(label => not label.overlaps(badge))
    }
  })
}

test "a house that's exactly level with the flood is drawn and scored as flooded"
    with scenarios, test_tabs {
  play(() => {
    // Finished stilts are always an even height, so this waits for an even flood.
    game = begun(["Ann", "Bo"])
    while coming_flood(game) % 2 == 1 {
      game.take_turns([0; 8])
      game.start()
    }

    // Bo builds only stilts, and Ann as many rooms as leave her level with the water.
    var rooms_left = (16 - coming_flood(game)) / 2
    for _ in 0..8 {
      rooms = if game.board().turn?.seat == 0 { min(rooms_left, 2) } else { 0 }
      game.take_turns([rooms])
      rooms_left -= rooms
    }

    tab = game.tab_of("Ann")
    expect game.board().plots[0].stilts == game.board().aftermath?.height
    expect tab.is_visible("Bo wins") and tab.count(css(".flooded.seat-0")) == 1
    expect tab.texts(css(".results td:first-child")) == ["Bo", "You"]
  })
}

fn coming_flood(game: Game) -> Int {
  game.people.sum(name => game.board_of(name).my_rainfall else panic("both are playing"))
}

test "a latecomer watches, with no rainfall and nothing to build" with scenarios, test_tabs {
  play(() => {
    game = begun(["Ann", "Bo"])
    tab = joined("Cy").open_tab("/join/{invitation_to(game.id, game.host())}")
    tab.click("Move in")
    expect tab.is_visible("This season began without you. You'll build in the next one.")
    expect tab.is_visible("The flood will be 2 to 12 ft.") and tab.count(css(".choice")) == 0
  })
}

test "a finished house gets no more choices" with scenarios, test_tabs {
  play(() => {
    game = begun(["Ann", "Bo"])
    game.take_turns([0; 7])
    tab = game.tab_of("Bo")
    expect tab.is_visible("Your house is finished. Now wait for the water.")
    expect tab.count(css(".choice")) == 0
    expect game.person("Bo").send(Server.seasons.build(game.id, 1, 7, 0)) fails e
      and e.kind is :forbidden
  })
}
