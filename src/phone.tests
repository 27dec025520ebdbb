// The game on a phone, whichever way it's held.
import test_tabs { BoundingBox, BrowserTab, css }
import server/scenarios { becomes_true, wait }
import ./main { play }
import ./scenes { begun, gathered }

const names: [Str] = ["Ann", "Bo", "Cy", "Di", "Ed", "Flo"]

fn foot(box: BoundingBox) -> F64 { box.y + box.height }

fn shows_my_turn(tab: BrowserTab, height: Int) -> Bool {
  tab.bounding_boxes(css(".turn *", text: "Your turn"))
    .any(box => box.y >= 0.0 and foot(box) <= F64(height))
}

fn has_build_at_foot(tab: BrowserTab, height: Int) -> Bool {
  F64(height) - 10.0 <= foot(tab.bounding_box("Build")) <= F64(height)
}

// Scrolls the choice to just above Build's bar, and picks it there.
fn pick_clear_of_build(tab: BrowserTab, place: Int) {
  choice = css(".choice:nth-child({place + 1})")
  overlap = foot(tab.bounding_box(choice)) - tab.bounding_box(css(".build")).y
  tab.scroll_by(css(".build"), 0.0, overlap + 2.0)
  wait(0.5s)
  box = tab.bounding_box(choice)
  expect box.y >= 0.0 and foot(box) <= tab.bounding_box(css(".build")).y
  tab.click(choice)
  expect tab.attribute(choice, "aria-pressed") == "true"
}

test "on a phone held sideways, the first screen says that it's my turn, and has Build at its foot"
    with scenarios, test_tabs {
  set_time_limit(120s)
  play(() => {
    (count, (width, height)) = (each(3, 6), each((844, 390), (667, 375)))
    game = begun(names[..count])
    tab = game.tab_of("Ann")
    tab.resize(width, height)
    expect shows_my_turn(tab, height) and has_build_at_foot(tab, height)
    for place in 0..tab.count(css(".choice")) {
      pick_clear_of_build(tab, place)
      expect has_build_at_foot(tab, height)
    }

    tab.click("Build")
    expect game.board().moves.map(move => move.rooms) == [(count + 2) / 2]
  })
}

test "on any phone held sideways, just the builder is told, and Build stays and hides nothing"
    with scenarios, test_tabs {
  set_time_limit(180s)
  play(() => {
    // A match's line and the last flood's push the turn down furthest.
    game = begun(names[..each(2, 6)])
    game.take_turns(List.filled(4 * game.people.size, 0))
    game.start_match(3, pace: :slow)
    (waiter, builder) = (game.tab_of("Ann"), game.tab_of("Bo"))
    for (width, height) in [
      (480, 320), (568, 320), (740, 360), (844, 280), (915, 412), (1024, 480),
    ] {
      waiter.resize(width, height)
      expect not waiter.is_visible("Your turn") and not has_build_at_foot(waiter, height)

      builder.resize(width, height)
      for distance in [-9_999.0, 9_999.0] {
        builder.scroll_by(css(".build"), 0.0, distance)
        wait(0.5s)
        expect shows_my_turn(builder, height) and has_build_at_foot(builder, height)
      }

      bar = builder.bounding_box(css(".build"))
      expect builder.bounding_boxes(css("main .card")).all(card => foot(card) <= bar.y)
      expect not builder.overflows_horizontally(css("html"))
    }
  })
}

test "where the turn fits on the first screen, it's said just once" with scenarios, test_tabs {
  play(() => {
    tab = begun(names[..3]).tab_of("Ann")
    for (width, height) in [(390, 800), (1280, 900)] {
      tab.resize(width, height)
      expect shows_my_turn(tab, height) and tab.texts(css(".build")) == ["Build"]
      expect has_build_at_foot(tab, height) == (width == 390)
    }
  })
}

test "on a phone, Build and every choice are in view on my turn, in a match too"
    with scenarios, test_tabs {
  set_time_limit(120s)
  play(() => {
    (count, is_match) = each((2, false), (3, true), (6, true))
    game = gathered(["Ann", "Bo", "Cy", "Di", "Ed", "Wolfeschlegelsteinhausen"][..count])
    if is_match { game.start_match(3) } else { game.start() }
    game.take_turns(List.filled(4 * count, 0))
    game.start()
    game.take_turns([0])

    tab = game.tab_of(game.people[2 % count])
    tab.resize(390, 800)
    expect becomes_true(2s, () => tab.is_visible("Season 1's flood"))
      and tab.is_visible("Your turn")
    build = tab.bounding_box("Build")
    expect build.y + build.height <= 800.0 and not tab.overflows_horizontally(css("html"))
    expect tab.bounding_boxes(css(".gain")).all(gain => gain.y + gain.height < build.y)

    tab.click(css(".choice:last-child"))
    tab.click("Build")
    expect game.board().moves.size == 2
  })
}

test "six players' scores fit on a phone, even with a long name" with scenarios, test_tabs {
  play(() => {
    game = begun(["Ann", "Bo", "Cy", "Di", "Ed", "Wolfeschlegelsteinhausenbergerdorff"])
    game.take_turns([4; 24])
    tab = game.tab_of("Ann")
    tab.resize(360, 800)
    for screen in ["Play", "Almanac"] {
      tab.click(screen)
      expect not tab.overflows_horizontally(css("html"))
      expect tab.bounding_boxes(css("td")).all(cell => cell.x + cell.width <= 345.0)
    }
  })
}
