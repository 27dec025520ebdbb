// Taking a turn on a phone, whichever way it's held.
import test_tabs { BoundingBox, BrowserTab, css }
import server/scenarios { becomes_true, wait }
import ./board { tab_of }
import ./main { play }
import ./seasons { Game, begun }

const names: [Str] = ["Ann", "Bo", "Cy", "Di", "Ed", "Flo"]

fn foot(box: BoundingBox) -> F64 { box.y + box.height }

fn shows_my_turn(tab: BrowserTab, height: Int) -> Bool {
  tab.bounding_boxes(css(".turn *", text: "Your turn"))
    .any(box => box.y >= 0.0 and foot(box) <= F64(height))
}

fn has_build_at_foot(tab: BrowserTab, height: Int) -> Bool {
  F64(height) - 10.0 <= foot(tab.bounding_box("Build")) <= F64(height)
}

// Scrolls the choice to just above Build's bar, and picks it there.
fn pick_clear_of_build(tab: BrowserTab, place: Int) {
  choice = css(".choice:nth-child({place + 1})")
  overlap = foot(tab.bounding_box(choice)) - tab.bounding_box(css(".build")).y
  tab.scroll_by(css(".build"), 0.0, overlap + 2.0)
  wait(0.5s)
  box = tab.bounding_box(choice)
  expect box.y >= 0.0 and foot(box) <= tab.bounding_box(css(".build")).y
  tab.click(choice)
  expect tab.attribute(choice, "aria-pressed") == "true"
}

test "on a phone held sideways, the first screen says that it's my turn, and has Build at its foot"
    with scenarios, test_tabs {
  set_time_limit(120s)
  play(() => {
    (count, (width, height)) = (each(3, 6), each((844, 390), (667, 375)))
    game = begun(names[..count])
    tab = tab_of(game, 0)
    tab.resize(width, height)
    expect shows_my_turn(tab, height) and has_build_at_foot(tab, height)
    for place in 0..tab.count(css(".choice")) {
      pick_clear_of_build(tab, place)
      expect has_build_at_foot(tab, height)
    }

    tab.click("Build")
    expect game.board().moves.map(move => move.rooms) == [(count + 2) / 2]
  })
}
