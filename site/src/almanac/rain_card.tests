// A scene can't play this many seasons, so a fake server sends their table.
import test_tabs { css, open_tab }
import ../fake_server { FakeServer }

const rain_json: Text = `{"counts": [20000, 20000, 20000, 20000, 20000, 20000],`
  + `"total_feet": 420000, "times": 120000, "average_tenths": 35}`

const almanac_json: Text = `{"standings": [], "matches": [],`
  + `"seasons": [{"number": 1, "flood": 2, "winners": []}],`
  + `"rain": {"rows": [{"id": "ann", "name": "Ann", "rain": RAIN}], "everyone": RAIN}}`.replace(
    "RAIN",
    rain_json,
  )

test "counts of five digits fit on a phone, and on wider screens"
    with test_tabs, Server = FakeServer {} {
  Server.answers["almanac/show"] = almanac_json
  tab = open_tab("/villages/ford/almanac")
  expect tab.texts(css(".rain-card tbody tr")).last()
    == "Everyone 20000 20000 20000 20000 20000 20000 3.5"
  for width in [390, 520, 700] {
    tab.resize(width, 800)
    edge = tab.bounding_box(css(".rain-card p"))
    cells = tab.bounding_boxes(css(".rain-card :is(th, td)"))
    expect (width, cells.all(cell => cell.x + cell.width <= edge.x + edge.width + 0.5))
      == (width, true)
  }
}
