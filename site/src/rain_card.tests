// A scene can't play this many seasons, so a fake server sends their table.
import test_server { TestRequest, TestResponse, text_response }
import test_tabs { css, open_tab }

shared type FakeServer {}

FakeServer is Server {
  fn handle(edit self, request: TestRequest) -> TestResponse? {
    body: Text = match request.path {
      "/_calls/account/my_name" => `"Ann"`
      "/_calls/villages/show" => village_json
      "/_calls/almanac/show" => almanac_json
      else => return none
    }

    TestResponse { ..text_response(200, body), headers: [("content-type", "application/json")] }
  }
}

const village_json: Text = `{"id": "ford", "name": "Ford", "host_name": "Ann", "neighbors": [],`
  + `"invitation": "", "is_hosted_by_me": true, "is_my_turn": false}`

const rain_json: Text = `{"counts": [20000, 20000, 20000, 20000, 20000, 20000],`
  + `"total_feet": 420000, "times": 120000, "average_tenths": 35}`

const almanac_json: Text = `{"standings": [], "matches": [],`
  + `"seasons": [{"number": 1, "flood": 2, "winners": []}],`
  + `"rain": {"rows": [{"id": "ann", "name": "Ann", "rain": RAIN}], "everyone": RAIN}}`.replace(
    "RAIN",
    rain_json,
  )

test "counts of five digits fit on a phone, and on wider screens"
    with test_tabs, Server = FakeServer {} {
  tab = open_tab("/villages/ford/almanac")
  expect tab.texts(css(".rain-card tbody tr")).last()
    == "Everyone 20000 20000 20000 20000 20000 20000 3.5"
  for width in [390, 520, 700] {
    tab.resize(width, 800)
    edge = tab.bounding_box(css(".rain-card p"))
    cells = tab.bounding_boxes(css(".rain-card :is(th, td)"))
    expect (width, cells.all(cell => cell.x + cell.width <= edge.x + edge.width + 0.5))
      == (width, true)
  }
}
