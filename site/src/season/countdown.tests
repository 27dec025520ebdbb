// In a scene the page and the server share one clock, so these tests use a fake server.
import test_server { TestRequest, TestResponse, text_response }
import test_tabs { BrowserTab, css, open_tab, wait }

// Its clock is `lead` ahead of the device's, and the turn ends at `deadline` by that clock.
shared type FakeServer {
  lead: Duration = 0s,
  deadline: Moment = Moment.epoch(),
  tells_time: Bool = true,
}

FakeServer is Server {
  fn handle(edit self, request: TestRequest) -> TestResponse? {
    body: Text = match request.path {
      "/_calls/seasons/server_time" if @tells_time => "\"{Clock.now() + @lead}\""
      "/_calls/seasons/server_time" => return text_response(503, "")
      "/_calls/account/my_name" => `"Ann"`
      "/_calls/villages/show" => village_json
      "/_calls/seasons/show" => board_json.replace("DEADLINE", "{@deadline}")
      else => return none
    }

    TestResponse { ..text_response(200, body), headers: [("content-type", "application/json")] }
  }
}

const village_json: Text = `{"id": "ford", "name": "Ford", "host_name": "Ann", "neighbors": [],`
  + `"invitation": "", "is_hosted_by_me": true, "is_my_turn": false}`

const board_json: Text = `{"number": 1, "pace": "easy", "moves": [], "plots": [{"seat": 0,`
  + `"name": "Bo", "is_mine": false, "is_computer": false, "stilts": 0, "rooms": 1}],`
  + `"turn": {"number": 0, "round": 1, "seat": 0, "deadline": "DEADLINE", "later_seats": []}}`

with test_tabs, Server = FakeServer {}

// The countdown rounds down, and the spare half second keeps it clear of a tick.
fn watch_turn(lead: Duration, time_left: Duration) -> BrowserTab {
  Server.lead = lead
  Server.deadline = Clock.now() + lead + time_left + 0.5s
  open_tab("/villages/ford/seasons/1")
}

fn countdown_in(tab: BrowserTab) -> Text { tab.texts(css("[role=timer]")).join(" ") }

test "the countdown goes by the server's clock, and not the device's" {
  tab = watch_turn(each(-3h, 20s), 2m)
  wait(5s)
  expect countdown_in(tab) == "1:55"
}

test "the countdown recovers if the server didn't answer at first" {
  Server.tells_time = false
  tab = watch_turn(20s, 2m)
  wait(10s)
  expect countdown_in(tab) == "2:10"
  Server.tells_time = true
  wait(20s)
  expect countdown_in(tab) == "1:30"
}

test "the countdown recovers if the device's clock is put right" {
  tab = watch_turn(-20s, 2m)
  wait(5s)

  // A test can't set the device's clock, so this closes the gap from the server's side.
  Server.lead = 0s
  wait(15s)
  expect countdown_in(tab) == "1:20"
}

type Trouble = clock_forward | clock_back | outage | hidden_tab

test "whatever has gone wrong, the countdown is right 15 seconds later" {
  set_time_limit(120s)
  (first, second) = (each(Trouble.all), each(Trouble.all))
  Server.tells_time = first is not :outage
  tab = watch_turn(-3h, 10m)
  for trouble in [first, second] {
    match trouble {
      :clock_forward => Server.lead -= 7s
      :clock_back => Server.lead += 40s
      :outage => Server.tells_time = false
      :hidden_tab => tab.hide()
    }

    wait(15s)
  }

  Server.tells_time = true
  tab.show()
  wait(15s)
  expect countdown_in(tab) == time_left(Server.deadline - (Clock.now() + Server.lead))
}
