// In a scene the page and the server share one clock, so these tests use a fake server.
import test_tabs { BrowserTab, css, open_tab, wait }
import ../fake_server { FakeServer }

const board_json: Text = `{"number": 1, "pace": "easy", "moves": [], "plots": [{"seat": 0,`
  + `"name": "Bo", "is_mine": false, "is_computer": false, "stilts": 0, "rooms": 1}],`
  + `"turn": {"number": 0, "round": 1, "seat": 0, "deadline": "DEADLINE", "later_seats": []}}`

with test_tabs, Server = FakeServer {}

// Returns the tab, and when the turn ends by the server's clock. The countdown rounds down, and the
// spare half second keeps it clear of a tick.
fn watch_turn(lead: Duration, time_left: Duration) -> (BrowserTab, Moment) {
  deadline = Clock.now() + lead + time_left + 0.5s
  Server.lead = lead
  Server.answers["seasons/show"] = board_json.replace("DEADLINE", "{deadline}")
  (open_tab("/villages/ford/seasons/1"), deadline)
}

fn countdown_in(tab: BrowserTab) -> Text { tab.texts(css("[role=timer]")).join(" ") }

test "the countdown goes by the server's clock, and not the device's" {
  (tab, _) = watch_turn(each(-3h, 20s), 2m)
  wait(5s)
  expect countdown_in(tab) == "1:55"
}

test "the countdown recovers if the server didn't answer at first" {
  Server.tells_time = false
  (tab, _) = watch_turn(20s, 2m)
  wait(10s)
  expect countdown_in(tab) == "2:10"
  Server.tells_time = true
  wait(20s)
  expect countdown_in(tab) == "1:30"
}

test "the countdown recovers if the device's clock is put right" {
  (tab, _) = watch_turn(-20s, 2m)
  wait(5s)

  // A test can't set the device's clock, so this closes the gap from the server's side.
  Server.lead = 0s
  wait(15s)
  expect countdown_in(tab) == "1:20"
}

type Trouble = clock_forward | clock_back | outage | hidden_tab

test "whatever has gone wrong, the countdown is right 15 seconds later" {
  set_time_limit(120s)
  (first, second) = (each(Trouble.all), each(Trouble.all))
  Server.tells_time = first is not :outage
  (tab, deadline) = watch_turn(-3h, 10m)
  for trouble in [first, second] {
    match trouble {
      :clock_forward => Server.lead -= 7s
      :clock_back => Server.lead += 40s
      :outage => Server.tells_time = false
      :hidden_tab => tab.hide()
    }

    wait(15s)
  }

  Server.tells_time = true
  tab.show()
  wait(15s)
  expect countdown_in(tab) == time_left(deadline - (Clock.now() + Server.lead))
}
