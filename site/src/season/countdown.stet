// The time that's left for a turn.
import icons { Icon }
import tab
import ../../../src/seasons

pub view Countdown(deadline: Moment) {
  var server_time: Moment? = none

  // The server's clock decides when a turn ends, so this device's is only a fallback.
  var server_lead: Duration? = none

  // This keeps asking, since a call may fail and a device's clock may be changed.
  task compare_clocks {
    run while tab.visible

    loop {
      @server_lead = (await Server.seasons.server_time() - Clock.now()) catch _ {
        @server_lead else 0s
      }

      await sleep(10s)
    }
  }

  task keep_time {
    run while @server_lead is not none

    loop {
      @server_time = @server_lead.map(lead => Clock.now() + lead)
      await sleep(1s)
    }
  }

  if @server_time is some(now) {
    <span class="badge" class.danger={deadline - now < 10s} role="timer">
      <Icon name={icons.timer}/>
      {time_left(deadline - now)}
    </span>
  }
}

fn time_left(left: Duration) -> Text {
  seconds = max(0, left.ms() / 1_000)
  minutes = seconds / 60
  if minutes >= 60 { return "{minutes / 60} h {minutes % 60} min" }
  "{minutes}:{(seconds % 60).zero_pad(2)}"
}

expect time_left(65s) == "1:05" and time_left(0s - 3s) == "0:00"
expect time_left(23h + 59m + 30s) == "23 h 59 min"
