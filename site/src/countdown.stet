// The time that's left to choose in. It goes by this device's clock, and the server's decides.
import icons { Icon }

pub view Countdown(deadline: Moment) {
  var now = Clock.now()
  live seconds = max(0, (deadline - @now).ms().ceil_div(1000))

  task tick {
    restart on deadline

    loop {
      @now = Clock.now()
      await sleep(1s)
    }
  }

  <span class="badge" class.danger={@seconds <= 15} role="timer" aria-label="Time left to choose">
    <Icon name={icons.timer}/>
    {spelled(@seconds)}
  </span>
}

fn spelled(seconds: Int) -> Text {
  minutes = seconds / 60
  if minutes >= 60 {
    "{minutes / 60} h {minutes % 60} min"
  } else {
    "{minutes}:{(seconds % 60).zero_pad(2)}"
  }
}

expect spelled(0) == "0:00"
expect spelled(3_599) == "59:59"
expect spelled(86_399) == "23 h 59 min"
