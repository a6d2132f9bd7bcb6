// The time that's left to choose in, or of a break.
import icons { Icon }
import tab
import ./server_time

pub view Countdown(deadline: Moment, label: Str) {
  var now = server_time.now()

  task keep_in_step {
    run while tab.visible

    await server_time.keep_in_step()
  }

  task tick {
    restart on deadline, server_time.lead

    loop {
      @now = server_time.now()
      await sleep(1s)
    }
  }

  if @now is some(now) {
    seconds = max(0, (deadline - now).ms().ceil_div(1000))
    <span class="badge" class.danger={seconds <= 15} role="timer" aria-label={label}>
      <Icon name={icons.timer}/>
      {spelled(seconds)}
    </span>
  }
}

fn spelled(seconds: Int) -> Text {
  minutes = seconds / 60
  if minutes >= 60 {
    "{minutes / 60} h {minutes % 60} min"
  } else {
    "{minutes}:{(seconds % 60).zero_pad(2)}"
  }
}

expect spelled(0) == "0:00"
expect spelled(3_599) == "59:59"
expect spelled(86_399) == "23 h 59 min"
