// The server passes several days at once when everyone is asleep, and a screen plays them one at a
// time. It plays a replay in the same way.
import icons { Icon }
import ../../share/outlook { Outlook }

const time_per_day = 800ms

// A screen that has just been opened starts at today, with no days to play.
pub helper playback(outlook: Outlook) {
  var shown_day = outlook.today
  var is_replay = false
  pub live is_behind = @shown_day < outlook.today

  // The race as of the day that's on the screen.
  pub live seen = if @is_behind { outlook.as_of(@shown_day) } else { outlook }

  // In a replay, the story already knows how the race ended, so it gives each day's bets.
  pub live known_to_story = if @is_replay { outlook } else { @seen }

  task catch_up {
    run while @is_behind

    loop {
      await sleep(time_per_day)
      @shown_day += 1
    }
  }

  pub fn skip_ahead() { @shown_day = outlook.today }

  pub fn replay() {
    @shown_day = 0
    @is_replay = true
  }
}

pub view DaysPassing(on.skip) {
  <div class="passing">
    <Icon name={icons.cloud_sun_rain}/>
    <h2>"The days go by…"</h2>
    <button on.click={on.skip()}>"Skip ahead"</button>
  </div>
}
