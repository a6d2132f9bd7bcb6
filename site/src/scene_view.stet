// The picture at the top of a race's screen: the sky, the day, its clock and the track.
import ../../share/outlook { Outlook }
import ../../src/races { Racer }
import ./countdown { Countdown }
import ./scenery { Sky }
import ./track { Track }
import ./words

// `deadline` is none if there's no clock to show.
pub view Scene(racers: List<Racer>, seen: Outlook, deadline: Moment?) {
  <div class="scene" id="scene">
    <Sky weather={if seen.today > 0 { seen.weather_on(seen.today - 1) } else { none }}>
      <div class="row">
        <hgroup aria-live="polite">
          <h1>{heading(seen)}</h1>
          <p>{last_weather(seen)}</p>
        </hgroup>
        if deadline is some(due) {
          <div class="end"><Countdown deadline={due} label="Time left to choose"/></div>
        }
      </div>
    </Sky>
    <Track racers={racers} seen={seen}/>
  </div>
}

fn heading(seen: Outlook) -> Text {
  if seen.is_over { return "Finished on {words.day_name(seen.today - 1)}" }
  "Day {seen.today + 1} of {seen.days.size}"
}

fn last_weather(seen: Outlook) -> Text {
  if seen.today == 0 {
    return "The race is on. It's {words.steps(seen.finish)} to the dewdrop."
  }

  when = if seen.is_over { "The last day" } else { "Yesterday" }
  "{when} was {seen.weather_on(seen.today - 1).name}."
}
