// A race that has started.
import ../../share/outlook { Outlook }
import ../../src/races { RaceView }
import ./countdown { Countdown }
import ./scenery { Sky }
import ./track { Track }
import ./words

pub view Board(race: RaceView, seen: Outlook) {
  <main class="board">
    <div class="scene">
      <Sky weather={if seen.today > 0 { seen.weather_on(seen.today - 1) } else { none }}>
        <div class="row">
          <hgroup>
            <h1>{heading(seen)}</h1>
            <p>{last_weather(seen)}</p>
          </hgroup>
          if race.stage is :running(deadline) {
            <div class="end"><Countdown deadline={deadline}/></div>
          }
        </div>
      </Sky>
      <Track racers={race.racers} seen={seen}/>
    </div>
  </main>
}

fn heading(seen: Outlook) -> Text {
  if seen.is_over {
    "Finished on {words.day_name(seen.today - 1)}"
  } else {
    "Day {seen.today + 1} of {seen.days.size}"
  }
}

fn last_weather(seen: Outlook) -> Text {
  if seen.today == 0 {
    return "The race is on. It's {words.steps(seen.finish)} to the dewdrop."
  }

  when = if seen.is_over { "The last day" } else { "Yesterday" }
  "{when} was {seen.weather_on(seen.today - 1).name}."
}
