// A race that has started.
import ../../share/moves { Choice }
import ../../share/outlook { Outlook }
import ../../src/races { RaceView }
import ./almanac { Almanac }
import ./chooser { Chooser, Waiting }
import ./countdown { Countdown }
import ./scenery { Sky }
import ./track { Track }
import ./words

pub view Board(race: RaceView, seen: Outlook) {
  // A pick is for one day, so it's kept with that day and lapses when the race moves on.
  var pick: (Int, Choice)? = none
  live picked = if @pick is some((day, choice)) and day == seen.today { choice } else { none }

  <main class="board">
    <div class="scene">
      <Sky weather={if seen.today > 0 { seen.weather_on(seen.today - 1) } else { none }}>
        <div class="row">
          <hgroup>
            <h1>{heading(seen)}</h1>
            <p>{last_weather(seen)}</p>
          </hgroup>
          if race.stage is :running(deadline) {
            <div class="end"><Countdown deadline={deadline}/></div>
          }
        </div>
      </Sky>
      <Track racers={race.racers} seen={seen}/>
    </div>
    <div class="card stack">
      if seen.is_my_turn() {
        <Chooser
          code={race.code}
          seen={seen}
          picked={@picked}
          on.pick={@pick = (seen.today, value)}
        />
      } else if not seen.is_over {
        <Waiting racers={race.racers} seen={seen}/>
      }
    </div>
    <div class="card stack">
      <Almanac racers={race.racers} seen={seen} bet_day={bet_day(seen, @picked)}/>
    </div>
  </main>
}

fn bet_day(seen: Outlook, picked: Choice?) -> Int? {
  if seen.is_over { return none }
  seen.settling_day() else seen.day_of(try picked)
}

fn heading(seen: Outlook) -> Text {
  if seen.is_over {
    "Finished on {words.day_name(seen.today - 1)}"
  } else {
    "Day {seen.today + 1} of {seen.days.size}"
  }
}

fn last_weather(seen: Outlook) -> Text {
  if seen.today == 0 {
    return "The race is on. It's {words.steps(seen.finish)} to the dewdrop."
  }

  when = if seen.is_over { "The last day" } else { "Yesterday" }
  "{when} was {seen.weather_on(seen.today - 1).name}."
}
