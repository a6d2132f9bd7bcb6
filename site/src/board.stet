// A race that has started.
import icons { Icon }
import router
import widgets/dialog
import ../../share/moves { Choice }
import ../../share/outlook { Outlook }
import ../../src/lobby
import ../../src/races { RaceView }
import ../../src/turns
import ./almanac { Almanac }
import ./chatter_view { Chatter }
import ./chooser { Chooser, Waiting }
import ./countdown { Countdown }
import ./results { Results }
import ./scenery { Sky }
import ./story { Story }
import ./track { Track }
import ./words

const time_per_day = 800ms

// The server passes several days at once when everyone is asleep. The board plays those one at a
// time, so `@seen` may be a few days behind `latest`.
pub view Board(race: RaceView, latest: Outlook) {
  var shown_day = latest.today
  live is_behind = @shown_day < latest.today
  live seen = if @is_behind { latest.as_of(@shown_day) } else { latest }

  // A pick is for one day, so it's kept with that day and lapses when the race moves on.
  var pick: (Int, Choice)? = none
  live picked = if @pick is some((day, choice)) and day == @seen.today { choice } else { none }

  task catch_up {
    run while @is_behind

    loop {
      await sleep(time_per_day)
      @shown_day += 1
    }
  }

  <main class="board">
    <Scene race={race} seen={@seen} shows_clock={not @is_behind}/>
    <div class="card stack" tabindex="-1">
      if @is_behind {
        <DaysPassing on.skip={@shown_day = latest.today}/>
      } else if race.stage is :finished(_, places) {
        <Results racers={race.racers} seen={@seen} places={places}/>
        <div class="row">
          <RematchButton race={race}/>
          <button on.click={@shown_day = 0}><Icon name={icons.play}/>"Watch it again"</button>
        </div>
      } else if @seen.is_my_turn() {
        <Chooser
          code={race.code}
          seen={@seen}
          picked={@picked}
          on.pick={@pick = (@seen.today, value)}
        />
      } else {
        <Waiting racers={race.racers} seen={@seen}/>
      }
    </div>
    <div class="card stack">
      <Almanac racers={race.racers} seen={@seen} bet_day={bet_day(@seen, @picked)}/>
    </div>
    <div class="card stack"><Story racers={race.racers} seen={@seen}/></div>
    <Chatter code={race.code} racers={race.racers}/>
    if race.stage is :running(_) { <GiveUp race={race}/> }
  </main>
}

fn bet_day(seen: Outlook, picked: Choice?) -> Int? {
  if seen.is_over { return none }
  seen.settling_day() else seen.day_of(try picked)
}

view Scene(race: RaceView, seen: Outlook, shows_clock: Bool) {
  <div class="scene" id="scene">
    <Sky weather={if seen.today > 0 { seen.weather_on(seen.today - 1) } else { none }}>
      <div class="row">
        <hgroup aria-live="polite">
          <h1>{heading(seen)}</h1>
          <p>{last_weather(seen)}</p>
        </hgroup>
        if shows_clock and race.stage is :running(deadline) {
          <div class="end"><Countdown deadline={deadline}/></div>
        }
      </div>
    </Sky>
    <Track racers={race.racers} seen={seen}/>
  </div>
}

fn heading(seen: Outlook) -> Text {
  if seen.is_over { return "Finished on {words.day_name(seen.today - 1)}" }
  "Day {seen.today + 1} of {seen.days.size}"
}

fn last_weather(seen: Outlook) -> Text {
  if seen.today == 0 {
    return "The race is on. It's {words.steps(seen.finish)} to the dewdrop."
  }

  when = if seen.is_over { "The last day" } else { "Yesterday" }
  "{when} was {seen.weather_on(seen.today - 1).name}."
}

view DaysPassing(on.skip) {
  <div class="passing">
    <Icon name={icons.cloud_sun_rain}/>
    <h2>"The days go by…"</h2>
    <button on.click={on.skip()}>"Skip ahead"</button>
  </div>
}

view RematchButton(race: RaceView) {
  <button
    class="primary rematch"
    on.click={
      code = await Server.lobby.rematch(race.code)
      router.push("/races/{code}")
    }
  >
    if race.rematch_host is some(name) { "Join {name}'s rematch" } else { "Race again" }
  </button>
}

view GiveUp(race: RaceView) {
  action give_up() {
    skip if running

    detail = "Instinct will play your tardigrade for the rest of the race. You can't come back."
    if await dialog.confirm("Leave this race?", detail, accept: "Leave", is_destructive: true) {
      await Server.turns.give_up(race.code)
    }
  }

  <footer>
    if race.racers.any(it => it.is_me and it.kind is :left) {
      <p class="muted">"You've left this race, so instinct is playing for you."</p>
    } else {
      <p class="muted">"If your time runs out, instinct chooses for you."</p>
      <button class="link" on.click={give_up()}>"Leave the race"</button>
    }
  </footer>
}
