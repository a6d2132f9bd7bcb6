// What has happened so far, newest first.
import icons { Icon }
import ../../share/outlook { Bet, Outlook }
import ../../src/races { Racer }
import ./words

// Tells of the first `day_count` days. If `seen` is of a race that's over, that includes their
// bets.
pub view Story(racers: List<Racer>, seen: Outlook, day_count: Size) {
  <h2>"The story so far"</h2>
  if day_count == 0 {
    <p class="muted">"The first day will pass once everyone has chosen."</p>
  }
  <ol class="story" tabindex="0" aria-label="The story so far">
    for day in reverse 0..day_count key day { <Entry racers={racers} seen={seen} day={day}/> }
  </ol>
}

view Entry(racers: List<Racer>, seen: Outlook, day: Size) {
  live weather = seen.weather_on(day)
  live events = racers.filter_map(racer => event_for(racer, seen, day))

  <li>
    <span class="when {@weather.name}">
      <Icon name={if @weather is :wet { icons.cloud_rain } else { icons.sun }}/>
      "Day {day + 1}, {@weather.name}"
    </span>
    <div>
      for i, text in @events key i { <p>{text}</p> }
      if @events.is_empty() { <p class="muted">"Everyone slept."</p> }
    </div>
  </li>
}

// Returns none for a racer who just went on sleeping.
fn event_for(racer: Racer, seen: Outlook, day: Size) -> Text? {
  deeds = seen.lanes[racer.seat].deeds
  name = if racer.is_me { "You" } else { racer.name[..] }
  outcome = outcome_of(seen.change_on(racer.seat, day))
  match deeds[day] {
    :walk => "{name} walked and {outcome}."
    :wake(days) => "{name} woke after {words.days(days)} and {outcome}."
    :sleep if day > 0 and deeds[day - 1] is :sleep => none
    :sleep => "{name} curled up{terms_of(seen.bet_made_on(racer.seat, day))}."
  }
}

fn terms_of(known: Bet?) -> Text {
  bet = known else return ""
  glimpse = if bet.is_glimpsed { " (glimpsed)" } else { "" }
  " for {words.days(bet.days)}, betting on {words.day_name(bet.waking_day)}{glimpse}"
}

fn outcome_of(change: Int) -> Text {
  if change > 0 { return "gained {words.steps(change)}" }
  if change < 0 { "slipped back a step" } else { "stayed at the start" }
}
