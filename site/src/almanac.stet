// The season as a calendar, with all that this racer knows of its weather.
import icons { Icon }
import ../../share/courses { wet_days_per_week }
import ../../share/odds
import ../../share/outlook { Outlook }
import ../../src/races { Racer }

// `bet_day` is the day that the racer has picked or committed to.
pub view Almanac(racers: List<Racer>, seen: Outlook, bet_day: Int?) {
  <hgroup>
    <h2>
      if seen.is_over { "The season, revealed" } else { "Your almanac" }
    </h2>
    <p>"Every week has exactly {wet_days_per_week} wet days."</p>
  </hgroup>
  <ol class="days" aria-label="The season">
    for day in 0..seen.days.size key day {
      <DayCell racers={racers} seen={seen} day={day} is_bet={bet_day == day}/>
    }
  </ol>
  <p class="key muted">
    <span>
      <Icon name={icons.eye}/>
      if seen.is_over { "Glimpsed, in that racer's color" } else { "Only you have seen it" }
    </span>
    if not seen.is_over { <span>"% Chance of rain, from what you know"</span> }
  </p>
}

view DayCell(racers: List<Racer>, seen: Outlook, day: Int, is_bet: Bool) {
  live known = seen.days[day]
  live chance = odds.for_day(seen.days, day).percent()
  live weather = @known.weather?.name else "{@chance}% chance of rain"
  live glimpse = if @known.glimpsed_by is some(seat) {
    ", glimpsed by {if seat == seen.seat { "you" } else { racers[seat].name }}"
  } else {
    ""
  }

  <li
    class="day {@known.weather?.name else "unknown"}"
    class.past={day < seen.today and not seen.is_over}
    class.bet={is_bet}
    aria-current={if day == seen.today and not seen.is_over { "date" }}
    title="Day {day + 1}: {@weather}{@glimpse}"
  >
    <span class="sr-only">"Day {day + 1}: {@weather}{@glimpse}"</span>
    <span class="date" aria-hidden="true">{day + 1}</span>
    match @known.weather {
      some(:wet) => <Icon name={icons.cloud_rain}/>
      some(:dry) => <Icon name={icons.sun}/>
      none => <span class="odds" aria-hidden="true">"{@chance}%"</span>
    }
    if @known.glimpsed_by is some(seat) {
      <span class="eye seat-{seat}"><Icon name={icons.eye}/></span>
    }
  </li>
}
