// Where a racer makes today's choice, or waits for the others to make theirs.
import locale
import ../../share/moves { Choice, choices }
import ../../share/odds
import ../../share/outlook { Outlook }
import ../../src/races { Racer }
import ../../src/turns
import ./tardigrade { Tardigrade }
import ./words

// A choice is final, so it takes two presses: one to pick it, and one to commit to it.
pub view Chooser(code: Str, round: Int, seen: Outlook, picked: Choice?, on.pick: Choice) {
  // On a phone, the track is out of sight by now, and it's about to have something to show.
  fn commit(choice: Choice) {
    await Server.turns.choose(code, seen.today, choice, round)
    Window.scroll_into_view("scene")
  }

  <hgroup>
    <h2>"Your move"</h2>
    <p>"Bet on a day. If it's wet you surge ahead, and if it's dry you slip back."</p>
  </hgroup>
  <div class="options" role="group" aria-label="Your choices">
    for i, choice in choices key i {
      <Option seen={seen} choice={choice} is_picked={picked == choice} on.pick={on.pick(choice)}/>
    }
  </div>
  <div class="row commit">
    if picked is some(choice) {
      <p class="stakes">{stakes(seen, choice)}</p>
      <button class="primary" on.click={await commit(choice)}>
        if choice is :sleep(days) { "Curl up for {words.days(days)}" } else { "Take the step" }
      </button>
    } else {
      <p class="muted">"Once you commit, there's no waking early."</p>
      <button class="primary" disabled>"Pick a move"</button>
    }
  </div>
}

view Option(seen: Outlook, choice: Choice, is_picked: Bool, on.pick) {
  live title = if choice is :sleep(days) { "Sleep {words.days(days)}" } else { "Walk" }

  <button
    class="plain option"
    aria-label={@title}
    aria-describedby="bet-{choice.days_asleep()}"
    aria-pressed={is_picked}
    disabled={not seen.has_time_for(choice)}
    on.click={on.pick()}
  >
    <strong>{@title}</strong>
    <span class="bet" id="bet-{choice.days_asleep()}">
      if seen.has_time_for(choice) {
        position = seen.position(seen.seat)
        chance = odds.for_day(seen.days, seen.day_of(choice)).percent()
        <small class="when">
          if choice is :walk { "Today" } else { "Wake on {words.day_name(seen.day_of(choice))}" }
        </small>
        <b class="gain">
          {words.signed(moves.moved(position, choice.last_deed(), :wet) - position)}
        </b>
        <small class="if-wet">"if it's wet"</small>
        <span class="gauge"><i style.width="{chance}%"></i></span>
        <small class="chance">{chance_of_rain(chance)}</small>
      } else {
        <small class="when">"After the season"</small>
      }
    </span>
  </button>
}

fn chance_of_rain(percent: Int) -> Text {
  match percent {
    0 => "Surely dry"
    100 => "Surely wet"
    else => "{percent}% wet"
  }
}

fn stakes(seen: Outlook, choice: Choice) -> Text {
  (position, day) = (seen.position(seen.seat), words.day_name(seen.day_of(choice)))
  if_wet = destination(seen, moves.moved(position, choice.last_deed(), :wet))
  if_dry = destination(seen, moves.moved(position, choice.last_deed(), :dry))
  match odds.for_day(seen.days, seen.day_of(choice)).percent() {
    0 => "It won't rain on {day}, so you'll be at {if_dry}."
    100 => "It will rain on {day}, so you'll be at {if_wet}."
    else => "If it rains on {day} you'll be at {if_wet}, and if not, at {if_dry}."
  }
}

fn destination(seen: Outlook, position: Int) -> Text {
  if position == 0 { return "the start" }
  if position >= seen.finish { "the finish" } else { "step {position}" }
}

pub view Waiting(racers: List<Racer>, seen: Outlook) {
  live undecided = racers.filter(it => not seen.lanes[it.seat].is_committed).map(it => it.name)

  <div class="waiting">
    <Tardigrade seat={seen.seat} pose={if seen.plan.last() == :walk { :awake } else { :curled }}/>
    if seen.plan.last() is some(:wake(days)) and seen.settling_day() is some(day) {
      <h2>"Curled up until {words.day_name(day)}"</h2>
      <p class="hope">
        "{chance_of_rain(odds.for_day(seen.days, day).percent())}, with {words.steps(2 * days)} stored up. Your rivals aren't told when you'll wake."
      </p>
    } else {
      <h2>"You're walking today"</h2>
    }
    <p class="muted" role="status">"Waiting for {locale.list(@undecided)}."</p>
  </div>
}
