// The break between two of a cup's races.
import icons { Icon }
import locale
import ../../src/races { RaceView, Racer }
import ../../src/turns
import ./countdown { Countdown }

// The people whom a break is waiting for.
pub fn awaited(race: RaceView) -> List<Racer> {
  race.racers.filter(it => race.stage.is_break_waiting_for(it.seat, it.kind is :person))
}

pub view ReadyButton(race: RaceView) {
  if awaited(race).any(it => it.is_me) {
    <button class="primary" on.click={await Server.turns.ready(race.code, race.round)}>
      "Ready"
    </button>
  } else if race.racers.any(it => it.is_me and it.kind is :person) {
    <span class="badge success"><Icon name={icons.check}/>"You're ready"</span>
  }
}

pub view BreakStatus(race: RaceView, deadline: Moment, ready_seats: List<Int>) {
  live ready = race.racers.filter(it => it.kind is :person and ready_seats.has(it.seat))

  <div class="row">
    <strong>"Race {race.round + 2} starts in"</strong>
    <Countdown deadline={deadline} label="Time until the next race"/>
  </div>
  <p class="muted readiness" role="status">
    if not @ready.is_empty() { "Ready: {locale.list(@ready.map(it => it.name))}. " }
    "Waiting for {locale.list(awaited(race).map(it => it.name))}."
  </p>
}
