// The break between two of a cup's races.
import icons { Icon }
import locale
import ../../src/turns
import ./countdown { Countdown }
import ./held_result { Break, ShownRace }

pub view ReadyButton(race: ShownRace, pause: Break) {
  if pause.awaited.any(it => it.is_me) {
    <button class="primary" on.click={await Server.turns.ready(race.code, race.latest_round)}>
      "Ready"
    </button>
  } else if race.racers.any(it => it.is_me and it.kind is :person) {
    <span class="badge success"><Icon name={icons.check}/>"You're ready"</span>
  }
}

pub view BreakStatus(race: ShownRace, pause: Break) {
  <div class="row">
    <strong>"Race {race.latest_round + 2} starts in"</strong>
    <Countdown deadline={pause.deadline} label="Time until the next race"/>
  </div>
  <p class="muted readiness" role="status">
    if not pause.ready.is_empty() { "Ready: {locale.list(pause.ready.map(it => it.name))}. " }
    "Waiting for {locale.list(pause.awaited.map(it => it.name))}."
  </p>
}
