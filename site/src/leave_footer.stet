// Lets a racer hand their tardigrade over to instinct, or reminds them that they have.
import widgets/dialog
import ../../src/turns
import ./held_result { ShownRace }

pub view LeaveFooter(race: ShownRace) {
  action give_up() {
    skip if running

    detail = "Instinct will play your tardigrade for the rest of the {race.format.noun}. You can't come back."
    if await dialog.confirm(
      "Leave this {race.format.noun}?",
      detail,
      accept: "Leave",
      is_destructive: true,
    ) {
      await Server.turns.give_up(race.code) catch refusal {
        // If the cup has just ended, there's nothing to leave, and saying so would give that away.
        if not (race.format.is_cup() and refusal.kind is :invalid) { fail refusal }
      }
    }
  }

  if race.phase is :running(_) | :in_break(_) {
    <footer>
      if race.racers.any(it => it.is_me and it.kind is :left) {
        <p class="muted">"You've left this {race.format.noun}, so instinct is playing for you."</p>
      } else {
        <p class="muted">"If your time runs out, instinct chooses for you."</p>
        <button class="link" on.click={give_up()}>"Leave the {race.format.noun}"</button>
      }
    </footer>
  }
}
