// How a race ended.
import locale
import ../../share/outlook { Outlook }
import ../../src/races { Racer }
import ./tardigrade { Tardigrade }
import ./words

// `places` has one for each seat. `round` is none unless the race is part of a cup.
pub view Results(racers: List<Racer>, seen: Outlook, places: List<Int>, round: Int?) {
  live winners = racers.filter(it => places[it.seat] == 1)

  <hgroup>
    <h2 class="headline">{headline(@winners, round)}</h2>
    <p class="reason">
      if @winners.any(it => seen.position(it.seat) >= seen.finish) {
        "The dewdrop was reached on {words.day_name(seen.today - 1)}."
      } else {
        "The season ended before anyone reached the dewdrop, so the furthest wins."
      }
    </p>
  </hgroup>
  <ol class="list places">
    for racer in racers.sorted_by(it => places[it.seat]) {
      <li class.winner={places[racer.seat] == 1}>
        <b class="place">{words.ordinal(places[racer.seat])}</b>
        <Tardigrade seat={racer.seat}/>
        <div class="name">{racer.name}</div>
        <span class="steps">{words.steps(seen.position(racer.seat))}</span>
      </li>
    }
  </ol>
}

// A cup's race is named, so that its winner isn't taken for the cup's.
fn headline(winners: [Racer], round: Int?) -> Text {
  prize = round.map(it => " race {it + 1}")
  if winners is [only] {
    subject = if only.is_me and only.kind is :person { "You win" } else { "{only.name} wins" }
    return "{subject}{prize else ""}!"
  }

  "{locale.list(winners.map(it => it.name))} share{prize else " the win"}!"
}
