// One round, which is a single race or one of a cup's: its scene, the racer's move or its result,
// the almanac, the standings and the story.
import icons { Icon }
import ../../share/moves { Choice }
import ../../share/outlook { Outlook }
import ../../src/races { Racer }
import ./almanac { Almanac }
import ./break_view { BreakStatus, ReadyButton }
import ./chooser { Chooser, Waiting }
import ./held_result { ShownRace, result_hold }
import ./playback { DaysPassing, playback }
import ./rematch_button { RematchButton }
import ./results { Results }
import ./scene_view { Scene }
import ./standings { Champions, Standings }
import ./story { Story }

pub view LatestRound(hold: result_hold) {
  live race = hold.race

  <RoundView
    race={@race}
    round={@race.latest_round}
    outlook={@race.latest_outlook}
    on.played_out={hold.release()}
  />
}

pub view EarlierRound(race: ShownRace, round: Int) {
  live outlook = Server.races.look_back(race.code, round)

  if @outlook is some(known) { <RoundView race={race} round={round} outlook={known}/> }
}

// `outlook` is this round's, and `@seen` may be a few days behind it. `on.played_out` says that the
// round's last day has gone by on the screen.
view RoundView(race: ShownRace, round: Int, outlook: Outlook, on.played_out) {
  live racers = racers_in(race, round)
  live days = playback(outlook)
  live seen = @days.seen
  live has_clock = not @days.is_behind and not outlook.is_over
  live deadline = if @has_clock and race.phase is :running(due) { some(due) } else { none }

  // A pick is for one day, so it's kept with that day and lapses when the race moves on.
  var pick: (Int, Choice)? = none
  live picked = if @pick is some((day, choice)) and day == @seen.today { choice } else { none }

  task report_last_day {
    run while @seen.is_over

    on.played_out()
  }

  <Scene racers={@racers} seen={@seen} deadline={@deadline}/>
  if race.format.is_cup() and race.phase is :over and not @days.is_behind {
    <Champions race={race}/>
  }
  <div class="card stack" id="move" tabindex="-1">
    if @days.is_behind {
      <DaysPassing on.skip={@days.skip_ahead()}/>
    } else if race.placings.get(round) is some(placings) {
      <Results
        racers={@racers}
        seen={@seen}
        places={placings.map(it => it.place)}
        round={if race.format.is_cup() { round } else { none }}
      />
      <WhatNext race={race} on.replay={@days.replay()}/>
    } else if @seen.is_my_turn() {
      <Chooser
        code={race.code}
        round={round}
        seen={@seen}
        picked={@picked}
        on.pick={@pick = (@seen.today, value)}
      />
    } else {
      <Waiting racers={@racers} seen={@seen}/>
    }
  </div>
  <div class="card stack">
    <Almanac racers={@racers} seen={@seen} bet_day={bet_day(@seen, @picked)}/>
  </div>
  if race.format.is_cup() { <Standings race={race}/> }
  <div class="card stack">
    <Story racers={@racers} seen={@days.known_to_story} day_count={@seen.today}/>
  </div>
}

// What a racer can do after any round's result.
view WhatNext(race: ShownRace, on.replay) {
  if race.phase is :in_break(pause) { <BreakStatus race={race} pause={pause}/> }
  <div class="row">
    if race.phase is :in_break(pause) { <ReadyButton race={race} pause={pause}/> }
    if race.phase is :over { <RematchButton code={race.code}/> }
    <button on.click={on.replay()}><Icon name={icons.play}/>"Watch it again"</button>
  </div>
}

// Leaving a cup doesn't change the story of a race that was over by then.
fn racers_in(race: ShownRace, round: Int) -> List<Racer> {
  placings = race.placings.get(round) else return race.racers
  race.racers.map(racer => {
    left_later = racer.kind is :left and not placings[racer.seat].had_left
    Racer { ..racer, kind: if left_later { :person } else { racer.kind } }
  })
}

fn bet_day(seen: Outlook, picked: Choice?) -> Int? {
  if seen.is_over { return none }
  seen.settling_day() else seen.day_of(try picked)
}
