// A race that has started.
import icons { Icon }
import widgets/dialog
import widgets/tabs
import ../../share/moves { Choice }
import ../../share/outlook { Outlook }
import ../../share/stage { Placing }
import ../../src/lobby
import ../../src/races { RaceView, Racer }
import ../../src/turns
import ./almanac { Almanac }
import ./break_view { BreakStatus, ReadyButton }
import ./call_back { CallBack }
import ./chatter_view { Chatter }
import ./chooser { Chooser, Waiting }
import ./countdown { Countdown }
import ./playback { DaysPassing, playback }
import ./rematch_button { RematchButton }
import ./results { Results }
import ./scene_view { Scene }
import ./standings { Champions, Standings }
import ./story { Story }
import ./words

// A cup's next race replaces just the Rounds, so a remark that's half typed stays.
pub view Board(race: RaceView, latest: Outlook) {
  // The server already has the result while a race's last days go by. Until it has appeared here,
  // nothing may give it away, or say whether the cup goes on.
  var revealed_round: Int? = if latest.is_over { race.round } else { none }
  live hides_result = latest.is_over and @revealed_round != race.round
  live is_wanted = latest.is_my_turn() or break_view.awaited(race).any(it => it.is_me)

  fn reveal_result() { @revealed_round = race.round }

  <title>{words.title(@is_wanted and not @hides_result)}</title>
  <main class="board" class.cup={race.format.is_cup()}>
    if race.format.is_cup() {
      <Rounds
        key={race.round}
        race={race}
        latest={latest}
        hides_result={@hides_result}
        on.result={reveal_result()}
      />
    } else {
      <Round
        race={race}
        round={0}
        latest={latest}
        hides_result={@hides_result}
        on.result={reveal_result()}
      />
    }
    <Chatter code={race.code} racers={race.racers}/>
    <GiveUp race={race} hides_result={@hides_result}/>
  </main>
}

// A cup's latest race, or an earlier one that the racer has gone back to.
view Rounds(race: RaceView, latest: Outlook, hides_result: Bool, on.result) {
  var round = race.round
  live rounds = List.filled_by(race.round + 1, it => Int(it))

  // A screen that's already looking back as the race ends has no days to play.
  task reveal_if_looking_back {
    run while latest.is_over

    if @round != race.round { on.result() }
  }

  // On a phone, they may have scrolled far below what they're wanted for.
  fn go_back() {
    @round = race.round
    Window.scroll_into_view("move")
    Window.focus("move")
  }

  <header class="row">
    <h2 class="round">{words.race_name(@round, race.format)}</h2>
    if race.round > 0 {
      <tabs.Tabs
        id="rounds"
        aria-label="The cup's races"
        items={@rounds}
        selected={@round}
        on.select={@round = value}
      >
        view label(it) { "Race {it + 1}" }
      </tabs.Tabs>
    }
  </header>
  if race.round == 0 {
    <Round
      race={race}
      round={0}
      latest={latest}
      hides_result={hides_result}
      on.result={on.result()}
    />
  } else {
    <tabs.Panel id="rounds">
      if @round == race.round {
        <Round
          race={race}
          round={race.round}
          latest={latest}
          hides_result={hides_result}
          on.result={on.result()}
        />
      } else {
        if hides_result {
          <CallBack
            news="Race {race.round + 1} has finished."
            round={race.round}
            on.back={go_back()}
          />
        } else if latest.is_my_turn() and race.stage is :running(deadline) {
          <CallBack
            news="It's your move in race {race.round + 1}."
            round={race.round}
            on.back={go_back()}
          >
            <Countdown deadline={deadline} label="Time left to choose"/>
          </CallBack>
        }
        <EarlierRound key={@round} race={race} round={@round} hides_result={hides_result}/>
      }
    </tabs.Panel>
  }
}

view EarlierRound(race: RaceView, round: Int, hides_result: Bool) {
  live outlook = Server.races.look_back(race.code, round)

  if @outlook is some(seen) {
    <Round race={race} round={round} latest={seen} hides_result={hides_result}/>
  }
}

// `hides_result` is about the cup's latest race, even if this is an earlier one.
view Round(race: RaceView, round: Int, latest: Outlook, hides_result: Bool, on.result) {
  live racers = racers_in(race, round)
  live days = playback(latest)
  live seen = @days.seen
  live has_clock = not @days.is_behind and not latest.is_over
  live deadline = if @has_clock and race.stage is :running(due) { some(due) } else { none }

  // Whether the cup is in a break or over would give its latest result away.
  live stage = if hides_result { none } else { some(race.stage) }

  // A pick is for one day, so it's kept with that day and lapses when the race moves on.
  var pick: (Int, Choice)? = none
  live picked = if @pick is some((day, choice)) and day == @seen.today { choice } else { none }

  task report_result {
    run while @seen.is_over

    on.result()
  }

  <Scene racers={@racers} seen={@seen} deadline={@deadline}/>
  if race.format.is_cup() and @stage is some(:finished(_, _)) and not @days.is_behind {
    <Champions race={race}/>
  }
  <div class="card stack" id="move" tabindex="-1">
    if @days.is_behind {
      <DaysPassing on.skip={@days.skip_ahead()}/>
    } else if placings_in(race, round) is some(placings) {
      <Results
        racers={@racers}
        seen={@seen}
        places={placings.map(it => it.place)}
        round={if race.format.is_cup() { round } else { none }}
      />
      if @stage is some(:in_break(due, ready_seats)) {
        <BreakStatus race={race} deadline={due} ready_seats={ready_seats}/>
      }
      <div class="row">
        if @stage is some(:in_break(_, _)) { <ReadyButton race={race}/> }
        if @stage is some(:finished(_, _)) { <RematchButton code={race.code}/> }
        <button on.click={@days.replay()}>
          <Icon name={icons.play}/>"Watch it again"
        </button>
      </div>
    } else if @seen.is_my_turn() {
      <Chooser
        code={race.code}
        round={round}
        seen={@seen}
        picked={@picked}
        on.pick={@pick = (@seen.today, value)}
      />
    } else {
      <Waiting racers={@racers} seen={@seen}/>
    }
  </div>
  <div class="card stack">
    <Almanac racers={@racers} seen={@seen} bet_day={bet_day(@seen, @picked)}/>
  </div>
  if race.format.is_cup() {
    <Standings
      race={race}
      scores={if hides_result { race.standings_before } else { race.standings }}
    />
  }
  <div class="card stack">
    <Story racers={@racers} seen={@days.known_to_story} day_count={@seen.today}/>
  </div>
}

// This is none until the round is over.
fn placings_in(race: RaceView, round: Int) -> List<Placing>? {
  stage.placings(race.stage, race.results, seat => race.racers[seat].kind is :left).get(round)
}

// Leaving a cup doesn't change the story of a race that was over by then.
fn racers_in(race: RaceView, round: Int) -> List<Racer> {
  placings = placings_in(race, round) else return race.racers
  race.racers.map(racer => {
    left_later = racer.kind is :left and not placings[racer.seat].had_left
    Racer { ..racer, kind: if left_later { :person } else { racer.kind } }
  })
}

fn bet_day(seen: Outlook, picked: Choice?) -> Int? {
  if seen.is_over { return none }
  seen.settling_day() else seen.day_of(try picked)
}

view GiveUp(race: RaceView, hides_result: Bool) {
  action give_up() {
    skip if running

    detail = "Instinct will play your tardigrade for the rest of the {race.format.noun}. You can't come back."
    if await dialog.confirm(
      "Leave this {race.format.noun}?",
      detail,
      accept: "Leave",
      is_destructive: true,
    ) {
      await Server.turns.give_up(race.code) catch refusal {
        // If the cup has just ended, there's nothing to leave, and saying so would give that away.
        if not (race.format.is_cup() and refusal.kind is :invalid) { fail refusal }
      }
    }
  }

  if not hides_result and race.stage is not :finished(_, _) {
    <footer>
      if race.racers.any(it => it.is_me and it.kind is :left) {
        <p class="muted">"You've left this {race.format.noun}, so instinct is playing for you."</p>
      } else {
        <p class="muted">"If your time runs out, instinct chooses for you."</p>
        <button class="link" on.click={give_up()}>"Leave the {race.format.noun}"</button>
      }
    </footer>
  }
}
