// Holding a result back.
//
// The server already has a race's result while its last days go by on the screen. Until they have,
// nothing may give it away, or say whether its cup goes on. So the board's views aren't given the
// server's RaceView. They get a ShownRace, which meanwhile has the phase `:result_held` and the
// standings from before that race.
import ../../share/courses { Format }
import ../../share/outlook { Outlook }
import ../../share/stage { Placing }
import ../../src/cup { Score }
import ../../src/races { RaceView, Racer }

// `ready` and `awaited` have only the people who are still racing.
pub data Break { deadline: Moment, ready: List<Racer>, awaited: List<Racer> }

// This is about the whole race or cup, even while the screen is on an earlier round.
pub type Phase = running(deadline: Moment) | result_held | in_break(Break) | over

pub data ShownRace {
  code: Text,
  format: Format,
  racers: List<Racer>,
  phase: Phase,
  standings: List<Score>,
  latest_round: Int,
  // These two do have a held result, but a round shows them only as far as its playback has got.
  latest_outlook: Outlook,
  placings: List<List<Placing>>,  // by round and seat
}

// Whether the latest round is waiting for this racer's choice, or its break for their Ready.
pub fn ShownRace.is_waiting_for_me(self) -> Bool {
  @latest_outlook.is_my_turn() or (@phase is :in_break(pause) and pause.awaited.any(it => it.is_me))
}

// A hold begins when the latest round ends with this screen open, and lasts until `release` is
// called or the next round starts.
pub helper result_hold(sent: RaceView, outlook: Outlook) {
  var released_round: Int? = if outlook.is_over { sent.round } else { none }
  live is_held = outlook.is_over and @released_round != sent.round

  pub live race = ShownRace {
    code: sent.code,
    format: sent.format,
    racers: sent.racers,
    phase: if @is_held { :result_held } else { true_phase(sent) },
    standings: if @is_held { sent.standings_before } else { sent.standings },
    latest_round: sent.round,
    latest_outlook: outlook,
    placings: stage.placings(sent.stage, sent.results, seat => sent.racers[seat].kind is :left),
  }

  // This is called once the screen has none of the round's days left to play. `LatestRound` calls
  // it when they've gone by, and `CupTabs` if the screen was on an earlier round all along.
  pub fn release() { @released_round = sent.round }
}

fn true_phase(sent: RaceView) -> Phase {
  match sent.stage {
    :gathering => panic("a race that has an outlook has started")
    :running(deadline) => :running(deadline)
    :in_break(deadline, ready_seats) => :in_break(Break {
      deadline,
      ready: sent.racers.filter(it => it.kind is :person and ready_seats.has(it.seat)),
      awaited: sent.racers.filter(
        it => sent.stage.is_break_waiting_for(it.seat, it.kind is :person)
      ),
    })
    :finished(_, _) => :over
  }
}
