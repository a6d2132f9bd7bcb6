// A cup's heading, and from its second race on, a tab for each race so far.
import widgets/tabs
import ../../share/courses { Format }
import ./countdown { Countdown }
import ./held_result { result_hold }
import ./return_notice { ReturnNotice }
import ./round_view { EarlierRound, LatestRound }
import ./words

pub view CupHeading(round: Int, format: Format, children: view()) {
  <header class="row">
    <h2>{words.race_name(round, format)}</h2>
    children()
  </header>
}

// It starts on the latest round, so its caller gives it that round as a key.
pub view CupTabs(hold: result_hold) {
  live race = hold.race
  live latest = @race.latest_round
  live rounds = List.filled_by(@latest + 1, it => Int(it))
  var selected = hold.race.latest_round

  // A screen that's already looking back as the race ends has no days to play.
  task release_if_looking_back {
    run while @race.latest_outlook.is_over

    if @selected != @latest { hold.release() }
  }

  // On a phone, they may have scrolled far below what they're wanted for.
  fn go_back() {
    @selected = @latest
    Window.scroll_into_view("move")
    Window.focus("move")
  }

  <CupHeading round={@selected} format={@race.format}>
    <tabs.Tabs
      id="rounds"
      aria-label="The cup's races"
      items={@rounds}
      selected={@selected}
      on.select={@selected = value}
    >
      view label(it) { "Race {it + 1}" }
    </tabs.Tabs>
  </CupHeading>
  <tabs.Panel id="rounds">
    if @selected == @latest {
      <LatestRound hold={hold}/>
    } else {
      if @race.phase is :result_held {
        <ReturnNotice news="Race {@latest + 1} has finished." round={@latest} on.back={go_back()}/>
      } else if @race.phase is :running(deadline) and @race.is_waiting_for_me() {
        <ReturnNotice
          news="It's your move in race {@latest + 1}."
          round={@latest}
          on.back={go_back()}
        >
          <Countdown deadline={deadline} label="Time left to choose"/>
        </ReturnNotice>
      }
      <EarlierRound key={@selected} race={@race} round={@selected}/>
    }
  </tabs.Panel>
}
