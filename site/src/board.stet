// The screen of a race or a cup that has started.
import ../../share/outlook { Outlook }
import ../../src/races { RaceView }
import ./chatter_view { Chatter }
import ./cup_tabs { CupHeading, CupTabs }
import ./held_result { result_hold }
import ./leave_footer { LeaveFooter }
import ./round_view { LatestRound }
import ./words

// A cup's next race starts its tabs afresh, but not the chatter, so a half-typed remark stays.
pub view Board(sent: RaceView, outlook: Outlook) {
  live hold = result_hold(sent, outlook)
  live race = @hold.race

  <title>{words.title(@race.is_waiting_for_me())}</title>
  <main class="board" class.cup={@race.format.is_cup()}>
    if @race.latest_round == 0 {
      if @race.format.is_cup() { <CupHeading round={0} format={@race.format}/> }
      <LatestRound hold={@hold}/>
    } else {
      <CupTabs key={@race.latest_round} hold={@hold}/>
    }
    <Chatter code={@race.code} racers={@race.racers}/>
    <LeaveFooter race={@race}/>
  </main>
}
