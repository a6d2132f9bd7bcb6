// A race's address is its invitation, then its lobby, and then the race itself.
import ../../src/races
import ./board { Board }
import ./break_view
import ./layout { Shell }
import ./lobby_view { Lobby }
import ./words

view RaceScreen(code: Text) at "/races/{code}" in Shell {
  live race = await Server.races.look(code)
  live is_wanted =
    @race.outlook?.is_my_turn() == true or break_view.awaited(@race).any(it => it.is_me)

  <title>{words.title(@is_wanted)}</title>
  if @race.outlook is some(seen) {
    <Board race={@race} latest={seen}/>
  } else {
    <Lobby race={@race}/>
  }
}
