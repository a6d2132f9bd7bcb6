// A race's address is its invitation, then its lobby, and then the race itself.
import ../../src/races
import ./board { Board }
import ./layout { Shell }
import ./lobby_view { Lobby }

view RaceScreen(code: Text) at "/races/{code}" in Shell {
  live race = await Server.races.look(code)

  if @race.outlook is some(seen) {
    <Board sent={@race} outlook={seen}/>
  } else {
    <Lobby race={@race}/>
  }
}
