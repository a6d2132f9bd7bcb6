// The first screen has the person's races, and a form to host another.
import widgets/relative_time { RelativeTime }
import ../../src/home { Summary }
import ./host_form { HostForm }
import ./layout { Shell }

view HomeScreen() at "/" in Shell {
  live races = await Server.home.races()

  <main class="flow">
    <h1>"Your races"</h1>
    if @races.is_empty() {
      <p class="empty">"You aren't in any races yet."</p>
    }
    <ul class="list races">
      for race in @races { <RaceRow race={race}/> }
    </ul>
    <HostForm/>
  </main>
}

view RaceRow(race: Summary) {
  <li>
    <strong>{race.course.title}</strong>
    <small><RelativeTime at={race.opened_at} is_past={true}/></small>
  </li>
}
