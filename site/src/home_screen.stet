// The first screen has the person's races, and a form to host another.
import calls
import router
import widgets/relative_time { RelativeTime }
import ../../share/race_code
import ../../src/home { Summary }
import ./host_form { HostForm }
import ./layout { Shell }

view HomeScreen() at "/" in Shell {
  live races = await Server.home.races()

  <main class="flow">
    <h1>"Your races"</h1>
    if @races.is_empty() {
      <p class="empty">"You aren't in any races yet."</p>
    }
    <ul class="list races">
      for race in @races { <RaceRow race={race}/> }
    </ul>
    <HostForm/>
    <CodeForm/>
  </main>
}

view RaceRow(race: Summary) {
  <li>
    <a href="/races/{race.code}"><strong>{race.course.title}</strong></a>
    <small><RelativeTime at={race.opened_at} is_past={true}/></small>
  </li>
}

view CodeForm() {
  fn open(code: Text) {
    found = race_code.read(code)
      else fail calls.invalid("A code has eight letters and digits, like WH9J-22Z8.", field: "code")
    router.push("/races/{found}")
  }

  <form class="card" on.submit={open(form)}>
    <h2>"Join a friend's race"</h2>
    <div class="row">
      <div>
        <input
          name="code"
          aria-label="Race code"
          placeholder="Race code"
          autocomplete="off"
          required
        />
      </div>
      <button>"Find it"</button>
    </div>
  </form>
}
