// The first screen has the person's races and their record, and ways into another race.
import calls
import locale
import router
import widgets/relative_time { RelativeTime }
import ../../share/race_code
import ../../src/home { Summary }
import ./host_form { HostForm }
import ./layout { Shell }
import ./record_view { RecordView }
import ./tardigrade { Tardigrade }
import ./words

view HomeScreen() at "/" in Shell {
  live races = await Server.home.list()
  live record = await Server.home.record()

  <title>{words.title(@races.any(it => it.progress is :your_move(_, _) | :your_break(_)))}</title>
  <main class="home">
    <div class="stack">
      <h1>"Your races"</h1>
      if @races.is_empty() {
        <div class="empty">
          <Tardigrade seat={0} pose={:curled}/>
          <p>"You aren't in any races yet."</p>
          <p>"Host one for your friends, or for a few wild tardigrades if nobody is awake."</p>
        </div>
      }
      <ul class="races">
        for race in @races { <RaceRow race={race}/> }
      </ul>
      if @record.races > 0 { <RecordView record={@record}/> }
    </div>
    <div class="stack">
      <HostForm/>
      <CodeForm/>
    </div>
  </main>
}

view RaceRow(race: Summary) {
  live seat = race.racers.find_where(it => it.is_me) else panic("it's one of their races")
  live rivals = race.racers.filter(it => not it.is_me).map(it => it.name)

  <li>
    <a class="card" href="/races/{race.code}">
      <Tardigrade
        seat={@seat}
        pose={if race.progress is :waiting(_) | :waiting_in_break { :curled } else { :awake }}
      />
      <span class="about">
        <strong>
          if @rivals.is_empty() { "No rivals yet" } else { "Against {locale.list(@rivals)}" }
        </strong>
        <small class="muted">
          if race.format.is_cup() { "{about_cup(race)} · " }
          {race.course.title}
          match race.progress {
            :gathering => {}
            :your_move(day, _) | :waiting(day) => ", {words.day_name(day)}"
            :your_break(_) | :waiting_in_break => ", on a break"
            :finished(at, _) => {
              ", "
              <RelativeTime at={at} is_past={true}/>
            }
          }
        </small>
      </span>
      match race.progress {
        :your_move(_, _) => <span class="badge primary">"Your move"</span>
        :your_break(_) => <span class="badge primary">"Ready?"</span>
        :gathering => <span class="badge">"Gathering"</span>
        :waiting(_) | :waiting_in_break => <span class="badge">"Waiting"</span>
        :finished(_, place) => <span class="badge" class.warning={place == 1}>
          {words.ordinal(place)}
        </span>
      }
    </a>
  </li>
}

fn about_cup(race: Summary) -> Text {
  if race.progress is :gathering | :finished(_, _) { return race.format.title }
  words.race_name(race.round, race.format)
}

view CodeForm() {
  fn open(code: Text) {
    found = race_code.read(code)
      else fail calls.invalid("A code has eight letters and digits, like WH9J-22Z8.", field: "code")
    router.push("/races/{found}")
  }

  <form class="card" on.submit={open(form)}>
    <h2>"Join a friend's race"</h2>
    <div class="row">
      <div>
        <input
          name="code"
          aria-label="Race code"
          placeholder="Race code"
          autocomplete="off"
          required
        />
      </div>
      <button>"Find it"</button>
    </div>
  </form>
}
