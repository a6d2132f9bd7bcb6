// A race that hasn't started: its racers, its invitation, and the host's buttons.
import calls { Seen }
import icons { Icon }
import router
import widgets/dialog
import widgets/toasts
import ../../share/courses { max_racers, min_racers }
import ../../share/race_code
import ../../src/lobby
import ../../src/races { RaceView, Racer }
import ../../src/turns
import ./chatter_view { Chatter }
import ./tardigrade { Tardigrade }

pub view Lobby(race: RaceView) {
  live host_name = race.racers.first_where(it => it.is_host)?.name else ""

  <main class="flow">
    <header>
      <hgroup>
        <h1>"{@host_name}'s {race.format.noun} over {race.course.title}"</h1>
        <p>
          "{race.course.finish} steps in a {race.course.weeks}-week season, with {race.pace.title} for each choice"
        </p>
        <p>
          <strong>{race.format.title}</strong>
          if race.format.is_cup() { ": whoever joins is in all of its races" }
        </p>
      </hgroup>
    </header>
    <ul class="seats" aria-label="Racers">
      for racer in race.racers { <Seat race={race} racer={racer}/> }
      for seat in race.racers.size..max_racers key seat { <li class="free">"Free seat"</li> }
    </ul>
    <div class="columns">
      <div class="card stack">
        match race.standing {
          :host => <ForHost race={race}/>
          :racer => <ForRacer race={race} host_name={@host_name}/>
          :outsider => <ForOutsider race={race}/>
        }
      </div>
      if race.standing is not :outsider { <Invitation code={race.code}/> }
    </div>
    if race.standing is not :outsider { <Chatter code={race.code} racers={race.racers}/> }
  </main>
}

view Seat(race: RaceView, racer: Racer) {
  action remove() {
    skip if running

    detail = "They won't be able to join this race again."
    if racer.kind is :wild
        or await dialog.confirm(
          "Remove {racer.name}?",
          detail,
          accept: "Remove",
          is_destructive: true,
        ) {
      await Server.lobby.remove(race.code, racer.id)
    }
  }

  <li class="taken seat-{racer.seat}">
    <Tardigrade seat={racer.seat}/>
    <strong>{racer.name}</strong>
    <small>{caption(racer)}</small>
    if race.standing is :host and not racer.is_host {
      <button class="icon ghost small" aria-label="Remove {racer.name}" on.click={remove()}>
        <Icon name={icons.x}/>
      </button>
    }
  </li>
}

fn caption(racer: Racer) -> Str {
  if racer.kind is :wild { return "Wild" }
  if racer.is_host {
    return if racer.is_me { "You, the host" } else { "Host" }
  }

  if racer.is_me { "You" } else { "Friend" }
}

view ForHost(race: RaceView) {
  action start() {
    skip if running

    // allow(unchecked-edit): The host is watching the seats fill.
    await Server.turns.start(race.code, Seen.of(race.racers.map(it => it.id)))
  }

  action call_off() {
    skip if running

    if await dialog.confirm(
      "Call off this {race.format.noun}?",
      accept: "Call it off",
      is_destructive: true,
    ) {
      await Server.lobby.call_off(race.code)
      router.replace("/")
    }
  }

  <h2>"Gather your rivals"</h2>
  <p class="muted">
    "Invite friends, or add wild tardigrades. They play by instinct, and know no more than you would."
  </p>
  <div class="row">
    <button class="primary" disabled={race.racers.size < min_racers} on.click={start()}>
      "Start the {race.format.noun}"
    </button>
    if race.racers.size < max_racers {
      <button on.click={await Server.lobby.add_wild(race.code)}>"Add a wild one"</button>
    }
    <button class="ghost end" on.click={call_off()}>"Call off"</button>
  </div>
}

view ForRacer(race: RaceView, host_name: Str) {
  <h2>"You're in"</h2>
  <p class="muted">"The {race.format.noun} will begin here as soon as {host_name} starts it."</p>
  <div class="row">
    <button on.click={await Server.lobby.leave(race.code)}>"Leave the {race.format.noun}"</button>
  </div>
}

view ForOutsider(race: RaceView) {
  if race.is_removed {
    <h2>"You can't join"</h2>
    <p class="muted">"The host has removed you from this race."</p>
  } else if race.racers.size < max_racers {
    <h2>"You're invited"</h2>
    <p class="muted">"Take a seat before the host starts the weather."</p>
    <div class="row">
      <button class="primary" on.click={await Server.lobby.join(race.code)}>
        "Join the {race.format.noun}"
      </button>
    </div>
  } else {
    <h2>"This race is full"</h2>
    <p class="muted">"If someone leaves, you can have their seat."</p>
  }
}

view Invitation(code: Str) {
  action copy_link() {
    skip if running

    if await Clipboard.write(Window.address()) {
      toasts.show("The link is copied.", kind: :success)
    } else {
      toasts.show("This browser wouldn't copy it. Send them this page's address.", kind: :error)
    }
  }

  <div class="card stack">
    <h2>"Invite friends"</h2>
    <p class="muted">"Anyone who has this code, or the link, can join until the race starts."</p>
    <div class="row">
      <span class="code">{race_code.spelled(code)}</span>
      <button class="end" on.click={copy_link()}><Icon name={icons.link}/>"Copy the link"</button>
    </div>
  </div>
}
