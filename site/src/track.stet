// The course, with a lane for each racer.
import icons { Icon }
import ../../share/moves { Deed }
import ../../share/outlook { Outlook }
import ../../src/races { Racer }
import ./tardigrade { Tardigrade }
import ./words

pub view Track(racers: List<Racer>, seen: Outlook) {
  <ol class="lanes" aria-label="The course">
    for racer in racers { <LaneRow racer={racer} seen={seen}/> }
  </ol>
}

view LaneRow(racer: Racer, seen: Outlook) {
  live position = seen.position(racer.seat)
  live change = if seen.today == 0 { 0 } else { seen.change_on(racer.seat, seen.today - 1) }

  <li class="lane seat-{racer.seat}" class.mine={racer.is_me}>
    <div class="who">
      <span class="name">
        <strong>{racer.name}</strong>
        if tag(racer) is some(text) { <span class="tag">{text}</span> }
      </span>
      <small class="doing">{status(seen, racer.seat)}</small>
    </div>
    <div class="path">
      for step in 0..seen.finish key step {
        <i
          class="mark"
          class.passed={step <= @position}
          class.fifth={step % 5 == 0}
          style.left="{along(seen, step)}%"
        ></i>
      }
      <span class="goal"><Icon name={icons.droplet}/></span>
      <div class="pawn" style.left="{along(seen, @position)}%">
        <Tardigrade
          seat={racer.seat}
          pose={if is_curled(seen, racer.seat) { :curled } else { :awake }}
        />
        if @change != 0 {
          <b class="change" class.back={@change < 0} key={seen.today}>{words.signed(@change)}</b>
        }
      </div>
    </div>
    <span class="score"><b>{@position}</b><small>"/{seen.finish}"</small></span>
  </li>
}

// How far along the lane a position is drawn, in percent.
fn along(seen: Outlook, position: Int) -> F64 {
  100.0 * F64(min(position, seen.finish)) / F64(seen.finish)
}

fn tag(racer: Racer) -> Str? {
  match racer.kind {
    :wild => "wild"
    :left => "left"
    :person => if racer.is_me { "you" } else { none }
  }
}

// How many days a racer has slept so far, which is 0 if they're awake.
fn days_slept(deeds: [Deed]) -> Int {
  deeds.size - 1 - (deeds.find_last_where(deed => deed is not :sleep) else -1)
}

fn is_curled(seen: Outlook, seat: Int) -> Bool {
  days_slept(seen.lanes[seat].deeds) > 0 or (seat == seen.seat and seen.plan.first() == :sleep)
}

fn status(seen: Outlook, seat: Int) -> Text {
  lane = seen.lanes[seat]
  slept = days_slept(lane.deeds)
  if seen.is_over {
    return if slept > 0 { "Asleep at the end" } else { "Awake at the end" }
  }

  if seat == seen.seat and seen.plan.last() != :walk and seen.settling_day() is some(day) {
    return "Wakes on {words.day_name(day)}"
  }

  if slept > 0 { return "Has slept {words.days(slept)}" }
  if lane.is_committed { "Has chosen" } else { "Choosing…" }
}
