// A race from its start to its finish, with all of its secrets. Days are counted from 0.
//
// Each racer has a diary, with a deed for each day. A choice writes all of its days at once, so a
// diary runs ahead of today, and that part of it is the racer's secret. Diaries only grow, which is
// why a sleep can't be shortened. Positions aren't saved, but follow from the diaries and the
// weather.
import server/store
import ../share/courses { Course }
import ../share/moves { Choice, Deed, Weather }
import ../share/outlook { KnownDay, Lane, Outlook }
import ./season { Day }

pub type Game { finish: Int, days: List<Day>, diaries: List<List<Deed>>, pub readonly today: Size }
  claim @today <= @days.size
  // No day has passed without everyone's deed, and nobody has plans beyond the season.
  claim every diary in @diaries { @today <= diary.size <= @days.size }
  // Nothing carries a race past a day on which someone reached the finish.
  claim every method {
    every day_count in old @today..@today { not @has_finisher_after(day_count) }
  }

pub Game is store.Row

pub type Refusal = race_is_over | already_committed | outlasts_season

pub fn Game.new(finish: Int, take days: List<Day>, racer_count: Size) -> Game {
  Game { finish, days, diaries: List.filled(racer_count, List<Deed>()), today: 0 }
}

pub fn Game.racer_count(self) -> Size { @diaries.size }

pub fn Game.fits(self, course: Course) -> Bool {
  @finish == course.finish and @days.size == 7 * course.weeks
}

fn Game.weather_so_far(self) -> List<Weather> { @days[..@today].map(day => day.weather) }
fn Game.deeds_so_far(self) -> List<List<Deed>> { @diaries.map(diary => copy diary[..@today]) }

fn has_anyone_finished(diaries: [List<Deed>], weather: [Weather], finish: Int) -> Bool {
  diaries.any(deeds => moves.position_after(deeds, weather) >= finish)
}

// Where the spec puts the racer who has this diary, once this many days have passed.
spec fn steps_after(diary: [Deed], days: [Day], day_count: Int) -> Int {
  if not 0 <= day_count <= min(diary.size, days.size) { return 0 }
  moves.steps_from_start(diary[..day_count], days[..day_count].map(day => day.weather))
}

spec fn Game.has_finisher_after(self, day_count: Int) -> Bool {
  any diary in @diaries { steps_after(diary, @days, day_count) >= @finish }
}

pub spec fn Game.has_ended(self) -> Bool { @today == @days.size or @has_finisher_after(@today) }

pub fn Game.is_over(self) -> Bool {
  claim result == @has_ended()

  @today == @days.size or has_anyone_finished(@deeds_so_far(), @weather_so_far(), @finish)
}

// Each seat's steps so far, counting any that are past the finish.
pub fn Game.positions(self) -> List<Int> {
  claim result == @diaries.map(diary => steps_after(diary, @days, @today))

  weather = @weather_so_far()
  @deeds_so_far().map(deeds => Int(moves.position_after(deeds, weather)))
}

// Each seat's place. It goes only by the days that have passed.
pub fn Game.places(self) -> List<Int> {
  spec positions = @diaries.map(diary => steps_after(diary, @days, @today))
  claim result.size == positions.size
  claim every seat, position in positions {
    result[seat] == 1 + positions.count(other => other > position)
  }

  moves.places(@positions())
}

// Whether today can't pass until this racer has chosen.
pub fn Game.is_waiting_for(self, seat: Int) -> Bool {
  claim result == (@refusal_for(seat, :walk) is none)

  not @is_over() and @diaries[seat].size == @today
}

// Whoever is awake can make any choice that fits in the season, and nobody else can make one.
pub spec fn Game.refusal_for(self, seat: Int, choice: Choice) -> Refusal? {
  if @has_ended() { return :race_is_over }
  if 0 <= seat < @diaries.size and @diaries[seat].size != @today { return :already_committed }
  settling_day = if choice is :sleep(days) { @today + days } else { @today }
  if settling_day < @days.size { none } else { :outlasts_season }
}

// Commits a racer to their choice. Days then pass until someone has a choice to make.
pub fn Game.choose(edit self, seat: Int, choice: Choice) {
  claim succeeds == ((old self).refusal_for(seat, choice) is none)
  claim if fails refusal {
    @refusal_for(seat, choice) == refusal and identical(self, old self)
  }

  // It adds just that choice to that racer's diary.
  claim if succeeds { @diaries[seat] == old @diaries[seat] + choice.deeds() }
  claim every other in 0..@diaries.size { other == seat or @diaries[other] == old @diaries[other] }
  claim @follows(old self)

  // The race never stops on a day when everyone is asleep.
  claim if succeeds { @is_over() or @diaries.any(diary => diary.size == @today) }

  if @is_over() { fail Refusal.race_is_over }
  if @diaries[seat].size > @today { fail Refusal.already_committed }
  if @today + choice.days_asleep() >= @days.size { fail Refusal.outlasts_season }

  @diaries[seat].append(choice.deeds())
  while not @is_over() and @diaries.all(diary => diary.size > @today) { @today += 1 }
}

// Whether this game could have come from an earlier one. The weather and the glimpses are the same,
// nothing has been taken back, and if the race was over then nothing has changed at all.
pub fn Game.follows(self, earlier: Game) -> Bool {
  if earlier.is_over() { return self == earlier }
  if @finish != earlier.finish or @days != earlier.days or @today < earlier.today { return false }
  if @diaries.size != earlier.diaries.size { return false }
  every seat, was in earlier.diaries {
    was.size <= @diaries[seat].size and @diaries[seat][..was.size] == was
  }
}

// This gives away the length of a sleep, so it's only for the rules.
pub fn Game.diary(self, seat: Int) -> [Deed] {
  if 0 <= seat < @diaries.size { @diaries[seat] } else { [] }
}

// The game with all that was done or planned from this day on left out.
pub fn Game.up_to(self, day: Size) -> Game {
  require day <= @today

  Game {
    finish: @finish,
    days: @days,
    diaries: @diaries.map(diary => copy diary[..day]),
    today: day,
  }
}

// Playing on doesn't change how things stood on an earlier day.
pub proof fn keeps_the_past(earlier: Game, later: Game, day: Size) {
  require later.follows(earlier) and day <= earlier.today
  claim if earlier.up_to(day) returns was and later.up_to(day) returns now { identical(was, now) }
}

// All that a racer may know.
pub fn Game.outlook(self, seat: Int) -> Outlook {
  // They're told the true weather of each day that has passed or that they glimpsed, and of every
  // day once the race is over.
  claim result.days.size == @days.size
  claim every number, day in @days {
    is_told = number < @today or day.glimpsed_by == seat or result.is_over
    result.days[number].weather == if is_told { some(day.weather) } else { none }
  }

  claim result.is_over == @has_ended()

  // They're told all that has been done so far, and their own plan.
  claim result.today == @today and result.lanes.size == @diaries.size
  claim every rival, diary in @diaries { result.lanes[rival].deeds == diary[..@today] }
  claim result.lanes[seat].deeds + result.plan == @diaries[seat]

  is_over = @is_over()
  Outlook {
    seat,
    finish: @finish,
    today: @today,
    is_over,
    days: List.filled_by(@days.size, number => {
      day = @days[number]
      is_open = is_over or day.glimpsed_by == seat
      KnownDay {
        weather: if is_open or number < @today { day.weather } else { none },
        glimpsed_by: if is_open { day.glimpsed_by } else { none },
      }
    }),
    lanes: @diaries.map(diary => Lane {
      deeds: diary[..@today],
      is_committed: diary.size > @today,
    }),
    plan: @diaries[seat][@today..],
  }
}

// Every racer is shown the same track, and it's the one that decides the race.
pub proof fn shows_true_positions(played: Game, seat: Int, rival: Int) {
  require 0 <= seat < played.diaries.size and 0 <= rival < played.diaries.size
  claim if played.outlook(seat) returns seen and seen.position(rival) returns position {
    position == steps_after(played.diaries[rival], played.days, played.today)
  }
}

// The bet that a reader is given for the day of a choice is just that choice. `choose` claims to
// write a diary as this requires, and `follows` keeps it so.
pub proof fn gives_true_bets(played: Game, reader: Int, seat: Int, day: Size, choice: Choice) {
  require 0 <= reader < played.diaries.size and 0 <= seat < played.diaries.size
  require day < played.today and day + choice.deeds().size <= played.diaries[seat].size
  require played.diaries[seat][day..day + choice.deeds().size] == choice.deeds()
  claim if played.outlook(reader) returns seen and seen.bet_made_on(seat, day) returns some(bet) {
    choice == :sleep(bet.days)
      and bet.waking_day == day + bet.days
      and bet.is_glimpsed == (played.days[day + bet.days].glimpsed_by == seat)
  }

  // Every sleep has one once the race is over, unless it's a rival's that never ended.
  claim if played.outlook(reader) returns seen and seen.bet_made_on(seat, day) returns given {
    (given is not none)
      == (played.has_ended()
        and choice is :sleep(days)
        and (seat == reader or day + days < played.today))
  }
}

// ## Secrets

// Whether two games differ only in what's secret from this racer. What their rivals have committed
// to always is. Until the race is over, so are the coming days that they haven't glimpsed, and who
// has glimpsed the others.
pub spec fn differ_only_in_secrets(one: Game, other: Game, seat: Int) -> Bool {
  0 <= seat < one.diaries.size
    and one.finish == other.finish
    and one.today == other.today
    and one.days.size == other.days.size
    and one.diaries.size == other.diaries.size
    and one.diaries[seat] == other.diaries[seat]
    and (not one.has_ended() or one.days == other.days)
    and every number, day in one.days {
      twin = other.days[number]
      (day.glimpsed_by == seat) == (twin.glimpsed_by == seat)
        and (day.weather == twin.weather or (number >= one.today and day.glimpsed_by != seat))
    }
    and every rival, diary in one.diaries {
      twin = other.diaries[rival]
      diary[..one.today] == twin[..one.today]
        and (diary.size > one.today) == (twin.size > one.today)
    }
}

// During a race and after it, a racer is shown the same whatever those secrets are.
pub proof fn keeps_secrets(one: Game, other: Game, seat: Int) {
  require differ_only_in_secrets(one, other, seat)
  claim if one.outlook(seat) returns seen and other.outlook(seat) returns twin { seen == twin }
  claim every choice: Choice {
    one.refusal_for(seat, choice) == other.refusal_for(seat, choice)
  }

  // The games have the same past, so either both are over or neither is.
  prove one.weather_so_far() == other.weather_so_far()
  prove one.deeds_so_far() == other.deeds_so_far()
}
