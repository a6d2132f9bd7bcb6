// A race from its start to its finish, with all of its secrets. Days are counted from 0.
//
// Each racer has a diary, with a deed for each day. A choice writes all of its days at once, so a
// diary runs ahead of today, and that part of it is the racer's secret. Diaries only grow, which is
// why a sleep can't be shortened. Positions aren't saved, but follow from the diaries and the
// weather.
import ../share/moves { Choice, Deed }
import ../share/outlook { KnownDay, Lane, Outlook }
import ./season { Day }

pub type Game { finish: Int, days: List<Day>, diaries: List<List<Deed>>, pub readonly today: Size }
  claim @today <= @days.size
  // No day has passed without everyone's deed, and nobody has plans beyond the season.
  claim every diary in @diaries { @today <= diary.size <= @days.size }

pub type Refusal = race_is_over | already_committed | outlasts_season

pub fn Game.new(finish: Int, take days: List<Day>, racer_count: Size) -> Game {
  Game { finish, days, diaries: List.filled(racer_count, List<Deed>()), today: 0 }
}

pub fn Game.racer_count(self) -> Size { @diaries.size }

pub fn Game.is_over(self) -> Bool {
  weather = @days[..@today].map(day => day.weather)
  @today == @days.size
    or @diaries.any(diary => moves.position_after(diary[..@today], weather) >= @finish)
}

// Whether today can't pass until this racer has chosen.
pub fn Game.is_waiting_for(self, seat: Int) -> Bool {
  not @is_over() and @diaries[seat].size == @today
}

// Commits a racer to their choice. Days then pass until someone has a choice to make.
pub fn Game.choose(edit self, seat: Int, choice: Choice) {
  if @is_over() { fail Refusal.race_is_over }
  if @diaries[seat].size > @today { fail Refusal.already_committed }
  if @today + choice.days_asleep() >= @days.size { fail Refusal.outlasts_season }

  @diaries[seat].append(choice.deeds())
  while not @is_over() and @diaries.all(diary => diary.size > @today) { @today += 1 }
}

// This is the only way to see the weather or the diaries.
pub fn Game.outlook(self, seat: Int) -> Outlook {
  is_over = @is_over()
  Outlook {
    seat,
    finish: @finish,
    today: @today,
    is_over,
    days: List.filled_by(@days.size, number => {
      day = @days[number]
      is_open = is_over or day.glimpsed_by == seat
      KnownDay {
        weather: if is_open or number < @today { day.weather } else { none },
        glimpsed_by: if is_open { day.glimpsed_by } else { none },
      }
    }),
    lanes: @diaries.map(diary => Lane {
      deeds: diary[..@today],
      is_committed: diary.size > @today,
    }),
    plan: @diaries[seat][@today..],
  }
}
