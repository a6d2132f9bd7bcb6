// The chance of rain, for someone who knows that every week has the same number of wet days.
import ./courses { days_per_week, wet_days_per_week }
import ./outlook { KnownDay }

// Of `unknown` days that are all equally likely to be wet, `wet` are.
pub data Odds { wet: Int, unknown: Int }

pub fn Odds.percent(self) -> Int { (200 * @wet + @unknown) / (2 * @unknown) }

// The odds for the days of a week whose weather isn't known.
pub fn for_week(days: [KnownDay], week: Int) -> Odds {
  in_week = days[week * days_per_week..(week + 1) * days_per_week]
  Odds {
    wet: wet_days_per_week - in_week.count(day => day.weather is some(:wet)),
    unknown: in_week.count(day => day.weather is none),
  }
}

pub fn for_day(days: [KnownDay], day: Int) -> Odds {
  match days[day].weather {
    some(:wet) => Odds { wet: 1, unknown: 1 }
    some(:dry) => Odds { wet: 0, unknown: 1 }
    none => for_week(days, day / days_per_week)
  }
}
