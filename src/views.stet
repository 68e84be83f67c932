// What replies show. These have their own types, so that a field that's added to a stored type
// isn't sent by accident.
import json { Json }
import time { Date }
import ./calendar { Policy }
import ./school { School }

pub data SchoolView is Json {
  id: Text,
  name: Text,
  time_zone: Text,
  on_closure: Policy,
  closures: List<Date>,
}

pub fn school_view(school: School) -> SchoolView {
  SchoolView {
    id: school.id,
    name: school.name,
    time_zone: school.time_zone,
    on_closure: school.calendar.policy,
    closures: school.calendar.days.filter(day => day.is_closed).map(day => day.date),
  }
}

pub data PeriodView is Json { period: Int, starts: Moment, ends: Moment }
pub data DayView is Json { date: Date, cycle_day: Text, periods: List<PeriodView> }

pub fn day_views(school: School) -> List<DayView> {
  school.open_days().map(day => {
    periods = day.periods.map(it => {
      PeriodView { period: it.number, starts: it.slot.starts, ends: it.slot.ends }
    })

    DayView { date: day.date, cycle_day: day.cycle_day, periods }
  })
}
