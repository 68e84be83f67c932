// What replies show. These have their own types, so that a field that's added to a stored type
// isn't sent by accident.
import json { Json }
import time { Date }
import ./booking { Booking }
import ./calendar { Policy }
import ./planner { Planner }
import ./school { School }

pub data SchoolView is Json {
  id: Text,
  name: Text,
  time_zone: Text,
  on_closure: Policy,
  closures: List<Date>,
}

pub fn school_view(school: School) -> SchoolView {
  SchoolView {
    id: school.id,
    name: school.name,
    time_zone: school.time_zone,
    on_closure: school.calendar.policy,
    closures: school.calendar.days.filter(day => day.is_closed).map(day => day.date),
  }
}

pub data PeriodView is Json { period: Int, starts: Moment, ends: Moment }
pub data DayView is Json { date: Date, cycle_day: Text, periods: List<PeriodView> }

pub fn day_views(school: School) -> List<DayView> {
  school.open_days().map(day => {
    periods = day.periods.map(it => {
      PeriodView { period: it.number, starts: it.slot.starts, ends: it.slot.ends }
    })

    DayView { date: day.date, cycle_day: day.cycle_day, periods }
  })
}

// `uncovered` is the dates still to come on which the booking's period has no lesson, because the
// teacher wasn't free or the cycle has slid since.
pub data BookingView is Json {
  id: Text,
  title: Text,
  cycle_day: Text,
  period: Int,
  from: Date,
  until: Date,
  uncovered: List<Date>,
}

// The bookings have to be this school's.
pub fn booking_views(
  planner: Planner,
  school: Str,
  bookings: [Booking],
  now: Moment,
) -> List<BookingView> {
  days = planner.school(school).open_days()
  booked = Set.of(planner.timetable.lessons.filter(it => it.school == school).map(it => it.home))
  bookings.map(booking => {
    Booking { id, title, cycle_day, period, from, until, .. } = booking
    uncovered = booking.periods_to_come(days, now).filter_map(((place, slot)) => {
      if booked.has(place) { none } else { slot.date }
    })

    BookingView { id, title, cycle_day, period, from, until, uncovered }
  })
}
