// What replies show. These have their own types, so that a field that's added to a stored type
// isn't sent by accident.
import json { Json }
import time { Date }
import ./bells { Slot }
import ./booking { Booking }
import ./calendar { Calendar, Policy, Weekday }
import ./lesson { Lesson, Reason, Status }
import ./planner { Offer, Planner }
import ./school { School }
import ./time_off { TimeOff }

pub data SchoolView is Json {
  id: Text,
  name: Text,
  time_zone: Text,
  on_closure: Policy,
  closures: List<Date>,
}

pub fn school_view(school: School) -> SchoolView {
  SchoolView {
    id: school.id,
    name: school.name,
    time_zone: school.time_zone,
    on_closure: school.calendar.policy,
    closures: school.calendar.days.filter(day => day.is_closed).map(day => day.date),
  }
}

pub data PeriodView is Json { period: Int, starts: Moment, ends: Moment }
pub data DayView is Json { date: Date, cycle_day: Text, periods: List<PeriodView> }

pub fn day_views(school: School) -> List<DayView> {
  school.open_days().map(day => {
    periods = day.periods.map(it => {
      PeriodView { period: it.number, starts: it.slot.starts, ends: it.slot.ends }
    })

    DayView { date: day.date, cycle_day: day.cycle_day, periods }
  })
}

// `uncovered` is the dates still to come that the school may yet have to book: those on which the
// booking's period isn't one of `Planner.covered_periods`.
pub data BookingView is Json {
  id: Text,
  title: Text,
  cycle_day: Text,
  period: Int,
  from: Date,
  until: Date,
  cancelled_at: Moment?,
  uncovered: List<Date>,
}

// The bookings have to be this school's.
pub fn booking_views(
  planner: Planner,
  school: Str,
  bookings: [Booking],
  now: Moment,
) -> List<BookingView> {
  days = planner.school(school).open_days()
  covered = planner.covered_periods(school, days)
  bookings.map(booking => {
    Booking { id, title, cycle_day, period, from, until, cancelled_at, .. } = booking
    uncovered = booking.periods_to_come(days, now).filter_map(((place, slot)) => {
      if covered.has(place) { none } else { slot.date }
    })

    BookingView { id, title, cycle_day, period, from, until, cancelled_at, uncovered }
  })
}

pub data TimeView is Json { date: Date, starts: Moment, ends: Moment }

fn time_view(slot: Slot) -> TimeView {
  TimeView { date: slot.date, starts: slot.starts, ends: slot.ends }
}

pub type StatusName = confirmed | rebooked | owed

pub fn status_name(status: Status) -> StatusName {
  match status {
    :confirmed(_) => :confirmed
    :rebooked(_, _) => :rebooked
    :owed(_, _) => :owed
  }
}

// Why a lesson is owed. For a clash or time off, `wanted` is the time that it couldn't have.
pub data OwedView is Json {
  reason: Text,
  lost: TimeView,
  wanted: TimeView? = none,
  gave_way_to: Text? = none,
}

// A secretary is only told that the teacher is busy.
pub fn OwedView.for_secretary(self) -> OwedView {
  OwedView {
    ..self,
    reason: if @reason == "time_off" { "clash" } else { @reason },
    gave_way_to: none,
  }
}

fn owed_view(reason: Reason, lost_slot: Slot) -> OwedView {
  lost = time_view(lost_slot)
  match reason {
    :closed => OwedView { reason: "closed", lost }
    :past_term => OwedView { reason: "past_term", lost }
    :no_such_period => OwedView { reason: "no_such_period", lost }
    :outside_booking => OwedView { reason: "outside_booking", lost }
    :too_late => OwedView { reason: "too_late", lost }
    :clash(clash) => OwedView {
      reason: "clash",
      lost,
      wanted: time_view(clash.wanted),
      gave_way_to: clash.with_lesson,
    }
    :time_off(wanted, entry) => OwedView {
      reason: "time_off",
      lost,
      wanted: time_view(wanted),
      gave_way_to: entry,
    }
  }
}

// A rebooked lesson has its replacement's cycle day and period.
pub data LessonView is Json {
  id: Text,
  school: Text,
  booking: Text,
  title: Text,
  status: StatusName,
  cycle_day: Text,
  period: Int,
  time: TimeView?,
  owed: OwedView?,
}

pub fn lesson_view(planner: Planner, lesson: Lesson) -> LessonView {
  status = lesson.status
  place = lesson.place()
  LessonView {
    id: lesson.id,
    school: lesson.school,
    booking: lesson.booking,
    title: planner.booking_of(lesson).title,
    status: status_name(status),
    cycle_day: planner.school_of(lesson).calendar.cycle_day(place.turn),
    period: place.period,
    time: status.slot().map(slot => time_view(slot)),
    owed: if status is :owed(reason, lost) { owed_view(reason, lost) } else { none },
  }
}

// Returns them from the earliest to the latest.
pub fn lesson_views(planner: Planner, lessons: [Lesson]) -> List<LessonView> {
  lessons.sorted_by(it => it.status.listed_at().starts).map(it => lesson_view(planner, it))
}

pub data OfferView is Json {
  date: Date,
  period: Int,
  cycle_day: Text,
  starts: Moment,
  ends: Moment,
}

pub fn offer_view(calendar: Calendar, offer: Offer) -> OfferView {
  Slot { date, starts, ends } = offer.slot
  cycle_day = calendar.cycle_day(offer.place.turn)
  OfferView { date, period: offer.place.period, cycle_day, starts, ends }
}

pub data TimeOffView is Json {
  id: Text,
  time_zone: Text,
  from: Date,
  until: Date,
  weekdays: List<Weekday>?,
  starts: Text?,
  ends: Text?,
  note: Text?,
}

pub fn time_off_view(entry: TimeOff) -> TimeOffView {
  TimeOff { id, time_zone, from, until, weekdays, starts, ends, note } = entry
  TimeOffView { id, time_zone, from, until, weekdays, starts, ends, note }
}
