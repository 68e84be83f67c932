// Everything that one teacher has planned. Each kind of change to it has a part in planner/.
part planner/bookings, planner/calendars, planner/days_off, planner/extensions
part planner/replacements, planner/rules, planner/schools, planner/skips, planner/upgrade
part planner/zones

import error
import time { Date }
import server/store
import ./absences { Absences }
import ./backdating
import ./bells { PeriodNumber, Schedule, Slot }
import ./booking { Booking }
import ./lesson { Clash, Defeat, Lesson, Place, Reason, Status }
import ./line
import ./school { OpenDay, School }
import ./settle { Change, Facts, SchoolDay, gives_no_past_time, ids, is_on_calendar }
import ./time_off { TimeOff, is_off }
import ./timetable { Timetable, max_lessons }
import ./travel { Journey, Minutes, Travel, max_minutes }

// The schools are in order of priority, highest first, and the time off in the order it was added.
// planner/skips.stet explains `skipped`.
pub type Planner {
  pub readonly schools: List<School> = [],
  pub readonly bookings: Map<Text, Booking> = Map(),
  pub readonly timetable: Timetable = Timetable(),
  pub readonly time_off: List<TimeOff> = [],
  pub readonly skipped: Set<Text> = Set(),
}
  // No change touches the travel times, apart from these two, which say how they do.
  claim every pub method except [set_travel, remove_school] {
    identical(@timetable.travel, (old @timetable).travel)
  }

  claim every pub method except [book, extend, cancel, remove_school] {
    identical(@bookings, old @bookings)
  }

  claim every pub method except [add_time_off, remove_time_off] {
    identical(@time_off, old @time_off)
  }

  // Only a booking or an extension takes up more room.
  claim every pub method except [book, extend] {
    @timetable.lessons.size <= (old @timetable).lessons.size
  }

  // No change drops a lesson, apart from these two, which say which ones they may.
  claim every pub method except [cancel, remove_school] {
    every lesson in (old @timetable).lessons { ids(@timetable.lessons).has(lesson.id) }
  }

  // No change leaves a lesson on a closed day, or behind when its cycle slides.
  claim every pub method {
    if succeeds and (old self).follows_calendars() { @follows_calendars() }
  }

  // No change puts a lesson in time off, or leaves one there.
  claim every pub method {
    if succeeds and (old self).respects_time_off() { @respects_time_off() }
  }

pub Planner is store.Row {
  version = 2

  fn upgrade(take old: PlannerV1) -> Planner { old.upgraded() }
}

pub fn Planner.new() -> Planner {
  claim result.follows_calendars() and result.respects_time_off()

  Planner {}
}

fn Planner.school_index(self, id: Str) -> Int {
  @schools.find_where(school => school.id == id) else fail error.not_found()
}

pub fn Planner.school(self, id: Str) -> read School {
  claim succeeds == any school in @schools { school.id == id }
  claim if succeeds {
    result.id == id and any school in @schools { identical(school, result) }
  }

  @schools[@school_index(id)]
}

pub fn Planner.school_of(self, lesson: Lesson) -> read School {
  @schools.first_where(school => school.id == lesson.school)
    else panic("a school is kept as long as its lessons are")
}

pub fn Planner.booking_of(self, lesson: Lesson) -> read Booking {
  @bookings.get(lesson.booking) else panic("a booking is kept as long as its lessons are")
}

pub fn Planner.bookings_at(self, school: Str) -> List<Booking> {
  @bookings.values().filter(booking => booking.school == school)
}

fn Planner.facts(self, now: Moment, change: Change = :other) -> Facts {
  Facts(@schools, @bookings, @time_off, now, change)
}

// Fits these lessons to the planner as a change has left it, and makes them its timetable.
fn Planner.settle(
  edit self,
  lessons: [Lesson],
  travel: Travel,
  now: Moment,
  change: Change = :other,
) {
  claim @facts(now, change).is_fair(lessons, @timetable)

  settled = settle.settle(lessons, travel, @facts(now, change))
  @set_timetable(settled)
}
