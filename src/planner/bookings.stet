// Making and cancelling bookings.
part of planner

// This is over ten lessons on every weekday of the longest term. It's below `max_lessons`, since
// owed lessons are kept for good, and one school's mustn't fill the planner.
const max_school_lessons = 3_000

// The teacher isn't free for a booking on these dates.
pub data Busy { dates: List<Date> }

// Refuses a request for this many periods, unless it can have them all, or has some and skips the
// rest.
fn check_busy_dates(dates: [Date], periods: Int, skip_clashes: Bool) {
  if periods == 0 {
    fail error.conflict("that period doesn't come round again in those dates", code: "no_periods")
  }

  if dates.size == periods or not (skip_clashes or dates.is_empty()) { fail Busy { dates } }
}

fn check_limits(timetable: Timetable, school: Str) {
  if timetable.lessons.count(it => it.school == school) > max_school_lessons {
    fail error.conflict(
      "a school has at most {max_school_lessons} lessons",
      code: "too_many_lessons",
    )
  }

  if timetable.lessons.size > max_lessons {
    fail error.conflict("a teacher has at most {max_lessons} lessons", code: "too_many_lessons")
  }
}

// Confirms a lesson for each of the booking's periods. It never displaces another lesson, whatever
// the priorities are. With `skip_clashes`, it takes the periods that are free, if there are any.
pub fn Planner.book(edit self, booking: Booking, skip_clashes: Bool, now: Moment) {
  // It leaves the other lessons as they are, and adds only confirmed ones of its own.
  claim identical(@schools, old @schools) and has_same_other_bookings(self, old self, booking.id)
  claim (old @timetable).lessons.is_prefix_of(@timetable.lessons)
  claim succeeds == (@timetable.lessons.size > (old @timetable).lessons.size)
  claim every lesson in @timetable.lessons[(old @timetable).lessons.size..] {
    booking.asks_for(lesson, now)
  }

  // Whatever one school does, it leaves the others room in the planner.
  claim if succeeds {
    max_lessons - @timetable.lessons.count(it => it.school == booking.school) >= 2_000
  }

  wanted = booking.periods_to_come(@school(booking.school).open_days(), now)
  absences = Absences(@time_off)
  var timetable = copy @timetable, busy_dates = List<Date>()
  for done, (home, slot) in wanted {
    invariant timetable.lessons.size + busy_dates.size == @timetable.lessons.size + done

    if absences.covers(slot) or not timetable.add(booking.lesson(home, slot)) {
      busy_dates.push(slot.date)
    }
  }

  check_busy_dates(busy_dates, wanted.size, skip_clashes)
  check_limits(timetable, booking.school)
  @set_timetable(timetable)
  @bookings[booking.id] = booking
}

// Withdraws a booking's confirmed lessons that haven't started.
pub fn Planner.cancel(edit self, school: Str, id: Str, now: Moment) {
  // Every other lesson stays, and that includes the booking's owed and rebooked ones.
  claim every lesson in (old @timetable).lessons {
    ids(@timetable.lessons).has(lesson.id)
      or (lesson.booking == id and lesson.status is :confirmed(slot) and slot.starts > now)
  }

  claim @forgets_no_journey(old self, now)
  claim succeeds == ((old @bookings).get(id)?.school == school)
  claim identical(@schools, old @schools) and has_same_other_bookings(self, old self, id)
  claim @gives_no_past_time(old self, now)
  claim if succeeds { @facts(now).is_fair((old @timetable).lessons, @timetable) }

  edit booking = @bookings.get(id) else fail error.not_found()
  if booking.school != school { fail error.not_found() }
  booking.cancelled_at = booking.cancelled_at else now
  kept = @timetable.lessons.filter(lesson => {
    not (lesson.booking == id and lesson.status is :confirmed(slot) and slot.starts > now)
  })

  if not kept.any(lesson => lesson.booking == id) { @bookings.retain((other, _) => other != id) }
  @settle(kept, @timetable.travel, now)
}
