// Giving a booking a later last date.
part of planner

// Gives a booking a later `until`, and takes its periods on the dates that this adds, as `book`
// would. Some of its lessons may have slid to those periods.
pub fn Planner.extend(
  edit self,
  school: Str,
  id: Str,
  until: Date,
  skip_clashes: Bool,
  now: Moment,
) {
  claim if fails { identical(self, old self) }
  claim identical(@schools, old @schools) and has_same_other_bookings(self, old self, id)
  claim if succeeds {
    (old @bookings).get(id) is some(before)
      and @bookings.get(id) is some(after)
      and before.school == school
      and before.cancelled_at is none
      and before.until < until
      and after == Booking { ..before, until }
  }

  // It books nothing outside the dates that it adds, and takes no lesson's time away.
  claim (old @timetable).lessons.size <= @timetable.lessons.size
  claim if (old @bookings).get(id) is some(before) {
    every i, lesson in @timetable.lessons {
      before.allows_extension(until, (old @timetable).lessons.get(i), lesson, now)
    }
  }

  claim if succeeds {
    @timetable.lessons.size <= 5_000
      and @timetable.lessons.count(it => it.school == school) <= 3_000
  }

  was = @extendable_booking(school, id, until)
  booking = Booking { ..copy was, until }
  added = booking.periods_to_come(@school(school).open_days(), now)
    .filter(((_, slot)) => slot.date > was.until)
  absences = Absences(@time_off)
  var timetable = copy @timetable, busy_dates = List<Date>()
  for (home, slot) in added {
    invariant @may_hold(timetable.lessons)
    invariant @timetable.lessons.size <= timetable.lessons.size
    invariant every i, lesson in timetable.lessons {
      was.allows_extension(until, @timetable.lessons.get(i), lesson, now)
    }

    if not take_period(edit timetable, booking, home, slot, absences) { busy_dates.push(slot.date) }
  }

  check_busy_dates(busy_dates, added.size, skip_clashes)
  check_limits(timetable, school)
  spec booked = timetable
  skipped = @leave_out(edit timetable, booking.id, added, busy_dates, absences, now)
  proof still_allowed(self, was, until, booked, timetable, now)
  @skipped.extend(skipped)
  @set_timetable(timetable)
  @bookings[id] = booking
}

// Returns the booking, or refuses if it can't be extended until then.
fn Planner.extendable_booking(self, school: Str, id: Str, until: Date) -> Booking {
  booking = @bookings.get(id) else fail error.not_found()
  if booking.school != school { fail error.not_found() }
  if booking.cancelled_at is not none {
    fail error.conflict("that booking has been cancelled", code: "cancelled")
  }

  if until <= booking.until {
    fail error.conflict("the new date has to be later than the booking's last", code: "not_later")
  }

  booking
}

// Gives the booking a lesson in this period, and returns false if the teacher is busy then. One of
// its lessons that has slid here and is owed takes the period back. One that's rebooked keeps its
// replacement, so the period needs a new lesson, unless the replacement is this very period.
fn take_period(
  edit timetable: Timetable,
  booking: Booking,
  home: Place,
  slot: Slot,
  absences: Absences,
) -> Bool {
  // It changes or adds only a lesson that it confirms in this period, outside any time off.
  claim (old timetable).lessons.size <= timetable.lessons.size
  claim identical(timetable.travel, (old timetable).travel)
  claim every i, lesson in timetable.lessons {
    was = (old timetable).lessons.get(i)
    was == lesson
      or (booking.has_at(home, lesson)
        and lesson.status == :confirmed(slot)
        and not is_off(slot, absences.entries)
        and (was is none
          or (was is some(it) and it.status is :owed(_, _) and lesson.is_same_as(it))))
  }

  slid = timetable.lessons.filter(it => booking.has_at(home, it))
  has_replacement = slid.any(it => it.status is :rebooked(place, _) and place == home)
  if absences.covers(slot) { return has_replacement }

  owed = timetable.lessons.find_where(it => booking.has_at(home, it) and it.status is :owed(_, _))
  if owed is some(index) {
    return timetable.give_time(index, :confirmed(slot)) or has_replacement
  }

  has_replacement or timetable.add(booking.lesson(home, slot, earlier: slid.size))
}

// Leaving lessons out of their periods undoes nothing that taking the others has kept.
proof fn still_allowed(
  before: Planner,
  was: Booking,
  until: Date,
  booked: Timetable,
  after: Timetable,
  now: Moment,
) {
  require keeps_times(booked, after, was.id), before.may_hold(booked.lessons)
  require every i, lesson in booked.lessons {
    was.allows_extension(until, before.timetable.lessons.get(i), lesson, now)
  }

  claim before.may_hold(after.lessons)
  claim every i, lesson in after.lessons {
    was.allows_extension(until, before.timetable.lessons.get(i), lesson, now)
  }

  claim identical(after.travel, booked.travel) and after.lessons.size == booked.lessons.size
  claim after.lessons.count(it => it.school == was.school)
    == booked.lessons.count(it => it.school == was.school)
}
