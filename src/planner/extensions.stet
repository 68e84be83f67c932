// Giving a booking a later last date.
part of planner

// Gives a booking a later `until`, and takes its periods on the dates that this adds, as `book`
// would. Some of its lessons may have slid to those periods. One that's owed takes its period back,
// and one that's rebooked keeps its replacement.
pub fn Planner.extend(
  edit self,
  school: Str,
  id: Str,
  until: Date,
  skip_clashes: Bool,
  now: Moment,
) {
  claim if fails { identical(self, old self) }
  claim identical(@schools, old @schools) and has_same_other_bookings(self, old self, id)
  claim if succeeds {
    (old @bookings).get(id) is some(before)
      and @bookings.get(id) is some(after)
      and before.school == school
      and before.cancelled_at is none
      and before.until < until
      and after == Booking { ..before, until }
  }

  // It books nothing outside the dates that it adds, and takes no lesson's time away.
  claim (old @timetable).lessons.size <= @timetable.lessons.size
  claim if (old @bookings).get(id) is some(before) {
    every i, lesson in @timetable.lessons {
      before.allows_extension(until, (old @timetable).lessons.get(i), lesson, now)
    }
  }

  claim if succeeds {
    @timetable.lessons.size <= 5_000
      and @timetable.lessons.count(it => it.school == school) <= 3_000
  }

  was = @bookings.get(id) else fail error.not_found()
  if was.school != school { fail error.not_found() }
  if was.cancelled_at is not none {
    fail error.conflict("that booking has been cancelled", code: "cancelled")
  }

  if until <= was.until {
    fail error.conflict("the new date has to be later than the booking's last", code: "not_later")
  }

  booking = Booking { ..copy was, until }
  wanted = booking.periods_to_come(@school(school).open_days(), now)
    .filter(((_, slot)) => slot.date > was.until)
  absences = Absences(@time_off)
  var timetable = copy @timetable, busy_dates = List<Date>(), skipped = copy @skipped
  for (home, slot) in wanted {
    invariant if @follows_calendars() {
      every it in timetable.lessons { is_on_calendar(it, @schools) }
    }

    invariant if @respects_time_off() {
      every it in timetable.lessons {
        not (it.status.slot() is some(taken) and is_off(taken, @time_off))
      }
    }

    slid = timetable.lessons.filter(it => booking.has_at(home, it))
    owed = timetable.lessons.find_where(it => booking.has_at(home, it) and it.status is :owed(_, _))
    has_replacement = slid.any(it => it.status is :rebooked(place, _) and place == home)
    is_confirmed = if absences.covers(slot) {
      false
    } else if owed is some(index) {
      timetable.give_time(index, :confirmed(slot))
    } else {
      not has_replacement and timetable.add(booking.lesson(home, slot, earlier: slid.size))
    }

    if is_confirmed or has_replacement { continue }
    busy_dates.push(slot.date)
    for lesson in slid { skipped.add(lesson.id) }
  }

  check_busy_dates(busy_dates, wanted.size, skip_clashes)
  check_limits(timetable, school)

  // Those that are still owed are no longer outside their booking, so they need new reasons, and
  // begin to wait. A skip also decides the clash for one that has a replacement, which it may lose.
  last_in_line = timetable.lessons.filter_map(it => it.in_line).max() else 0
  for index in 0..timetable.lessons.size {
    invariant if @follows_calendars() {
      every it in timetable.lessons { is_on_calendar(it, @schools) }
    }

    invariant if @respects_time_off() {
      every it in timetable.lessons {
        not (it.status.slot() is some(taken) and is_off(taken, @time_off))
      }
    }

    lesson = timetable.lessons[index]
    if lesson.booking != booking.id or lesson.status is :confirmed(_) { continue }
    (_, slot) = wanted.first_where(((home, _)) => home == lesson.home) else continue
    if lesson.status is :rebooked(_, _) and not busy_dates.has(slot.date) { continue }
    (reason, defeat) = @why_busy(lesson, slot, timetable, absences, now)
    timetable.keep_from_period(index, reason, defeat)
    if lesson.status is :owed(_, _) { timetable.put_in_line(index, last_in_line + 1) }
  }

  @timetable = timetable
  @skipped = still_skipped(skipped, @timetable.lessons)
  @bookings[id] = booking
}

// Says what keeps a lesson from its own period, which is `wanted`. Unless that's time off, it loses
// the clash to every lesson in its way. The reason names one that would have won anyway, if it can.
fn Planner.why_busy(
  self,
  lesson: Lesson,
  wanted: Slot,
  timetable: Timetable,
  absences: Absences,
  now: Moment,
) -> (Reason, Defeat) {
  if absences.first_covering(wanted) is some(entry) {
    return (:time_off(wanted, entry), Defeat { wanted, winners: [] })
  }

  winners = timetable.obstacles(lesson.school, wanted).sorted_by(it => {
    it.status.listed_at().starts > now and not @is_ranked_as_high(it.school, lesson.school)
  })

  first = winners.first() else panic("a free period is taken")
  defeat = Defeat { wanted, winners: winners.map(it => it.status.listed_at().starts) }
  (:clash(Clash { wanted, with_lesson: first.id }), defeat)
}

fn Planner.is_ranked_as_high(self, school: Str, other: Str) -> Bool {
  @schools.first_where(it => it.id == school or it.id == other)?.id == school
}
