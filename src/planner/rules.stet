// The terms that the planner's claims use. None of this runs.
part of planner

spec fn Planner.respects_time_off(self) -> Bool {
  every lesson in @timetable.lessons {
    if lesson.status.slot() is some(slot) { not is_off(slot, @time_off) }
  }
}

spec fn Planner.follows_calendars(self) -> Bool {
  every lesson in @timetable.lessons { is_on_calendar(lesson, @schools) }
}

// Whether the planner would still keep those two rules, if it had these lessons.
spec fn Planner.may_hold(self, lessons: [Lesson]) -> Bool {
  (not @follows_calendars() or every it in lessons { is_on_calendar(it, @schools) })
    and (not @respects_time_off() or every it in lessons {
      not (it.status.slot() is some(slot) and is_off(slot, @time_off))
    })
}

spec fn Planner.gives_no_past_time(self, before: Planner, now: Moment) -> Bool {
  gives_no_past_time(@timetable.lessons, before.timetable.lessons, :other, now)
}

// Whether each lesson that has been dropped hadn't started, or ended long enough ago for the
// teacher to reach any lesson that's still to come. The timetable can't keep time for a lesson
// that's gone.
spec fn Planner.forgets_no_journey(self, before: Planner, now: Moment) -> Bool {
  every lesson in before.timetable.lessons {
    if lesson.status.slot() is some(slot) and slot.starts <= now {
      ids(@timetable.lessons).has(lesson.id) or every to: Text, starts: Moment {
        starts <= now or before.timetable.travel.is_in_time(lesson.school, slot.ends, to, starts)
      }
    }
  }
}

spec fn has_same_lessons(a: Planner, b: Planner) -> Bool {
  is_permutation(ids(a.timetable.lessons), ids(b.timetable.lessons))
}

spec fn has_same_other_schools(a: Planner, b: Planner, id: Str) -> Bool {
  a.schools.size == b.schools.size
    and every i, school in b.schools { school.id == id or identical(a.schools[i], school) }
}

spec fn has_same_other_bookings(a: Planner, b: Planner, id: Str) -> Bool {
  every other: Text {
    other == id or a.bookings.get(other) == b.bookings.get(other)
  }
}

// Whether each lesson has the time that it had, or is owed for the same one, and only this
// booking's differ at all.
spec fn keeps_times(before: Timetable, after: Timetable, booking: Str) -> Bool {
  opaque
  identical(after.travel, before.travel)
    and after.lessons.size == before.lessons.size
    and every i, lesson in after.lessons {
      was = before.lessons[i]
      if was.booking != booking or was.status is :confirmed(_) {
        lesson == was
      } else if was.status is :owed(_, lost) {
        lesson.is_same_as(was) and lesson.status is :owed(_, still_lost) and still_lost == lost
      } else {
        lesson == Lesson { ..was, defeat: lesson.defeat }
      }
    }
}
