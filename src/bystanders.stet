// What a change at one school may do to the other schools. This checks a secretary's changes as
// they're saved, so it uses none of the code that makes them.
import ./lesson { Lesson }
import ./planner { Planner }
import ./timetable { Timetable }

// Returns whether all that's been decided outside this school is as it was: the other schools,
// their bookings and skips, the priorities, the travel times and the time off.
pub fn differs_only_at(school: Str, before: Planner, after: Planner) -> Bool {
  after.schools.map(it => it.id) == before.schools.map(it => it.id)
    and after.schools.all(it => it.id == school or before.schools.has(it))
    and after.bookings.all((id, it) => it.school == school or before.bookings.get(id) == it)
    and before.bookings.all((id, it) => it.school == school or after.bookings.get(id) == it)
    and keeps_other_skips(school, before, after)
    and after.timetable.travel == before.timetable.travel
    and after.time_off == before.time_off
}

// Another school gains no skip, and loses one just when a lesson is confirmed in its period.
fn keeps_other_skips(school: Str, before: Planner, after: Planner) -> Bool {
  lessons = after.timetable.lessons[..]
  confirmed =
    Set.of(lessons.filter(it => it.status is :confirmed(_)).map(it => (it.school, it.home)))
  lessons.all(it => {
    stands = before.skipped.has(it.id) and not confirmed.has((it.school, it.home))
    it.school == school or after.skipped.has(it.id) == stands
  })
}

// Returns whether the lessons outside this school are all still there, and have only given way in a
// clash or gone back to their own periods.
pub fn are_respected(school: Str, before: Planner, after: Timetable, now: Moment) -> Bool {
  var unseen = Map<Text, Int>()
  for index, was in before.timetable.lessons {
    if was.school != school { unseen[was.id] = index }
  }

  for lesson in after.lessons {
    if lesson.school == school { continue }
    was = before.timetable.lessons[unseen.swap_remove(lesson.id) else return false]
    if not lesson.is_same_as(was) { return false }
    if lesson.status == was.status { continue }

    if not may_take_status(was, lesson, before, now) { return false }
    if not may_lose_time(was, before, after, now) { return false }
  }

  unseen.is_empty()
}

// Only a lesson's own school chooses a replacement for it.
fn may_take_status(was: Lesson, lesson: Lesson, planner: Planner, now: Moment) -> Bool {
  match lesson.status {
    :owed(_, lost) => lost == was.status.listed_at()
    :confirmed(slot) => slot.starts > now
      and slot == planner.school_of(was).time_of(was.home)
      and planner.booking_of(was).covers(slot)
    :rebooked(_, _) => false
  }
}

fn may_lose_time(was: Lesson, before: Planner, after: Timetable, now: Moment) -> Bool {
  had = was.status.slot() else return true
  if had.starts <= now { return false }
  rank = before.schools.find_where(it => it.id == was.school) else return false
  after.lessons.any(other => {
    other.status.slot() is some(taken)
      and after.travel.is_clash(was.school, had, other.school, taken)
      and other.id != was.id
      and before.schools[..rank + 1].any(it => it.id == other.school)
  })
}
