// Everything that one teacher has planned.
part planner/bookings, planner/extensions, planner/replacements, planner/upgrade

import error
import time { Date }
import server/store
import ./absences { Absences }
import ./bells { PeriodNumber, Schedule, Slot }
import ./booking { Booking }
import ./lesson { Clash, Defeat, Lesson, Place, Reason, Status }
import ./school { OpenDay, School }
import ./settle { Facts, SchoolDay, gives_no_past_time, ids, is_on_calendar }
import ./time_off { Span, TimeOff, is_off }
import ./timetable { Timetable, max_lessons }
import ./travel { Journey, Minutes, Travel, max_minutes }

pub const max_schools = 50
const max_time_off = 200

// The schools are in order of priority, highest first, and the time off in the order it was added.
// `skipped` is the ids of the lessons whose periods their own booking's extension skipped. Each is
// kept until a lesson is confirmed in that period.
pub type Planner {
  pub readonly schools: List<School> = [],
  pub readonly bookings: Map<Text, Booking> = Map(),
  pub readonly timetable: Timetable = Timetable(),
  pub readonly time_off: List<TimeOff> = [],
  pub readonly skipped: Set<Text> = Set(),
}
  // No change touches the travel times, apart from these two, which say how they do.
  claim every pub method except [set_travel, remove_school] {
    identical(@timetable.travel, (old @timetable).travel)
  }

  claim every pub method except [book, extend, cancel, remove_school] {
    identical(@bookings, old @bookings)
  }

  claim every pub method except [add_time_off, remove_time_off] {
    identical(@time_off, old @time_off)
  }

  // Only a booking or an extension takes up more room.
  claim every pub method except [book, extend] {
    @timetable.lessons.size <= (old @timetable).lessons.size
  }

  // No change drops a lesson, apart from these two, which say which ones they may.
  claim every pub method except [cancel, remove_school] {
    every lesson in (old @timetable).lessons { ids(@timetable.lessons).has(lesson.id) }
  }

  // No change leaves a lesson on a closed day, or behind when its cycle slides.
  claim every pub method {
    if succeeds and (old self).follows_calendars() { @follows_calendars() }
  }

  // No change puts a lesson in time off, or leaves one there.
  claim every pub method {
    if succeeds and (old self).respects_time_off() { @respects_time_off() }
  }

pub Planner is store.Row {
  version = 2

  fn upgrade(take old: PlannerV1) -> Planner { old.upgraded() }
}

spec fn Planner.respects_time_off(self) -> Bool {
  every lesson in @timetable.lessons {
    if lesson.status.slot() is some(slot) { not is_off(slot, @time_off) }
  }
}

spec fn Planner.follows_calendars(self) -> Bool {
  every lesson in @timetable.lessons { is_on_calendar(lesson, @schools) }
}

spec fn Planner.gives_no_past_time(self, before: Planner, now: Moment) -> Bool {
  gives_no_past_time(@timetable.lessons, before.timetable.lessons, none, now)
}

// Whether each lesson that has been dropped hadn't started, or ended long enough ago for the
// teacher to reach any lesson that's still to come. The timetable can't keep time for a lesson
// that's gone.
spec fn Planner.forgets_no_journey(self, before: Planner, now: Moment) -> Bool {
  every lesson in before.timetable.lessons {
    if lesson.status.slot() is some(slot) and slot.starts <= now {
      ids(@timetable.lessons).has(lesson.id) or every to: Text, starts: Moment {
        starts <= now or before.timetable.travel.is_in_time(lesson.school, slot.ends, to, starts)
      }
    }
  }
}

pub fn Planner.new() -> Planner {
  claim result.follows_calendars() and result.respects_time_off()

  Planner {}
}

fn Planner.school_index(self, id: Str) -> Int {
  @schools.find_where(school => school.id == id) else fail error.not_found()
}

pub fn Planner.school(self, id: Str) -> read School {
  claim succeeds == any school in @schools { school.id == id }
  claim if succeeds {
    result.id == id and any school in @schools { identical(school, result) }
  }

  @schools[@school_index(id)]
}

pub fn Planner.add_school(edit self, take school: School) {
  // A new school has the lowest priority.
  claim succeeds == ((old @schools).size < max_schools)
  claim if succeeds { identical(self, Planner { ..old self, schools: @schools }) }
  claim if succeeds { identical(@schools, old @schools + [old school]) }

  if @schools.size >= max_schools {
    fail error.conflict("a teacher has at most {max_schools} schools", code: "too_many_schools")
  }

  @schools.push(school)
}

pub fn Planner.school_of(self, lesson: Lesson) -> read School {
  @schools.first_where(school => school.id == lesson.school)
    else panic("a school is kept as long as its lessons are")
}

pub fn Planner.booking_of(self, lesson: Lesson) -> read Booking {
  @bookings.get(lesson.booking) else panic("a booking is kept as long as its lessons are")
}

pub fn Planner.bookings_at(self, school: Str) -> List<Booking> {
  @bookings.values().filter(booking => booking.school == school)
}

// Returns the periods on these days of a school's that don't need booking. Each has a lesson, or
// one that its booking still asks for there is owed or rebooked.
pub fn Planner.covered_periods(self, school: Str, days: [OpenDay]) -> Set<Place> {
  by_turn = Map.of(days, day => (day.turn, day))
  var covered = Set<Place>()
  for lesson in @timetable.lessons {
    if lesson.school != school { continue }
    if lesson.status.slot() is not none { covered.add(lesson.place()) }
    home = by_turn.get(lesson.home.turn)?.slot(lesson.home.period) else continue
    if @booking_of(lesson).covers(home) and not @skipped.has(lesson.id) { covered.add(lesson.home) }
  }

  covered
}

// Leaves out the lessons that are gone, and those in whose period a lesson is confirmed.
fn still_skipped(skipped: Set<Text>, lessons: [Lesson]) -> Set<Text> {
  confirmed =
    Set.of(lessons.filter(it => it.status is :confirmed(_)).map(it => (it.school, it.home)))
  Set.of(
    lessons
      .filter(it => skipped.has(it.id) and not confirmed.has((it.school, it.home)))
      .map(it => it.id)
  )
}

// Returns whether every lesson that had started is still here, just as it was.
pub fn Planner.has_started_lessons_of(self, before: Planner, now: Moment) -> Bool {
  statuses = Map.of(@timetable.lessons, lesson => (lesson.id, lesson.status))
  before.timetable.lessons.all(lesson => {
    slot = lesson.status.slot() else return true
    slot.starts > now or statuses.get(lesson.id) == lesson.status
  })
}

// The refusal of a change after which that isn't so.
pub fn lesson_started() -> error.Error {
  error.conflict(
    "that would change a lesson that has started; add ?backdated=true if you mean it",
    code: "lesson_started",
  )
}

fn Planner.facts(
  self,
  now: Moment,
  new_bells: SchoolDay? = none,
  new_time_off: [Span] = [],
) -> Facts {
  Facts(@schools, @bookings, @time_off, now, new_bells, new_time_off)
}

fn Planner.settle(
  edit self,
  lessons: [Lesson],
  travel: Travel,
  now: Moment,
  new_bells: SchoolDay? = none,
  new_time_off: [Span] = [],
) {
  @timetable = settle.settle(lessons, travel, @facts(now, new_bells, new_time_off))
  @skipped = still_skipped(@skipped, @timetable.lessons)
}

// Settles the lessons again if this build's rules for time zones alter their times, or those of the
// time off around them. Returns whether it did.
pub fn Planner.follow_zone_rules(edit self, now: Moment) -> Bool {
  claim every lesson in @timetable.lessons {
    @facts(now).is_on_time(lesson) and @facts(now).keeps_time_off(lesson)
  }

  claim identical(@schools, old @schools) and has_same_lessons(self, old self)
  claim @gives_no_past_time(old self, now)
  claim if result {
    @facts(now).is_fair((old @timetable).lessons, @timetable)
  } else {
    identical(self, old self)
  }

  facts = @facts(now)
  if not @timetable.lessons.any(lesson => facts.is_out_of_date(lesson)) { return false }
  @settle(@timetable.lessons, @timetable.travel, now)
  true
}

spec fn has_same_lessons(a: Planner, b: Planner) -> Bool {
  is_permutation(ids(a.timetable.lessons), ids(b.timetable.lessons))
}

spec fn has_same_other_schools(a: Planner, b: Planner, id: Str) -> Bool {
  a.schools.size == b.schools.size
    and every i, school in b.schools { school.id == id or identical(a.schools[i], school) }
}

spec fn has_same_other_bookings(a: Planner, b: Planner, id: Str) -> Bool {
  every other: Text {
    other == id or a.bookings.get(other) == b.bookings.get(other)
  }
}

// Closes a school on this date, or opens it again.
pub fn Planner.set_closed(edit self, school: Str, date: Date, is_closed: Bool, now: Moment) {
  claim succeeds == ((old self).school(school) returns it and it.meets_on(date))
  claim if succeeds {
    @school(school).is_after_closure((old self).school(school), date, is_closed)
  }

  claim has_same_other_schools(self, old self, school)
  claim has_same_lessons(self, old self)
  claim @gives_no_past_time(old self, now)
  claim if succeeds { @facts(now).is_fair((old @timetable).lessons, @timetable) }

  index = @school_index(school)
  @schools[index].set_closed(date, is_closed)
  @settle(@timetable.lessons, @timetable.travel, now)
}

// The bells only count as new if the date had others.
pub fn Planner.set_bells(edit self, school: Str, date: Date, bells: Schedule?, now: Moment) {
  spec new_bells = SchoolDay { school, date }
  claim succeeds == ((old self).school(school) returns it and it.meets_on(date))
  claim if succeeds {
    @school(school).is_after_bells((old self).school(school), date, bells)
  }

  // No lesson that day takes time that the bells give to the next.
  claim if succeeds and @school(school).bells_on(date) != (old self).school(school).bells_on(date) {
    every lesson in @timetable.lessons { @facts(now, new_bells).keeps_to_new_bells(lesson) }
  }

  claim has_same_other_schools(self, old self, school)
  claim has_same_lessons(self, old self)
  claim gives_no_past_time(@timetable.lessons, (old @timetable).lessons, new_bells, now)
  claim if succeeds {
    is_new = @school(school).bells_on(date) != (old self).school(school).bells_on(date)
    @facts(now, if is_new { new_bells } else { none }).is_fair((old @timetable).lessons, @timetable)
  }

  index = @school_index(school)
  had = copy @schools[index].bells_on(date)
  @schools[index].set_bells(date, bells)
  if @school(school).bells_on(date) == had {
    @settle(@timetable.lessons, @timetable.travel, now)
  } else {
    @settle(@timetable.lessons, @timetable.travel, now, SchoolDay { school, date })
  }
}

pub fn Planner.set_travel(edit self, a: Str, b: Str, minutes: Minutes, now: Moment) {
  claim identical(@schools, old @schools) and has_same_lessons(self, old self)
  claim succeeds == (a != b and @school(a) succeeds and @school(b) succeeds)
  claim @gives_no_past_time(old self, now)
  claim if succeeds { @facts(now).is_fair((old @timetable).lessons, @timetable) }
  claim if succeeds {
    @timetable.travel.is_after((old @timetable).travel, a, b, Journey { minutes, since: now })
  }

  error.check(a != b, "a journey joins two different schools")
  var travel = copy @timetable.travel
  travel.set(@school(a).id, @school(b).id, Journey { minutes, since: now })
  @settle(@timetable.lessons, travel, now)
}

// Removing the entry won't give back a lesson that has started, so covering one has to be
// confirmed.
pub fn Planner.add_time_off(edit self, entry: TimeOff, is_backdated: Bool, now: Moment) {
  claim if succeeds { identical(@time_off, old @time_off + [entry]) }
  claim if fails { identical(self, old self) }
  claim if is_backdated { succeeds == ((old @time_off).size < 200) }

  // Unless it's confirmed, each lesson that has started is just as it was.
  claim is_backdated or every was in (old @timetable).lessons {
    if was.status.slot() is some(slot) and slot.starts <= now {
      any lesson in @timetable.lessons { lesson.id == was.id and lesson.status == was.status }
    }
  }

  claim identical(@schools, old @schools) and has_same_lessons(self, old self)
  claim @gives_no_past_time(old self, now)
  claim if succeeds {
    @facts(now, none, entry.spans()).is_fair((old @timetable).lessons, @timetable)
  }

  if @time_off.size >= max_time_off {
    fail error.conflict(
      "a teacher has at most {max_time_off} entries of time off",
      code: "too_much_time_off",
    )
  }

  var changed = copy self
  changed.time_off.push(entry)
  changed.settle(@timetable.lessons, @timetable.travel, now, new_time_off: entry.spans())
  if not is_backdated and not changed.has_started_lessons_of(self, now) { fail lesson_started() }
  self = changed
}

pub fn Planner.remove_time_off(edit self, id: Str, now: Moment) {
  claim succeeds == any entry in old @time_off { entry.id == id }
  claim if succeeds {
    any i, entry in old @time_off {
      entry.id == id and identical(@time_off, (old @time_off).without(i))
    }
  }

  claim identical(@schools, old @schools) and has_same_lessons(self, old self)
  claim @gives_no_past_time(old self, now)
  claim if succeeds { @facts(now).is_fair((old @timetable).lessons, @timetable) }

  index = @time_off.find_where(entry => entry.id == id) else fail error.not_found()
  _ = @time_off.remove(index)
  @settle(@timetable.lessons, @timetable.travel, now)
}

// Puts the schools in this order. It decides later clashes, and doesn't reopen earlier ones.
pub fn Planner.set_priorities(edit self, order: [Text]) {
  claim identical(self, Planner { ..old self, schools: @schools })
  claim is_permutation(@schools, old @schools)
  claim if succeeds {
    every i in 1..@schools.size {
      (order.find(@schools[i - 1].id), order.find(@schools[i].id)) is (some(a), some(b)) and a <= b
    }
  }

  error.check(
    order.size == @schools.size and @schools.all(school => order.has(school.id)),
    "list each of your schools once",
  )

  @schools.sort_by(school => order.find(school.id) else panic("each school is listed"))
}

// Removes a school where the teacher has finished, with its bookings and its past lessons. It waits
// until there's been time for any journey from the last of them.
pub fn Planner.remove_school(edit self, id: Str, now: Moment) {
  claim every lesson in (old @timetable).lessons {
    ids(@timetable.lessons).has(lesson.id)
      or (lesson.school == id and lesson.status.slot() is some(slot) and slot.ends <= now)
  }

  claim @forgets_no_journey(old self, now)
  claim if succeeds {
    any i, school in old @schools {
      school.id == id and identical(@schools, (old @schools).without(i))
    }
  }

  claim succeeds
    == ((old self).school(id) succeeds and every lesson in (old @timetable).lessons {
      lesson.school != id or lesson.is_taught(now - 12h)
    })

  claim every key, booking in old @bookings {
    booking.school == id or @bookings.get(key) == booking
  }

  claim if succeeds { @timetable.travel.is_without((old @timetable).travel, id) }
  claim @gives_no_past_time(old self, now)
  claim if succeeds { @facts(now).is_fair((old @timetable).lessons, @timetable) }

  index = @school_index(id)
  last_departure = now - 1m * max_minutes
  if @timetable.lessons.any(it => it.school == id and not it.is_taught(last_departure)) {
    fail error.conflict(
      "the school has lessons that are owed, still to come or less than {max_minutes / 60} hours old",
      code: "unfinished",
    )
  }

  _ = @schools.remove(index)
  @bookings.retain((_, booking) => booking.school != id)
  var travel = copy @timetable.travel
  travel.forget(id)
  @settle(@timetable.lessons.filter(lesson => lesson.school != id), travel, now)
}
