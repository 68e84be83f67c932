// Everything that one teacher has planned.
part planner_upgrade

import error
import time { Date }
import server/store
import ./absences { Absences }
import ./bells { PeriodNumber, Schedule, Slot }
import ./booking { Booking }
import ./lesson { Clash, Defeat, Lesson, Place, Reason, Status }
import ./school { OpenDay, School }
import ./settle { Facts, SchoolDay, gives_no_past_time, ids, is_on_calendar }
import ./time_off { Span, TimeOff, is_off }
import ./timetable { Timetable, max_lessons }
import ./travel { Journey, Minutes, Travel, max_minutes }

pub const max_schools = 50
const max_time_off = 200

// This is over ten lessons on every weekday of the longest term. It's below `max_lessons`, since
// owed lessons are kept for good, and one school's mustn't fill the planner.
const max_school_lessons = 3_000

// The schools are in order of priority, highest first, and the time off in the order it was added.
// `skipped` is the ids of the lessons whose periods their own booking's extension skipped. Each is
// kept until a lesson is confirmed in that period.
pub type Planner {
  pub readonly schools: List<School> = [],
  pub readonly bookings: Map<Text, Booking> = Map(),
  pub readonly timetable: Timetable = Timetable(),
  pub readonly time_off: List<TimeOff> = [],
  pub readonly skipped: Set<Text> = Set(),
}
  // No change touches the travel times, apart from these two, which say how they do.
  claim every pub method except [set_travel, remove_school] {
    identical(@timetable.travel, (old @timetable).travel)
  }

  claim every pub method except [book, extend, cancel, remove_school] {
    identical(@bookings, old @bookings)
  }

  claim every pub method except [add_time_off, remove_time_off] {
    identical(@time_off, old @time_off)
  }

  // Only a booking or an extension takes up more room.
  claim every pub method except [book, extend] {
    @timetable.lessons.size <= (old @timetable).lessons.size
  }

  // No change drops a lesson, apart from these two, which say which ones they may.
  claim every pub method except [cancel, remove_school] {
    every lesson in (old @timetable).lessons { ids(@timetable.lessons).has(lesson.id) }
  }

  // No change leaves a lesson on a closed day, or behind when its cycle slides.
  claim every pub method {
    if succeeds and (old self).follows_calendars() { @follows_calendars() }
  }

  // No change puts a lesson in time off, or leaves one there.
  claim every pub method {
    if succeeds and (old self).respects_time_off() { @respects_time_off() }
  }

pub Planner is store.Row {
  version = 2

  fn upgrade(take old: PlannerV1) -> Planner { old.upgraded() }
}

spec fn Planner.respects_time_off(self) -> Bool {
  every lesson in @timetable.lessons {
    if lesson.status.slot() is some(slot) { not is_off(slot, @time_off) }
  }
}

spec fn Planner.follows_calendars(self) -> Bool {
  every lesson in @timetable.lessons { is_on_calendar(lesson, @schools) }
}

spec fn Planner.gives_no_past_time(self, before: Planner, now: Moment) -> Bool {
  gives_no_past_time(@timetable.lessons, before.timetable.lessons, none, now)
}

// Whether each lesson that has been dropped hadn't started, or ended long enough ago for the
// teacher to reach any lesson that's still to come. The timetable can't keep time for a lesson
// that's gone.
spec fn Planner.forgets_no_journey(self, before: Planner, now: Moment) -> Bool {
  every lesson in before.timetable.lessons {
    if lesson.status.slot() is some(slot) and slot.starts <= now {
      ids(@timetable.lessons).has(lesson.id) or every to: Text, starts: Moment {
        starts <= now or before.timetable.travel.is_in_time(lesson.school, slot.ends, to, starts)
      }
    }
  }
}

pub fn Planner.new() -> Planner {
  claim result.follows_calendars() and result.respects_time_off()

  Planner {}
}

fn Planner.school_index(self, id: Str) -> Int {
  @schools.find_where(school => school.id == id) else fail error.not_found()
}

pub fn Planner.school(self, id: Str) -> read School {
  claim succeeds == any school in @schools { school.id == id }
  claim if succeeds {
    result.id == id and any school in @schools { identical(school, result) }
  }

  @schools[@school_index(id)]
}

pub fn Planner.add_school(edit self, take school: School) {
  // A new school has the lowest priority.
  claim succeeds == ((old @schools).size < max_schools)
  claim if succeeds { identical(self, Planner { ..old self, schools: @schools }) }
  claim if succeeds { identical(@schools, old @schools + [old school]) }

  if @schools.size >= max_schools {
    fail error.conflict("a teacher has at most {max_schools} schools", code: "too_many_schools")
  }

  @schools.push(school)
}

pub fn Planner.school_of(self, lesson: Lesson) -> read School {
  @schools.first_where(school => school.id == lesson.school)
    else panic("a school is kept as long as its lessons are")
}

pub fn Planner.booking_of(self, lesson: Lesson) -> read Booking {
  @bookings.get(lesson.booking) else panic("a booking is kept as long as its lessons are")
}

pub fn Planner.bookings_at(self, school: Str) -> List<Booking> {
  @bookings.values().filter(booking => booking.school == school)
}

// Returns the periods on these days of a school's that don't need booking. Each has a lesson, or
// one that its booking still asks for there is owed or rebooked.
pub fn Planner.covered_periods(self, school: Str, days: [OpenDay]) -> Set<Place> {
  by_turn = Map.of(days, day => (day.turn, day))
  var covered = Set<Place>()
  for lesson in @timetable.lessons {
    if lesson.school != school { continue }
    if lesson.status.slot() is not none { covered.add(lesson.place()) }
    home = by_turn.get(lesson.home.turn)?.slot(lesson.home.period) else continue
    if @booking_of(lesson).covers(home) and not @skipped.has(lesson.id) { covered.add(lesson.home) }
  }

  covered
}

// Leaves out the lessons that are gone, and those in whose period a lesson is confirmed.
fn still_skipped(skipped: Set<Text>, lessons: [Lesson]) -> Set<Text> {
  confirmed =
    Set.of(lessons.filter(it => it.status is :confirmed(_)).map(it => (it.school, it.home)))
  Set.of(
    lessons
      .filter(it => skipped.has(it.id) and not confirmed.has((it.school, it.home)))
      .map(it => it.id)
  )
}

// Returns whether every lesson that had started is still here, just as it was.
pub fn Planner.has_started_lessons_of(self, before: Planner, now: Moment) -> Bool {
  statuses = Map.of(@timetable.lessons, lesson => (lesson.id, lesson.status))
  before.timetable.lessons.all(lesson => {
    slot = lesson.status.slot() else return true
    slot.starts > now or statuses.get(lesson.id) == lesson.status
  })
}

// The refusal of a change after which that isn't so.
pub fn lesson_started() -> error.Error {
  error.conflict(
    "that would change a lesson that has started; add ?backdated=true if you mean it",
    code: "lesson_started",
  )
}

// The teacher isn't free for a booking on these dates.
pub data Busy { dates: List<Date> }

// Refuses a request for this many periods, unless it can have them all, or has some and skips the
// rest.
fn check_busy_dates(dates: [Date], periods: Int, skip_clashes: Bool) {
  if periods == 0 {
    fail error.conflict("that period doesn't come round again in those dates", code: "no_periods")
  }

  if dates.size == periods or not (skip_clashes or dates.is_empty()) { fail Busy { dates } }
}

fn check_limits(timetable: Timetable, school: Str) {
  if timetable.lessons.count(it => it.school == school) > max_school_lessons {
    fail error.conflict(
      "a school has at most {max_school_lessons} lessons",
      code: "too_many_lessons",
    )
  }

  if timetable.lessons.size > max_lessons {
    fail error.conflict("a teacher has at most {max_lessons} lessons", code: "too_many_lessons")
  }
}

// Confirms a lesson for each of the booking's periods. It never displaces another lesson, whatever
// the priorities are. With `skip_clashes`, it takes the periods that are free, if there are any.
pub fn Planner.book(edit self, booking: Booking, skip_clashes: Bool, now: Moment) {
  // It leaves the other lessons as they are, and adds only confirmed ones of its own.
  claim identical(@schools, old @schools) and has_same_other_bookings(self, old self, booking.id)
  claim (old @timetable).lessons.is_prefix_of(@timetable.lessons)
  claim succeeds == (@timetable.lessons.size > (old @timetable).lessons.size)
  claim every lesson in @timetable.lessons[(old @timetable).lessons.size..] {
    booking.asks_for(lesson, now)
  }

  // Whatever one school does, it leaves the others room in the planner.
  claim if succeeds {
    max_lessons - @timetable.lessons.count(it => it.school == booking.school) >= 2_000
  }

  wanted = booking.periods_to_come(@school(booking.school).open_days(), now)
  absences = Absences(@time_off)
  var timetable = copy @timetable, busy_dates = List<Date>()
  for done, (home, slot) in wanted {
    invariant timetable.lessons.size + busy_dates.size == @timetable.lessons.size + done

    if absences.covers(slot) or not timetable.add(booking.lesson(home, slot)) {
      busy_dates.push(slot.date)
    }
  }

  check_busy_dates(busy_dates, wanted.size, skip_clashes)
  check_limits(timetable, booking.school)
  @timetable = timetable
  @skipped = still_skipped(@skipped, @timetable.lessons)
  @bookings[booking.id] = booking
}

// Gives a booking a later `until`, and takes its periods on the dates that this adds, as `book`
// would. Some of its lessons may have slid to those periods. One that's owed takes its period back,
// and one that's rebooked keeps its replacement.
pub fn Planner.extend(
  edit self,
  school: Str,
  id: Str,
  until: Date,
  skip_clashes: Bool,
  now: Moment,
) {
  claim if fails { identical(self, old self) }
  claim identical(@schools, old @schools) and has_same_other_bookings(self, old self, id)
  claim if succeeds {
    (old @bookings).get(id) is some(before)
      and @bookings.get(id) is some(after)
      and before.school == school
      and before.cancelled_at is none
      and before.until < until
      and after == Booking { ..before, until }
  }

  // It books nothing outside the dates that it adds, and takes no lesson's time away.
  claim (old @timetable).lessons.size <= @timetable.lessons.size
  claim if (old @bookings).get(id) is some(before) {
    every i, lesson in @timetable.lessons {
      before.allows_extension(until, (old @timetable).lessons.get(i), lesson, now)
    }
  }

  claim if succeeds {
    @timetable.lessons.size <= 5_000
      and @timetable.lessons.count(it => it.school == school) <= 3_000
  }

  was = @bookings.get(id) else fail error.not_found()
  if was.school != school { fail error.not_found() }
  if was.cancelled_at is not none {
    fail error.conflict("that booking has been cancelled", code: "cancelled")
  }

  if until <= was.until {
    fail error.conflict("the new date has to be later than the booking's last", code: "not_later")
  }

  booking = Booking { ..copy was, until }
  wanted = booking.periods_to_come(@school(school).open_days(), now)
    .filter(((_, slot)) => slot.date > was.until)
  absences = Absences(@time_off)
  var timetable = copy @timetable, busy_dates = List<Date>(), skipped = copy @skipped
  for (home, slot) in wanted {
    invariant if @follows_calendars() {
      every it in timetable.lessons { is_on_calendar(it, @schools) }
    }

    invariant if @respects_time_off() {
      every it in timetable.lessons {
        not (it.status.slot() is some(taken) and is_off(taken, @time_off))
      }
    }

    slid = timetable.lessons.filter(it => booking.has_at(home, it))
    owed = timetable.lessons.find_where(it => booking.has_at(home, it) and it.status is :owed(_, _))
    has_replacement = slid.any(it => it.status is :rebooked(place, _) and place == home)
    is_confirmed = if absences.covers(slot) {
      false
    } else if owed is some(index) {
      timetable.give_time(index, :confirmed(slot))
    } else {
      not has_replacement and timetable.add(booking.lesson(home, slot, earlier: slid.size))
    }

    if is_confirmed or has_replacement { continue }
    busy_dates.push(slot.date)
    for lesson in slid { skipped.add(lesson.id) }
  }

  check_busy_dates(busy_dates, wanted.size, skip_clashes)
  check_limits(timetable, school)

  // Those that are still owed are no longer outside their booking, so they need new reasons, and
  // begin to wait. A skip also decides the clash for one that has a replacement, which it may lose.
  last_in_line = timetable.lessons.filter_map(it => it.in_line).max() else 0
  for index in 0..timetable.lessons.size {
    invariant if @follows_calendars() {
      every it in timetable.lessons { is_on_calendar(it, @schools) }
    }

    invariant if @respects_time_off() {
      every it in timetable.lessons {
        not (it.status.slot() is some(taken) and is_off(taken, @time_off))
      }
    }

    lesson = timetable.lessons[index]
    if lesson.booking != booking.id or lesson.status is :confirmed(_) { continue }
    (_, slot) = wanted.first_where(((home, _)) => home == lesson.home) else continue
    if lesson.status is :rebooked(_, _) and not busy_dates.has(slot.date) { continue }
    (reason, defeat) = @why_busy(lesson, slot, timetable, absences, now)
    timetable.keep_from_period(index, reason, defeat)
    if lesson.status is :owed(_, _) { timetable.put_in_line(index, last_in_line + 1) }
  }

  @timetable = timetable
  @skipped = still_skipped(skipped, @timetable.lessons)
  @bookings[id] = booking
}

// Says what keeps a lesson from its own period, which is `wanted`. Unless that's time off, it loses
// the clash to every lesson in its way. The reason names one that would have won anyway, if it can.
fn Planner.why_busy(
  self,
  lesson: Lesson,
  wanted: Slot,
  timetable: Timetable,
  absences: Absences,
  now: Moment,
) -> (Reason, Defeat) {
  if absences.first_covering(wanted) is some(entry) {
    return (:time_off(wanted, entry), Defeat { wanted, winners: [] })
  }

  winners = timetable.obstacles(lesson.school, wanted).sorted_by(it => {
    it.status.listed_at().starts > now and not @is_ranked_as_high(it.school, lesson.school)
  })

  first = winners.first() else panic("a free period is taken")
  defeat = Defeat { wanted, winners: winners.map(it => it.status.listed_at().starts) }
  (:clash(Clash { wanted, with_lesson: first.id }), defeat)
}

fn Planner.is_ranked_as_high(self, school: Str, other: Str) -> Bool {
  @schools.first_where(it => it.id == school or it.id == other)?.id == school
}

fn Planner.facts(
  self,
  now: Moment,
  new_bells: SchoolDay? = none,
  new_time_off: [Span] = [],
) -> Facts {
  Facts(@schools, @bookings, @time_off, now, new_bells, new_time_off)
}

fn Planner.settle(
  edit self,
  lessons: [Lesson],
  travel: Travel,
  now: Moment,
  new_bells: SchoolDay? = none,
  new_time_off: [Span] = [],
) {
  @timetable = settle.settle(lessons, travel, @facts(now, new_bells, new_time_off))
  @skipped = still_skipped(@skipped, @timetable.lessons)
}

// Settles the lessons again if this build's rules for time zones alter their times, or those of the
// time off around them. Returns whether it did.
pub fn Planner.follow_zone_rules(edit self, now: Moment) -> Bool {
  claim every lesson in @timetable.lessons {
    @facts(now).is_on_time(lesson) and @facts(now).keeps_time_off(lesson)
  }

  claim identical(@schools, old @schools) and has_same_lessons(self, old self)
  claim @gives_no_past_time(old self, now)
  claim if result {
    @facts(now).is_fair((old @timetable).lessons, @timetable)
  } else {
    identical(self, old self)
  }

  facts = @facts(now)
  if not @timetable.lessons.any(lesson => facts.is_out_of_date(lesson)) { return false }
  @settle(@timetable.lessons, @timetable.travel, now)
  true
}

spec fn has_same_lessons(a: Planner, b: Planner) -> Bool {
  is_permutation(ids(a.timetable.lessons), ids(b.timetable.lessons))
}

spec fn has_same_other_schools(a: Planner, b: Planner, id: Str) -> Bool {
  a.schools.size == b.schools.size
    and every i, school in b.schools { school.id == id or identical(a.schools[i], school) }
}

spec fn has_same_other_bookings(a: Planner, b: Planner, id: Str) -> Bool {
  every other: Text {
    other == id or a.bookings.get(other) == b.bookings.get(other)
  }
}

// Closes a school on this date, or opens it again.
pub fn Planner.set_closed(edit self, school: Str, date: Date, is_closed: Bool, now: Moment) {
  claim succeeds == ((old self).school(school) returns it and it.meets_on(date))
  claim if succeeds {
    @school(school).is_after_closure((old self).school(school), date, is_closed)
  }

  claim has_same_other_schools(self, old self, school)
  claim has_same_lessons(self, old self)
  claim @gives_no_past_time(old self, now)
  claim if succeeds { @facts(now).is_fair((old @timetable).lessons, @timetable) }

  index = @school_index(school)
  @schools[index].set_closed(date, is_closed)
  @settle(@timetable.lessons, @timetable.travel, now)
}

// The bells only count as new if the date had others.
pub fn Planner.set_bells(edit self, school: Str, date: Date, bells: Schedule?, now: Moment) {
  spec new_bells = SchoolDay { school, date }
  claim succeeds == ((old self).school(school) returns it and it.meets_on(date))
  claim if succeeds {
    @school(school).is_after_bells((old self).school(school), date, bells)
  }

  // No lesson that day takes time that the bells give to the next.
  claim if succeeds and @school(school).bells_on(date) != (old self).school(school).bells_on(date) {
    every lesson in @timetable.lessons { @facts(now, new_bells).keeps_to_new_bells(lesson) }
  }

  claim has_same_other_schools(self, old self, school)
  claim has_same_lessons(self, old self)
  claim gives_no_past_time(@timetable.lessons, (old @timetable).lessons, new_bells, now)
  claim if succeeds {
    is_new = @school(school).bells_on(date) != (old self).school(school).bells_on(date)
    @facts(now, if is_new { new_bells } else { none }).is_fair((old @timetable).lessons, @timetable)
  }

  index = @school_index(school)
  had = copy @schools[index].bells_on(date)
  @schools[index].set_bells(date, bells)
  if @school(school).bells_on(date) == had {
    @settle(@timetable.lessons, @timetable.travel, now)
  } else {
    @settle(@timetable.lessons, @timetable.travel, now, SchoolDay { school, date })
  }
}

pub fn Planner.set_travel(edit self, a: Str, b: Str, minutes: Minutes, now: Moment) {
  claim identical(@schools, old @schools) and has_same_lessons(self, old self)
  claim succeeds == (a != b and @school(a) succeeds and @school(b) succeeds)
  claim @gives_no_past_time(old self, now)
  claim if succeeds { @facts(now).is_fair((old @timetable).lessons, @timetable) }
  claim if succeeds {
    @timetable.travel.is_after((old @timetable).travel, a, b, Journey { minutes, since: now })
  }

  error.check(a != b, "a journey joins two different schools")
  var travel = copy @timetable.travel
  travel.set(@school(a).id, @school(b).id, Journey { minutes, since: now })
  @settle(@timetable.lessons, travel, now)
}

// Removing the entry won't give back a lesson that has started, so covering one has to be
// confirmed.
pub fn Planner.add_time_off(edit self, entry: TimeOff, is_backdated: Bool, now: Moment) {
  claim if succeeds { identical(@time_off, old @time_off + [entry]) }
  claim if fails { identical(self, old self) }
  claim if is_backdated { succeeds == ((old @time_off).size < 200) }

  // Unless it's confirmed, each lesson that has started is just as it was.
  claim is_backdated or every was in (old @timetable).lessons {
    if was.status.slot() is some(slot) and slot.starts <= now {
      any lesson in @timetable.lessons { lesson.id == was.id and lesson.status == was.status }
    }
  }

  claim identical(@schools, old @schools) and has_same_lessons(self, old self)
  claim @gives_no_past_time(old self, now)
  claim if succeeds {
    @facts(now, none, entry.spans()).is_fair((old @timetable).lessons, @timetable)
  }

  if @time_off.size >= max_time_off {
    fail error.conflict(
      "a teacher has at most {max_time_off} entries of time off",
      code: "too_much_time_off",
    )
  }

  var changed = copy self
  changed.time_off.push(entry)
  changed.settle(@timetable.lessons, @timetable.travel, now, new_time_off: entry.spans())
  if not is_backdated and not changed.has_started_lessons_of(self, now) { fail lesson_started() }
  self = changed
}

pub fn Planner.remove_time_off(edit self, id: Str, now: Moment) {
  claim succeeds == any entry in old @time_off { entry.id == id }
  claim if succeeds {
    any i, entry in old @time_off {
      entry.id == id and identical(@time_off, (old @time_off).without(i))
    }
  }

  claim identical(@schools, old @schools) and has_same_lessons(self, old self)
  claim @gives_no_past_time(old self, now)
  claim if succeeds { @facts(now).is_fair((old @timetable).lessons, @timetable) }

  index = @time_off.find_where(entry => entry.id == id) else fail error.not_found()
  _ = @time_off.remove(index)
  @settle(@timetable.lessons, @timetable.travel, now)
}

// Puts the schools in this order. It decides later clashes, and doesn't reopen earlier ones.
pub fn Planner.set_priorities(edit self, order: [Text]) {
  claim identical(self, Planner { ..old self, schools: @schools })
  claim is_permutation(@schools, old @schools)
  claim if succeeds {
    every i in 1..@schools.size {
      (order.find(@schools[i - 1].id), order.find(@schools[i].id)) is (some(a), some(b)) and a <= b
    }
  }

  error.check(
    order.size == @schools.size and @schools.all(school => order.has(school.id)),
    "list each of your schools once",
  )

  @schools.sort_by(school => order.find(school.id) else panic("each school is listed"))
}

// Withdraws a booking's confirmed lessons that haven't started.
pub fn Planner.cancel(edit self, school: Str, id: Str, now: Moment) {
  // Every other lesson stays, and that includes the booking's owed and rebooked ones.
  claim every lesson in (old @timetable).lessons {
    ids(@timetable.lessons).has(lesson.id)
      or (lesson.booking == id and lesson.status is :confirmed(slot) and slot.starts > now)
  }

  claim @forgets_no_journey(old self, now)
  claim succeeds == ((old @bookings).get(id)?.school == school)
  claim identical(@schools, old @schools) and has_same_other_bookings(self, old self, id)
  claim @gives_no_past_time(old self, now)
  claim if succeeds { @facts(now).is_fair((old @timetable).lessons, @timetable) }

  edit booking = @bookings.get(id) else fail error.not_found()
  if booking.school != school { fail error.not_found() }
  booking.cancelled_at = booking.cancelled_at else now
  kept = @timetable.lessons.filter(lesson => {
    not (lesson.booking == id and lesson.status is :confirmed(slot) and slot.starts > now)
  })

  if not kept.any(lesson => lesson.booking == id) { @bookings.retain((other, _) => other != id) }
  @settle(kept, @timetable.travel, now)
}

// Removes a school where the teacher has finished, with its bookings and its past lessons. It waits
// until there's been time for any journey from the last of them.
pub fn Planner.remove_school(edit self, id: Str, now: Moment) {
  claim every lesson in (old @timetable).lessons {
    ids(@timetable.lessons).has(lesson.id)
      or (lesson.school == id and lesson.status.slot() is some(slot) and slot.ends <= now)
  }

  claim @forgets_no_journey(old self, now)
  claim if succeeds {
    any i, school in old @schools {
      school.id == id and identical(@schools, (old @schools).without(i))
    }
  }

  claim succeeds
    == ((old self).school(id) succeeds and every lesson in (old @timetable).lessons {
      lesson.school != id or lesson.is_taught(now - 12h)
    })

  claim every key, booking in old @bookings {
    booking.school == id or @bookings.get(key) == booking
  }

  claim if succeeds { @timetable.travel.is_without((old @timetable).travel, id) }
  claim @gives_no_past_time(old self, now)
  claim if succeeds { @facts(now).is_fair((old @timetable).lessons, @timetable) }

  index = @school_index(id)
  last_departure = now - 1m * max_minutes
  if @timetable.lessons.any(it => it.school == id and not it.is_taught(last_departure)) {
    fail error.conflict(
      "the school has lessons that are owed, still to come or less than {max_minutes / 60} hours old",
      code: "unfinished",
    )
  }

  _ = @schools.remove(index)
  @bookings.retain((_, booking) => booking.school != id)
  var travel = copy @timetable.travel
  travel.forget(id)
  @settle(@timetable.lessons.filter(lesson => lesson.school != id), travel, now)
}

// Returns the index of an owed lesson at this school.
fn Planner.owed_index(self, school: Str, id: Str) -> Int {
  index = @timetable.lessons.find_where(lesson => lesson.id == id and lesson.school == school)
    else fail error.not_found()
  if @timetable.lessons[index].status is not :owed(_, _) {
    fail error.conflict("that lesson isn't owed", code: "not_owed")
  }

  index
}

pub data Offer { place: Place, slot: Slot }

// Returns the earliest periods at its school in which an owed lesson could be taught.
pub fn Planner.offers(
  self,
  school: Text,
  lesson: Str,
  from: Date?,
  limit: Int,
  now: Moment,
) -> List<Offer> {
  claim if succeeds {
    every offer in result {
      offer.slot.starts > now
        and @timetable.obstacle(school, offer.slot) is none
        and not is_off(offer.slot, @time_off)
    }
  }

  _ = @owed_index(school, lesson)
  absences = Absences(@time_off)
  var offers = List<Offer>()
  for day in @school(school).open_days() {
    if from is some(first) and day.date < first { continue }
    for period in day.periods {
      if offers.size >= limit { return offers }
      if period.slot.starts <= now or absences.covers(period.slot) { continue }
      if @timetable.obstacle(school, period.slot) is none {
        offers.push(Offer {
          place: Place { turn: day.turn, period: period.number },
          slot: period.slot,
        })
      }
    }
  }

  offers
}

// Gives an owed lesson a replacement period at its school, and returns the lesson.
pub fn Planner.rebook(
  edit self,
  school: Str,
  id: Str,
  date: Date,
  period: PeriodNumber,
  now: Moment,
) -> Lesson {
  // Only a lesson that was owed gets a replacement, which is still to come. No other lesson
  // changes.
  claim identical(self, Planner { ..old self, timetable: @timetable })
  claim @timetable.lessons.size == (old @timetable).lessons.size
  claim every i, before in (old @timetable).lessons {
    after = @timetable.lessons[i]
    after == before
      or (succeeds
        and after == result
        and after.id == id
        and before.id == id
        and before.status is :owed(_, _))
  }

  claim if succeeds {
    result.status is :rebooked(_, slot) and slot.starts > now and @timetable.lessons.has(result)
  }

  index = @owed_index(school, id)
  no_period = error.conflict("the school has no such period still to come", code: "no_periods")
  days = @school(school).open_days()
  day = days.first_where(it => it.date == date) else fail no_period
  slot = day.slot(period) else fail no_period
  if slot.starts <= now { fail no_period }
  replacement: Status = :rebooked(Place { turn: day.turn, period }, slot)
  if Absences(@time_off).covers(slot) or not @timetable.give_time(index, replacement) {
    fail error.conflict("the teacher isn't free then", code: "clash")
  }

  @timetable.lessons[index]
}
