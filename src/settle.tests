// Takes generated steps on a planner, and checks the rules in NOTES.md after each one. The model
// works out days and times by itself, in plain numbers, and calls nothing of the code's for that.
import error
import json
import random
import ./bells { Schedule }
import ./bystanders
import ./day_change { DayChange }
import ./planner { Busy, Planner, change_some_zones, change_zone }
import ./samples {
  alternating, at, day_off, described, march, short_wednesdays, six_days, time_off_json, weekly,
}
import ./state
import ./time_off { NewTimeOff, TimeOff }
import ./views

table Site | cycle: Str  | day_names: Str                             | slides: Bool {
  alder    | alternating | "A B"                                      | true
  birch    | six_days    | "1 2 3 4 5 6"                              | true
  aspen    | alternating | "A B"                                      | false
  cedar    | weekly      | "monday tuesday wednesday thursday friday" | false
}

// Each term has 20 school days, which are numbered from 0. The steps mostly use the first ten.
type DayNumber = Int where 0 <= it < 10
type Bell = Int where 1 <= it <= 3
type DayKind = usual | late_start | half_day

// The hours of time off, and the same in minutes after midnight. Some only touch a period.
table Hours | fields: Str                        | starts: Int | ends: Int {
  all_day   | ""                                 | 0           | 1440
  early     | `,"ends":"08:30"`                  | 0           | 510
  gap       | `,"starts":"08:50","ends":"09:00"` | 530         | 540
  second    | `,"starts":"09:20","ends":"09:31"` | 560         | 571
  late      | `,"starts":"09:50"`                | 590         | 1440
}

type Step =
  | book(Site, DayNumber, Bell, is_short: Bool)
  | extend(u16, DayNumber, skip_clashes: Bool)
  | close(Site, DayNumber)
  | reopen(Site, DayNumber)
  | set_bells(Site, DayNumber, DayKind)
  | remove(Site, cancels_first: Bool)
  | rebook(u8, DayNumber, Bell)
  | cancel(u16)
  | set_travel(Site, Site, u8)
  | put_first(Site)
  | wait(u8)
  | take_off(DayNumber, Hours, is_weekly: Bool)
  | give_back(u8)

fn day_of_march(day: Int) -> Int { 1 + day / 5 * 7 + day % 5 }

fn Site.day_name(self, turn: Int) -> Text {
  names = @day_names.words().list()
  names[turn % names.size]
}

fn site_of(lesson: Lesson) -> Site { Site.from_name(lesson.school) else panic("not a site") }

const late_bells = `[{"period":1,"starts":"08:30","ends":"09:20"},{"period":2,"starts":"09:30","ends":"10:20"},{"period":3,"starts":"10:50","ends":"11:40"}]`

const half_day_bells =
  `[{"period":1,"starts":"08:00","ends":"08:20"},{"period":2,"starts":"08:40","ends":"09:00"}]`

fn DayKind.bells(self) -> Schedule? {
  match self {
    :usual => none
    :late_start => json.decode<Schedule>(late_bells)
    :half_day => json.decode<Schedule>(half_day_bells)
  }
}

fn Site.school(self) -> School {
  more = if self is :birch { short_wednesdays } else { "" }
  School(@name, described(@cycle, if @slides { "slide" } else { "skip" }, more))
}

// A clash that's been decided: the loser's own period, and the time that the winner has.
data Decision { loser: Text, wanted: Slot, winner: Text, taken: Slot }

// It's on this day, and if it's weekly, on the same weekday for the rest of the term.
data Leave { id: Text, day: Int, hours: Hours, is_weekly: Bool }

fn Leave.covers(self, slot: Slot) -> Bool {
  for day in @day..(if @is_weekly { 20 } else { @day + 1 }) by 5 {
    midnight = at(day_of_march(day), "00:00") - if day >= 10 { 1h } else { 0s }
    (starts, ends) = (midnight + 1m * @hours.starts, midnight + 1m * @hours.ends)
    if max(starts, slot.starts) < min(ends, slot.ends) { return true }
  }

  false
}

type Model {
  now: Moment = at(1, "05:00"),
  ranking: List<Site> = Site.all.map(site => site),
  closed: Set<(Site, Int)> = Set(),
  day_kinds: Map<(Site, Int), DayKind> = Map(),
  travel: Map<(Site, Site), (Int, Moment)> = Map(),
  // The first and last days, and any cancellation.
  bookings: Map<Text, (Int, Int, Moment?)> = Map(),
  ids: Set<Text> = Set(),
  decisions: List<Decision> = [],
  // The periods that each booking's extensions skipped, where no lesson has been confirmed since.
  skipped: Set<(Text, Site, Place)> = Set(),
  // The lessons that are waiting for their own periods. The lowest number is served first.
  waiting: Map<Text, Int> = Map(),
  steps_taken: Int = 0,
  leaves: List<Leave> = [],
  leaves_taken: Int = 0,
}

fn Model.leave_at(self, slot: Slot) -> Text? { @leaves.first_where(it => it.covers(slot))?.id }

fn Model.is_off(self, slot: Slot) -> Bool { @leave_at(slot) is not none }

// Birch has one short period on Wednesdays. A late start has all three, half an hour later. A half
// day has two short ones.
fn Model.bell_times(self, site: Site, day: Int, period: Int) -> Slot? {
  // When each period starts, in minutes after 08:00, and how long they last.
  (bells, length): (List<Int>, Duration) = match @day_kinds.get((site, day)) else :usual {
    :late_start => ([30, 90, 170], 50m)
    :half_day => ([0, 40], 20m)
    :usual if site is :birch and day % 5 == 2 => ([0], 30m)
    :usual => ([0, 60, 140], 50m)
  }

  summer_time = if day >= 10 { 1h } else { 0s }
  minutes = try bells.get(period - 1)
  starts = at(day_of_march(day), "08:00") + 1m * minutes - summer_time
  Slot { date: march(day_of_march(day)), starts, ends: starts + length }
}

// Lives through the term, as the school would, and returns each open day with its turn.
fn Model.open_days(self, site: Site) -> List<(Int, Int)> {
  var days = List<(Int, Int)>(), turn = 0
  for day in 0..20 {
    is_closed = @closed.has((site, day))
    if not is_closed { days.push((day, turn)) }
    if not (is_closed and site.slides) { turn += 1 }
  }

  days
}

fn Model.slot(self, site: Site, place: Place) -> Slot? {
  days = @open_days(site)
  (day, _) = try days.first_where(it => it.1 == place.turn)
  @bell_times(site, day, place.period)
}

fn Model.home(self, lesson: Lesson) -> Slot? {
  slot = try @slot(site_of(lesson), lesson.home)
  (first, last, cancelled) = @bookings[lesson.booking]
  if cancelled is some(moment) and slot.starts > moment { return none }
  if day_of_march(first) <= slot.date.day <= day_of_march(last) { slot } else { none }
}

// Where a lesson that has a time ought to be. If bells keep the start of one that's begun, they may
// only end it sooner, and only while it's under way.
fn Model.due(self, lesson: Lesson) -> Slot? {
  period = if lesson.status is :rebooked(place, _) {
    @slot(site_of(lesson), place)
  } else {
    @home(lesson)
  }

  has = lesson.status.slot() else return period
  rung = try period
  if has.starts > @now or has.starts != rung.starts { return rung }
  if has.ends <= @now { has } else { Slot { ..has, ends: min(has.ends, rung.ends) } }
}

fn Model.too_close(self, site: Site, slot: Slot, other_site: Site, taken: Slot) -> Bool {
  unset = if site == other_site { 0 } else { 12 * 60 }
  (minutes, since) = @travel.get((site, other_site)) else (unset, Moment.epoch())
  later_start = max(slot.starts, taken.starts)
  later_start - min(slot.ends, taken.ends) < if later_start > since { 1m * minutes } else { 0s }
}

fn Model.clashes(self, site: Site, slot: Slot, other: Lesson) -> Bool {
  other.status.slot() is some(taken) and @too_close(site, slot, site_of(other), taken)
}

fn Model.is_free(self, site: Site, slot: Slot, lessons: [Lesson]) -> Bool {
  slot.starts > @now and not @is_off(slot) and not lessons.any(other => @clashes(site, slot, other))
}

fn Model.rank(self, lesson: Lesson) -> Int { @ranking.find(site_of(lesson)) else panic("unranked") }

// Whether `other` has a time that keeps the lesson from this one, and the better right to it.
fn Model.beats(self, other: Lesson, lesson: Lesson, wanted: Slot) -> Bool {
  taken = other.status.slot() else return false
  @clashes(site_of(lesson), wanted, other)
    and (taken.starts <= @now
      or @rank(other) <= @rank(lesson)
      or @decisions.has(Decision { loser: lesson.id, wanted, winner: other.id, taken }))
}

// Returns the clashes that stand after a change. Each owed lesson has lost to all that beat it, and
// one that has a replacement, or is in time off, has still lost to those that it lost to before.
fn Model.decide(self, lessons: [Lesson]) -> List<Decision> {
  var decisions = List<Decision>()
  for lesson in lessons {
    wanted = @home(lesson) else continue
    if lesson.status is :confirmed(_) or wanted.starts <= @now { continue }
    for other in lessons.filter(it => @beats(it, lesson, wanted)) {
      taken = other.status.listed_at()
      decision = Decision { loser: lesson.id, wanted, winner: other.id, taken }
      is_competing = lesson.status is :owed(_, _) and not @is_off(wanted)
      if is_competing or @decisions.has(decision) { decisions.push(decision) }
    }
  }

  decisions
}

fn Model.set_travel(edit self, edit planner: Planner, a: Site, b: Site, minutes: u8) {
  planner.set_travel(a.name, b.name, minutes, @now)
  for key in [(a, b), (b, a)] { @travel[key] = (minutes, @now) }
}

fn Model.book(edit self, edit planner: Planner, site: Site, first: Int, period: Bell, last: Int) {
  id = "booking {@bookings.size}"
  @bookings[id] = (first, last, none)
  free = @open_days(site).filter(((day, turn)) => {
    first <= day <= last
      and site.day_name(turn) == site.day_name(first)
      and @bell_times(site, day, period) is some(slot)
      and @is_free(site, slot, planner.timetable.lessons)
  })

  (from, until) = (march(day_of_march(first)), march(day_of_march(last)))
  cycle_day = site.day_name(first)
  booking = Booking { id, school: site.name, title: "Art", cycle_day, period, from, until }
  if free.is_empty() {
    expect planner.book(booking, true, @now) fails _
  } else {
    planner.book(booking, true, @now)
  }

  for (_, turn) in free { @ids.add("{id}-{turn + 1}") }
}

// Extends the booking that this lesson is in, until the `last` day.
fn Model.extend(edit self, edit planner: Planner, one: Lesson, last: Int, skip_clashes: Bool) {
  (id, site, period) = (one.booking, site_of(one), one.home.period)
  (_, old_last, cancelled) = @bookings[id]
  before = copy planner
  lessons = before.timetable.lessons[..]
  var periods = List<(Int, Slot)>(), busy = List<Date>(), new_ids = List<Text>()
  for (day, turn) in @open_days(site) {
    if not old_last < day <= last or site.day_name(turn) != site.day_name(one.home.turn) {
      continue
    }

    slot = @bell_times(site, day, period) else continue
    if slot.starts <= @now { continue }
    slid = lessons.filter(it => it.booking == id and it.home.turn == turn)
    periods.push((turn, slot))
    if slid.any(it => it.status.slot() == slot) { continue }
    if not @is_free(site, slot, lessons) {
      busy.push(slot.date)
    } else if slid.all(it => it.status is :rebooked(_, _)) {
      new_ids.push("{id}-{turn + 1}{if slid.is_empty() { "" } else { "-{slid.size + 1}" }}")
    }
  }

  var refusal = ""
  until = march(day_of_march(last))
  planner.extend(site.name, id, until, skip_clashes, @now) catch e {
    refusal = match e {
      Busy(it) => "{it.dates}"
      error.Error(it) => it.code
    }
  }

  expect refusal
    == if cancelled is not none {
      "cancelled"
    } else if last <= old_last {
      "not_later"
    } else if periods.is_empty() {
      "no_periods"
    } else if busy.size == periods.size or (busy.size > 0 and not skip_clashes) {
      "{busy}"
    } else {
      ""
    }

  if refusal != "" {
    expect planner == before
    return
  }

  @bookings[id].1 = last
  @ids.extend(new_ids)
  after = planner.timetable.lessons[..]
  expect planner.bookings[id].until == until
  var returning = List<Text>()
  for (turn, slot) in periods {
    slid = lessons.filter(it => it.booking == id and it.home.turn == turn)
    is_taken =
      after.any(it => it.booking == id and it.home.turn == turn and it.status.slot() == slot)
    expect is_taken != busy.has(slot.date)
    if not is_taken { @skipped.add((id, site, Place { turn, period })) }
    returning.append(slid.filter(it => it.status is :owed(_, _) or not is_taken).map(it => it.id))
  }

  expect lessons.all(it => after.has(it) or returning.has(it.id))
  for lesson in after.filter(it => returning.has(it.id)) {
    @skip(lesson, with_id(lessons, lesson.id), after)
  }
}

// A lesson that an extension leaves out of its period has lost the clash to every lesson in its
// way, unless that's in time off.
fn Model.skip(edit self, lesson: Lesson, was: Lesson, lessons: [Lesson]) {
  if was.status is :rebooked(_, _) { expect lesson.status == was.status }
  if lesson.status is :confirmed(_) { return }
  wanted = @home(lesson) else panic("it's within its booking")
  lost = was.status.listed_at()
  if @leave_at(wanted) is some(id) {
    expect was.status is :rebooked(_, _) or lesson.status == :owed(:time_off(wanted, id), lost)
    return
  }

  winners = lessons.filter(it => @clashes(site_of(lesson), wanted, it))
  stronger = winners.filter(it => @beats(it, lesson, wanted))
  expect was.status is :rebooked(_, _)
    or (if stronger.is_empty() { winners[..] } else { stronger[..] }).any(it => {
      lesson.status == :owed(:clash(Clash { wanted, with_lesson: it.id }), lost)
    })

  for it in winners {
    @decisions.push(Decision {
      loser: lesson.id,
      wanted,
      winner: it.id,
      taken: it.status.listed_at(),
    })
  }
}

fn Model.rebook(self, edit planner: Planner, lesson: Lesson, day: Int, period: Bell) {
  site = site_of(lesson)
  var free = List<Slot>()
  for (open_day, _) in @open_days(site) {
    for bell in 1..=3 {
      slot = @bell_times(site, open_day, bell) else continue
      if @is_free(site, slot, planner.timetable.lessons) { free.push(slot) }
    }
  }

  expect planner.offers(lesson.school, lesson.id, none, 100, @now).map(it => it.slot) == free
  date = march(day_of_march(day))
  if @bell_times(site, day, period) is some(slot) and free.has(slot) {
    expect planner.rebook(lesson.school, lesson.id, date, period, @now).status.slot() == slot
  }

  expect planner.rebook(lesson.school, lesson.id, date, period, @now) fails _
}

// Makes a change that the model has already made. It has to be confirmed just if its day has
// passed, or a lesson that has started can't stay as it is.
fn Model.change_day(self, edit planner: Planner, site: Site, day: DayNumber, change: DayChange) {
  date = march(day_of_march(day))
  is_past = at(date.day, "00:00") + 24h <= @now
  needs_confirming = is_past or planner.timetable.lessons.any(lesson => {
    lesson.status.slot() is some(had) and had.starts <= @now and @due(lesson) != had
  })

  if needs_confirming {
    before = copy planner
    var code = ""
    change.apply(edit planner, site.name, date, false, @now) catch error.Error(e) { code = e.code }
    expect code == if is_past { "past_day" } else { "lesson_started" }
    expect planner == before
  }

  change.apply(edit planner, site.name, date, needs_confirming, @now)
}

// Returns whether there was room for the entry. It has to be confirmed just if it covers a lesson
// that has started.
fn Model.take_off(edit self, edit planner: Planner, leave: Leave) -> Bool {
  date = day_of_march(leave.day)
  weekly_fields = ",\"weekdays\":[\"{Site.cedar.day_name(leave.day)}\"]"
  body = if leave.is_weekly {
    time_off_json(date, 26, leave.hours.fields + weekly_fields)
  } else {
    time_off_json(date, date, leave.hours.fields)
  }

  entry = TimeOff(leave.id, json.decode<NewTimeOff>(body))
  if @leaves.size == 200 {
    expect planner.add_time_off(entry, true, @now) fails error.Error {
      code: "too_much_time_off",
      ..,
    }

    return false
  }

  needs_confirming = planner.timetable.lessons.any(lesson => {
    lesson.status.slot() is some(had) and had.starts <= @now and leave.covers(had)
  })

  if needs_confirming {
    before = copy planner
    expect planner.add_time_off(entry, false, @now) fails error.Error { code: "lesson_started", .. }
    expect planner == before
  }

  planner.add_time_off(entry, needs_confirming, @now)
  @leaves.push(leave)
  @leaves_taken += 1
  true
}

// Returns whether the school could be removed. If so, it's added again, and nothing is known of it.
fn Model.remove(edit self, edit planner: Planner, site: Site) -> Bool {
  own = planner.timetable.lessons.filter(it => it.school == site.name)
  if own.any(it => it.status is :owed(_, _) or it.status.listed_at().ends + 12h > @now) {
    expect planner.remove_school(site.name, @now) fails _
    return false
  }

  planner.remove_school(site.name, @now)
  expect planner.bookings_at(site.name).is_empty()
  planner.add_school(site.school())
  for lesson in own { _ = @ids.swap_remove(lesson.id) }
  @ranking = @ranking.filter(it => it != site) + [site]
  @closed.retain(it => it.0 != site)
  @skipped.retain(it => it.1 != site)
  @day_kinds.retain((key, _) => key.0 != site)
  @travel.retain(((from, to), _) => from != site and to != site)
  true
}

// Returns whether the step was a change that may move lessons.
fn Model.take_step(edit self, edit planner: Planner, step: Step) -> Bool {
  lessons = copy planner.timetable.lessons
  match step {
    :book(site, day, period, is_short) => {
      @book(edit planner, site, day, period, if is_short { day + 3 } else { 19 })
    }
    :extend(choice, day, skip_clashes) => if not lessons.is_empty() {
      @extend(edit planner, lessons[Int(choice) % lessons.size], day + 3, skip_clashes)
    }
    :close(site, day) => {
      @closed.add((site, day))
      @change_day(edit planner, site, day, :close)
    }
    :reopen(site, day) => {
      @closed.retain(it => it != (site, day))
      @change_day(edit planner, site, day, :reopen)
    }
    :set_bells(site, day, kind) => {
      @day_kinds[(site, day)] = kind
      @change_day(edit planner, site, day, :set_bells(kind.bells()))
    }
    :remove(site, _) => return @remove(edit planner, site)
    :rebook(choice, day, period) => {
      owed = lessons.filter(it => it.status is :owed(_, _))
      if not owed.is_empty() {
        @rebook(edit planner, owed[Int(choice) % owed.size], day, period)
      }
    }
    :cancel(choice) => if not lessons.is_empty() {
      Lesson { school, booking, .. } = lessons[Int(choice) % lessons.size]
      planner.cancel(school, booking, @now)
      @bookings[booking].2 = @bookings[booking].2 else @now
      for it in lessons {
        if it.booking == booking and it.status is :confirmed(slot) and slot.starts > @now {
          _ = @ids.swap_remove(it.id)
        }
      }
    }
    :set_travel(a, b, minutes) => if a != b { @set_travel(edit planner, a, b, minutes) }
    :put_first(site) => {
      @ranking = [site] + @ranking.filter(it => it != site)
      planner.set_priorities(@ranking.map(it => copy it.name))
    }
    :wait(tens) => @now += 10m * Int(tens)
    :take_off(day, hours, is_weekly) => {
      return @take_off(edit planner, Leave { id: "leave {@leaves_taken}", day, hours, is_weekly })
    }
    :give_back(choice) => {
      if @leaves.is_empty() { return false }
      planner.remove_time_off(@leaves.remove(Int(choice) % @leaves.size).id, @now)
    }
  }

  match step {
    :close(_, _) | :reopen(_, _) | :set_bells(_, _, _) | :remove(_, _) => true
    :take_off(_, _, _) | :give_back(_) => true
    :cancel(_) => not lessons.is_empty()
    :set_travel(a, b, _) => a != b
    :book(_, _, _, _) | :extend(_, _, _) | :rebook(_, _, _) | :put_first(_) | :wait(_) => false
  }
}

fn Model.check(self, before: [Lesson], lessons: [Lesson]) {
  expect lessons.size == @ids.size and Set.of(lessons.map(it => it.id)) == @ids
  for index, lesson in lessons {
    site = site_of(lesson)
    earlier = before.first_where(it => it.id == lesson.id)
    had = earlier?.status.slot()
    if lesson.status.slot() is some(slot) {
      expect @due(lesson) == slot and not @is_off(slot)
      if slot.starts <= @now {
        expect earlier is some(was) and slot.starts == had?.starts and slot == @due(was)
      }

      expect not lessons[..index].any(other => @clashes(site, slot, other))

      // It only leaves a replacement that it can't keep.
      if earlier is some(was) and was.status is :rebooked(_, _) and lesson.status is :confirmed(_) {
        if @due(was) is some(wanted) and wanted.starts > @now and not @is_off(wanted) {
          expect lessons.any(other => other.id != lesson.id and @beats(other, lesson, wanted))
        }
      }

      continue
    }

    // An owed lesson is only kept from its own period by time off, or by one with a better right.
    if @home(lesson) is some(home) and home.starts > @now and not @is_off(home) {
      expect lessons.any(other => @beats(other, lesson, home))
    }

    // One that has just lost a time that it could have had gave way to time off, or else to a
    // lesson with a better right.
    if earlier is some(was) and had is not none and @due(was) is some(wanted) {
      if @leave_at(wanted) is some(id) and (wanted == had or wanted.starts > @now) {
        expect lesson.status == :owed(:time_off(wanted, id), was.status.listed_at())
        continue
      }

      expect wanted != had or wanted.starts > @now
      if wanted.starts <= @now { continue }
      :owed(:clash(clash), _) = lesson.status else panic("it's owed for the wrong reason")
      winner = with_id(lessons, clash.with_lesson)
      expect clash.wanted == wanted and @clashes(site, wanted, winner)
      expect @rank(winner) <= @rank(lesson) or winner.status.listed_at().starts <= @now
      expect winner.school != lesson.school or with_id(before, winner.id).status is not :owed(_, _)
    }
  }
}

fn with_id(lessons: [Lesson], id: Str) -> Lesson {
  lessons.first_where(it => it.id == id) else panic("no such lesson")
}

// A loser only gets the period of a clash that stands if time off or a third lesson could displace
// the winner.
fn Model.check_decisions(self, before: [Lesson], lessons: [Lesson]) {
  for decision in @decisions {
    if not @ids.has(decision.loser) or not @ids.has(decision.winner) { continue }
    (loser, winner) = (with_id(lessons, decision.loser), with_id(before, decision.winner))
    if loser.status != :confirmed(decision.wanted) { continue }
    if @due(winner) != decision.taken or @is_off(decision.taken) { continue }
    if not @clashes(site_of(loser), decision.wanted, winner) { continue }
    expect before.any(third => {
      third.id != loser.id
        and @rank(third) < @rank(winner)
        and [@due(third), @home(third)].any(
          it => it is some(slot) and @clashes(site_of(third), slot, winner)
        )
    })
  }
}

// After a change, each owed lesson says what keeps it from its own period now.
fn Model.check_reasons(self, before: [Lesson], lessons: [Lesson]) {
  for lesson in lessons {
    :owed(reason, lost) = lesson.status else continue
    (site, was) = (site_of(lesson), with_id(before, lesson.id).status)
    expect lost == was.listed_at()

    // A replacement that has just been lost has its own reason.
    if was is :rebooked(_, _) { continue }
    period = @slot(site, lesson.home)
    if @bookings[lesson.booking].2 is not none or (period is some(it) and it.starts <= @now) {
      continue
    }

    if @home(lesson) is some(wanted) and @leave_at(wanted) is some(id) {
      expect reason == :time_off(wanted, id)
    } else if @home(lesson) is some(wanted) {
      :clash(clash) = reason else panic("only a clash keeps it from its period")
      winner = with_id(lessons, clash.with_lesson)
      expect clash.wanted == wanted and @beats(winner, lesson, wanted)

      // A school's own periods never get in each other's way.
      expect winner.school != lesson.school or winner.place() == lesson.home
    } else if period is not none {
      expect reason == :outside_booking
    } else if @open_days(site).any(it => it.1 == lesson.home.turn) {
      expect reason == :no_such_period
    } else {
      expect reason == if site.slides { :past_term } else { :closed }
    }
  }
}

fn Model.is_outside_booking(self, lesson: Lesson) -> Bool {
  (first, last, _) = @bookings[lesson.booking]
  @open_days(site_of(lesson))
    .any(((day, turn)) => turn == lesson.home.turn and not first <= day <= last)
}

// A period goes to the lesson that had it last, or else to the one that has waited longest. One
// that begins to wait goes behind those, and behind a replacement that has just lost that period.
fn Model.check_waiting(edit self, before: [Lesson], lessons: [Lesson]) {
  @steps_taken += 1
  var numbers = Map<Text, Int>()
  for was in before {
    numbers[was.id] = match was.status {
      :confirmed(_) => -@steps_taken
      :rebooked(place, _) if place == was.home => 2 * @steps_taken
      else => @waiting.get(was.id) else (2 * @steps_taken + 1)
    }
  }

  waiting = lessons.filter(it => it.status is :owed(_, _) and not @is_outside_booking(it))
  for lesson in waiting.filter(it => @home(it) is not none) {
    for other in lessons {
      if other.status is :confirmed(_)
          and other.home == lesson.home
          and other.school == lesson.school {
        expect numbers[other.id] <= numbers[lesson.id]
      }
    }
  }

  @waiting = Map.of(waiting, it => (it.id, numbers[it.id]))
}

// Whether a lesson keeps this period of its school's from being uncovered.
fn Model.is_cover(self, lesson: Lesson, place: Place) -> Bool {
  if lesson.status.slot() is not none and lesson.place() == place { return true }
  lesson.home == place
    and @home(lesson) is not none
    and not @skipped.has((lesson.booking, site_of(lesson), place))
}

fn Model.check_uncovered(self, before: [Lesson], planner: Planner, site: Site) {
  lessons = planner.timetable.lessons.filter(it => it.school == site.name)
  displaced = lessons.filter(lesson => {
    lesson.status is :owed(:clash(_) | :time_off(_, _), _)
      and before.any(was => was.id == lesson.id and was.status is :confirmed(_))
  })

  days = @open_days(site)
  for listed in views.booking_views(planner, site.name, planner.bookings_at(site.name), @now) {
    (first, last, cancelled) = @bookings[listed.id]
    var uncovered = List<Date>()
    for (day, turn) in days {
      if not first <= day <= last or site.day_name(turn) != site.day_name(first) { continue }
      slot = @bell_times(site, day, listed.period) else continue
      if slot.starts <= @now or cancelled is not none { continue }
      place = Place { turn, period: listed.period }
      if not lessons.any(it => @is_cover(it, place)) { uncovered.push(slot.date) }

      // Whatever the rule says, a school isn't asked to book again what it has just lost.
      expect not (listed.uncovered.has(slot.date) and displaced.any(it => it.home == place))
    }

    expect listed.uncovered == uncovered
  }
}

// The school whose secretary could take this step.
fn Step.school(self, lessons: [Lesson]) -> Text? {
  owed = lessons.filter(it => it.status is :owed(_, _))
  match self {
    :book(site, _, _, _) | :close(site, _) | :reopen(site, _) | :set_bells(site, _, _) => site.name
    :rebook(choice, _, _) if not owed.is_empty() => owed[Int(choice) % owed.size].school
    :cancel(choice) | :extend(choice, _, _) if not lessons.is_empty() =>
      lessons[Int(choice) % lessons.size].school
    else => none
  }
}

fn expect_no_new_rules(planner: Planner, now: Moment) {
  var restarted = copy planner
  expect not restarted.follow_zone_rules(now)
}

// Reopens a day that no step closes.
fn after_empty_change(take planner: Planner, now: Moment) -> Planner {
  planner.set_closed("alder", march(26), false, now)
  planner
}

fn statuses(planner: Planner) -> Map<Text, Status> {
  Map.of(planner.timetable.lessons, it => (it.id, it.status))
}

fn times(planner: Planner) -> Map<Text, Slot?> {
  Map.of(planner.timetable.lessons, it => (it.id, it.status.slot()))
}

fn Model.step_and_check(edit self, edit planner: Planner, step: Step) {
  if step is :remove(site, true) { @cancel_bookings(edit planner, site) }
  earlier = copy planner
  is_change = @take_step(edit planner, step)
  (before, lessons) = (earlier.timetable.lessons[..], planner.timetable.lessons[..])

  // Whatever a secretary may do passes the checks on its save.
  if step.school(before) is some(school) {
    expect bystanders.differs_only_at(school, earlier, planner)
    expect bystanders.are_respected(school, earlier, planner.timetable, @now)
  }

  expect state.keeps_displaced_lessons(earlier, planner, @now)
  expect_no_new_rules(planner, @now)
  expect times(after_empty_change(planner, @now)) == times(planner)
  @check(before, lessons)
  @check_decisions(before, lessons)
  @check_waiting(before, lessons)
  @skipped.retain(((_, site, place)) => {
    not lessons.any(
      it => it.school == site.name and it.home == place and it.status is :confirmed(_)
    )
  })

  for site in Site.all { @check_uncovered(before, planner, site) }
  if is_change {
    @check_reasons(before, lessons)
    @decisions = @decide(lessons)
  } else if step is not :extend(_, _, _) {
    expect before.all(
      it => lessons.has(it) or (step is :rebook(_, _, _) and it.status is :owed(_, _))
    )
  }
}

fn Model.cancel_bookings(edit self, edit planner: Planner, site: Site) {
  loop {
    index = planner.timetable.lessons.find_where(it => {
      it.school == site.name and it.status is :confirmed(slot) and slot.starts > @now
    }) else return

    @step_and_check(edit planner, :cancel(u16(index)))
  }
}

fn run(steps: List<Step>) -> (Planner, Model) {
  var planner = Planner(), model = Model {}
  for site in Site.all {
    planner.add_school(site.school())
    for other in Site.all[..Int(site)] { model.set_travel(edit planner, site, other, 20) }
  }

  // A busy start, so that most closures cause clashes.
  opening: List<Step> = [
    :book(:alder, 0, 1, false),
    :book(:aspen, 1, 1, false),
    :book(:birch, 1, 2, false),
    :book(:cedar, 3, 3, false),
    :book(:birch, 2, 3, false),
    :book(:birch, 4, 3, true),
  ]

  for step in opening + steps { model.step_and_check(edit planner, step) }
  (planner, model)
}

test "any steps keep the rules" (steps: List<Step>) {
  set_time_limit(5m)
  _ = run(steps)
}

// Generated steps are few and far apart, so these crowd many into the first week.
fn crowded_steps(seed: u64) -> List<Step> {
  var rng = random.new(seed), steps = List<Step>()
  for _ in 0..70 {
    (site, other) = (Site.all[rng.below(4)], Site.all[rng.below(4)])
    (day, period, choice) = (rng.below(5), 1 + rng.below(3), u8(rng.below(100)))
    steps.push(match rng.below(23) {
      0..=4 => :book(site, day, period, choice < 80)
      5..=8 => :close(site, day)
      9..=11 => :reopen(site, day)
      12..=14 => :set_bells(site, day, DayKind.all[rng.below(3)])
      15 | 16 => :rebook(choice, day, period)
      17 | 18 => :set_travel(site, other, choice)
      19 | 20 => :put_first(site)
      21 => :remove(site, choice < 80)
      else => if choice < 50 { :cancel(choice) } else { :wait(choice) }
    })
  }

  steps
}

test "a crowded week keeps the rules" (seed: u64) {
  set_time_limit(5m)
  _ = run(crowded_steps(seed))
}

// Takes time off between the steps, and gives it back a little more often, so that it seldom fills
// the week.
fn with_time_off(steps: [Step], seed: u64) -> List<Step> {
  var rng = random.new(~seed), mixed = List<Step>()
  for step in steps {
    mixed.push(step)
    match rng.below(14) {
      0..=1 => mixed.push(:take_off(rng.below(5), Hours.all[rng.below(5)], rng.below(4) == 0))
      2..=4 => mixed.push(:give_back(u8(rng.below(100))))
      else => {}
    }
  }

  mixed
}

test "a crowded week with time off keeps the rules" (seed: u64) {
  set_time_limit(5m)
  _ = run(with_time_off(crowded_steps(seed), seed))
}

// Extends bookings between the steps.
fn with_extensions(steps: [Step], seed: u64) -> List<Step> {
  var rng = random.new(seed ^ 1), mixed = List<Step>()
  for step in steps {
    mixed.push(step)
    if rng.below(2) == 0 {
      mixed.push(:extend(u16(rng.below(1_000)), rng.below(10), rng.below(4) > 0))
    }
  }

  mixed
}

test "a crowded week with extensions keeps the rules" (seed: u64) {
  set_time_limit(5m)
  _ = run(with_extensions(with_time_off(crowded_steps(seed), seed), seed))
}

// Crowded weeks seldom have several lessons waiting for one period, so these steps book only one
// school's third period.
test "lessons of one school that want the same period are served in turn" (seed: u64) {
  set_time_limit(5m)
  var rng = random.new(seed), steps: List<Step> = []
  site = if rng.below(3) == 0 { Site.aspen } else { Site.alder }
  for other in Site.all { steps.push(:remove(other, true)) }
  for _ in 0..120 {
    (day, choice) = (rng.below(6), u8(rng.below(100)))
    steps.push(match rng.below(20) {
      0..=2 => :book(site, day, 3, true)
      3..=4 => :close(site, day)
      5..=8 => :reopen(site, day)
      9..=11 => :rebook(choice, day, 1 + rng.below(3))
      12..=13 => :take_off(day, :all_day, false)
      14..=16 => :give_back(choice)
      17 => :set_bells(site, day, if choice < 40 { :half_day } else { :usual })
      18 => :extend(choice, day, true)
      else => :wait(choice / 4)
    })
  }

  _ = run(steps)
}

test "a start does just what a change would do under a zone's new rules, and only once" (
  seed: u64,
) {
  set_time_limit(5m)
  var (saved, model) = run(with_extensions(with_time_off(crowded_steps(seed)[..30], seed), seed))
  model.step_and_check(edit saved, :reopen(:alder, 9))
  model.step_and_check(edit saved, :reopen(:alder, 9))  // No reason is now for a lost replacement.
  var rng = random.new(seed)
  for _ in 0..30 {
    var planner = copy saved
    time_zone = ["America/Chicago", "America/Halifax"][rng.below(2)]
    change_some_zones(edit planner, edit rng, "America/New_York", time_zone)
    now = max(model.now, at(1 + rng.below(5), "06:50") + 10m * rng.below(30))
    changed = after_empty_change(planner, now)
    _ = planner.follow_zone_rules(now)
    expect statuses(planner) == statuses(changed)
    expect_no_new_rules(planner, now)
  }
}

test "an empty change moves nothing, though lessons started by a zone's older rules" (seed: u64) {
  set_time_limit(5m)
  (saved, model) = run(crowded_steps(seed)[..30])
  var rng = random.new(seed)
  for _ in 0..30 {
    var planner = copy saved
    change_zone(
      edit planner,
      "America/New_York",
      ["America/Chicago", "America/Halifax"][rng.below(2)],
    )
    day = rng.below(5)
    now = max(model.now, at(day_of_march(day), "08:00") + 10m * rng.below(20))
    _ = planner.follow_zone_rules(now)
    if rng.below(2) == 0 {
      planner.add_time_off(
        day_off("off", day_of_march(day), Hours.all[rng.below(5)].fields),
        true,
        now,
      )
    }

    before = times(planner)
    expect times(after_empty_change(planner, now)) == before
    for site in Site.all {
      bells = (model.day_kinds.get((site, day)) else :usual).bells()
      planner.set_bells(site.name, march(day_of_march(day)), bells, now)
      expect times(planner) == before
    }
  }
}

test "a storm leaves the same lessons confirmed, in whatever order the schools close" (seed: u64) {
  set_time_limit(5m)
  expect_same_storms(crowded_steps(seed), seed)
}

test "the order of a storm doesn't matter with time off either" (seed: u64) {
  set_time_limit(5m)
  expect_same_storms(with_time_off(crowded_steps(seed), seed), seed)
}

test "the order of a storm doesn't matter after extensions" (seed: u64) {
  set_time_limit(5m)
  expect_same_storms(with_extensions(crowded_steps(seed), seed), seed)
}

fn expect_same_storms(steps: [Step], seed: u64) {
  (planner, model) = run(steps.filter(it => it is not :rebook(_, _, _) | :put_first(_)))

  // With the priorities unchanged, only a skip decides a clash for a lower school.
  lessons = planner.timetable.lessons[..]
  if model.decisions.any(it => {
    it.taken.starts > model.now
      and model.rank(with_id(lessons, it.winner)) > model.rank(with_id(lessons, it.loser))
  }) {
    return
  }

  var rng = random.new(seed), sites = Site.all.map(site => site)
  for day in 0..5 {
    if at(day_of_march(day), "00:00") <= model.now { continue }
    rng.shuffle(edit sites)
    closing = sites[..2 + rng.below(3)]
    expect after_storm(planner, model, closing, day)
      == after_storm(planner, model, closing.reversed(), day)
  }
}

// Returns each lesson's time after these schools have closed, one by one.
fn after_storm(
  take planner: Planner,
  take model: Model,
  sites: [Site],
  day: DayNumber,
) -> Map<Text, Slot?> {
  for site in sites { model.step_and_check(edit planner, :close(site, day)) }
  times(planner)
}

// Generated steps seldom meet a lesson that's under way, so this tries every late change to the
// first days of the term, at each point of a school morning.
test "a closure that's entered late, and then taken back, keeps the rules" {
  set_time_limit(5m)
  (site, day) = (each(Site.all), each(0..4))
  steps: List<Step> = [
    :put_first(each(Site.alder, Site.birch)),
    :wait(144),
    :wait(each(0, 144)),
    :wait(each(0, 19, 25, 33)),
    :close(site, day),
    :wait(6),
    :reopen(site, day),
  ]

  _ = run(steps)
}

test "bells that are changed late, and then given back, keep the rules" {
  set_time_limit(5m)
  (site, day) = (each(Site.all), each(1, 2))
  steps: List<Step> = [
    :wait(144),
    :wait(each(0, 144)),
    :wait(each(0, 19, 21, 25)),
    :set_bells(site, day, each(DayKind.late_start, DayKind.half_day)),
    :wait(each(0, 1)),
    :set_bells(site, day, :usual),
  ]

  _ = run(steps)
}

test "time off that's entered late, and then given back, keeps the rules" {
  set_time_limit(5m)
  steps: List<Step> = [
    :close(:alder, 0),
    :rebook(0, 1, 3),
    :wait(144),
    :wait(each(0, 18, 19, 23, 25, 33)),
    :take_off(1, each(Hours.all), false),
    :set_bells(:alder, 1, each(DayKind.all)),
    :wait(1),
    :give_back(0),
  ]

  _ = run(steps)
}

// Aspen has the first two periods on Tuesday, and Birch wants the second.
test "any two changes of bells in one school morning keep the rules" {
  set_time_limit(5m)
  steps: List<Step> = [
    :put_first(:aspen),
    :close(:birch, 1),
    :book(:aspen, 1, 2, true),
    :reopen(:birch, 1),
    :set_bells(:aspen, 1, each(DayKind.all)),
    :wait(144),
    :wait(each(18, 19, 20, 21, 23, 24)),
    :set_bells(:aspen, 1, each(DayKind.all)),
    :wait(each(0, 1)),
    :set_bells(:aspen, 1, each(DayKind.all)),
  ]

  _ = run(steps)
}

// Generated steps seldom remove a school on a day when its last lesson is in another's way.
test "a school can be removed 12 hours after its last lesson, so no journey from it is lost" {
  // It's 08:40, 08:50, 20:40 or 20:50 on Thursday. Aspen's lesson ends at 08:50, and Cedar's starts
  // at 10:20.
  tens: u8 = each(22, 23, 94, 95)
  steps: List<Step> = [
    :set_travel(:aspen, :cedar, 100),
    :wait(216),
    :wait(216),
    :wait(tens),
    :remove(:aspen, true),
    :book(:aspen, 4, 2, false),
  ]

  (planner, _) = run(steps)
  expect (planner.schools.last()?.id == "aspen") == (tens == 95)
  expect with_id(planner.timetable.lessons, "booking 3-4").status is :owed(_, _)
}

// Generated steps seldom extend a booking twice over a lesson that has slid out of it. Each round's
// closures slide Alder's lesson on the third day to the day where it `lands`.
test "a booking that's extended twice over its own lessons keeps the rules" {
  set_time_limit(5m)
  var (planner, model) = run([
    :remove(:birch, true),
    :remove(:cedar, true),
    :put_first(each(Site.alder, Site.cedar)),
    :book(:alder, 0, 3, true),
  ])

  rounds: List<(List<DayNumber>, DayNumber)> = [([0, 1], 4), ([4, 5, 6, 7], 8)]
  for (closed, lands) in rounds {
    busy: List<Step> = match each(0..3) {
      0 => []
      1 => [:take_off(lands, :all_day, false)]
      else => [
        :set_travel(:alder, :cedar, 20),
        :set_travel(:aspen, :cedar, 20),
        :book(:cedar, lands, 3, true),
      ]
    }

    for step in closed.map(day => Step.close(:alder, day)) + busy {
      model.step_and_check(edit planner, step)
    }

    owed = planner.timetable.lessons.filter(it => it.status is :owed(_, _))
    slid = owed.find_where(it => it.booking == "booking 6" and it.home.turn == 2)
    if slid is some(choice) and each(false, true) {
      (later, period) = each((0, 2), (0, 3), (1, 3))
      model.step_and_check(edit planner, :rebook(u8(choice), lands + later, period))
    }

    choice = planner.timetable.lessons.find_where(it => it.booking == "booking 6")
      else panic("it has lessons")
    model.step_and_check(edit planner, :extend(u16(choice), lands - 1, true))
  }

  for day in 0..8 { model.step_and_check(edit planner, :reopen(:alder, day)) }
}
