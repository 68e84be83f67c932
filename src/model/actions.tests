// Takes a step in both the model and a planner, and expects the planner to accept or refuse it as
// the model does.
import error
import json
import time { Date }
import ../bells { Slot }
import ../booking { Booking }
import ../day_change { DayChange }
import ../lesson { Clash, Lesson, Place }
import ../planner { Busy, Planner }
import ../samples { at, march, time_off_json }
import ../time_off { NewTimeOff, TimeOff }
import ./model { Bell, DayNumber, Decision, Leave, Model, Site, day_of_march, site_of, with_id }
import ./steps { Step }

// Returns whether the step was a change that may move lessons.
pub fn take_step(edit model: Model, edit planner: Planner, step: Step) -> Bool {
  lessons = copy planner.timetable.lessons
  match step {
    :book(site, day, period, is_short) => {
      model.book(edit planner, site, day, period, if is_short { day + 3 } else { 19 })
    }
    :extend(choice, day, skip_clashes) => if not lessons.is_empty() {
      model.extend(edit planner, lessons[Int(choice) % lessons.size], day + 3, skip_clashes)
    }
    :close(site, day) => {
      model.closed.add((site, day))
      model.change_day(edit planner, site, day, :close)
    }
    :reopen(site, day) => {
      model.closed.retain(it => it != (site, day))
      model.change_day(edit planner, site, day, :reopen)
    }
    :set_bells(site, day, kind) => {
      model.day_kinds[(site, day)] = kind
      model.change_day(edit planner, site, day, :set_bells(kind.bells()))
    }
    :remove(site, _) => return model.remove(edit planner, site)
    :rebook(choice, day, period) => {
      owed = lessons.filter(it => it.status is :owed(_, _))
      if not owed.is_empty() {
        model.rebook(edit planner, owed[Int(choice) % owed.size], day, period)
      }
    }
    :cancel(choice) => if not lessons.is_empty() {
      Lesson { school, booking, .. } = lessons[Int(choice) % lessons.size]
      planner.cancel(school, booking, model.now)
      model.bookings[booking].2 = model.bookings[booking].2 else model.now
      for it in lessons {
        if it.booking == booking and it.status is :confirmed(slot) and slot.starts > model.now {
          _ = model.ids.swap_remove(it.id)
        }
      }
    }
    :set_travel(a, b, minutes) => if a != b { model.set_travel(edit planner, a, b, minutes) }
    :put_first(site) => {
      model.ranking = [site] + model.ranking.filter(it => it != site)
      planner.set_priorities(model.ranking.map(it => copy it.name))
    }
    :wait(tens) => model.now += 10m * Int(tens)
    :take_off(day, hours, is_weekly) => {
      return model.take_off(edit planner, Leave {
        id: "leave {model.leaves_taken}",
        day,
        hours,
        is_weekly,
      })
    }
    :give_back(choice) => {
      if model.leaves.is_empty() { return false }
      planner.remove_time_off(model.leaves.remove(Int(choice) % model.leaves.size).id, model.now)
    }
  }

  match step {
    :close(_, _) | :reopen(_, _) | :set_bells(_, _, _) | :remove(_, _) => true
    :take_off(_, _, _) | :give_back(_) => true
    :cancel(_) => not lessons.is_empty()
    :set_travel(a, b, _) => a != b
    :book(_, _, _, _) | :extend(_, _, _) | :rebook(_, _, _) | :put_first(_) | :wait(_) => false
  }
}

fn Model.set_travel(edit self, edit planner: Planner, a: Site, b: Site, minutes: u8) {
  planner.set_travel(a.name, b.name, minutes, @now)
  for key in [(a, b), (b, a)] { @travel[key] = (minutes, @now) }
}

fn Model.book(edit self, edit planner: Planner, site: Site, first: Int, period: Bell, last: Int) {
  id = "booking {@bookings.size}"
  @bookings[id] = (first, last, none)
  free = @open_days(site).filter(((day, turn)) => {
    first <= day <= last
      and site.day_name(turn) == site.day_name(first)
      and @bell_times(site, day, period) is some(slot)
      and @is_free(site, slot, planner.timetable.lessons)
  })

  (from, until) = (march(day_of_march(first)), march(day_of_march(last)))
  cycle_day = site.day_name(first)
  booking = Booking { id, school: site.name, title: "Art", cycle_day, period, from, until }
  if free.is_empty() {
    expect planner.book(booking, true, @now) fails _
  } else {
    planner.book(booking, true, @now)
  }

  for (_, turn) in free { @ids.add("{id}-{turn + 1}") }
}

// Extends the booking that this lesson is in, until the `last` day.
fn Model.extend(edit self, edit planner: Planner, one: Lesson, last: Int, skip_clashes: Bool) {
  (id, site, period) = (one.booking, site_of(one), one.home.period)
  (_, old_last, cancelled) = @bookings[id]
  before = copy planner
  lessons = before.timetable.lessons[..]
  var periods = List<(Int, Slot)>(), busy = List<Date>(), new_ids = List<Text>()
  for (day, turn) in @open_days(site) {
    if not old_last < day <= last or site.day_name(turn) != site.day_name(one.home.turn) {
      continue
    }

    slot = @bell_times(site, day, period) else continue
    if slot.starts <= @now { continue }
    slid = lessons.filter(it => it.booking == id and it.home.turn == turn)
    periods.push((turn, slot))
    if slid.any(it => it.status.slot() == slot) { continue }
    if not @is_free(site, slot, lessons) {
      busy.push(slot.date)
    } else if slid.all(it => it.status is :rebooked(_, _)) {
      new_ids.push("{id}-{turn + 1}{if slid.is_empty() { "" } else { "-{slid.size + 1}" }}")
    }
  }

  var refusal = ""
  until = march(day_of_march(last))
  planner.extend(site.name, id, until, skip_clashes, @now) catch e {
    refusal = match e {
      Busy(it) => "{it.dates}"
      error.Error(it) => it.code
    }
  }

  expect refusal
    == if cancelled is not none {
      "cancelled"
    } else if last <= old_last {
      "not_later"
    } else if periods.is_empty() {
      "no_periods"
    } else if busy.size == periods.size or (busy.size > 0 and not skip_clashes) {
      "{busy}"
    } else {
      ""
    }

  if refusal != "" {
    expect planner == before
    return
  }

  @bookings[id].1 = last
  @ids.extend(new_ids)
  after = planner.timetable.lessons[..]
  expect planner.bookings[id].until == until
  var returning = List<Text>()
  for (turn, slot) in periods {
    slid = lessons.filter(it => it.booking == id and it.home.turn == turn)
    is_taken =
      after.any(it => it.booking == id and it.home.turn == turn and it.status.slot() == slot)
    expect is_taken != busy.has(slot.date)
    if not is_taken { @skipped.add((id, site, Place { turn, period })) }
    returning.append(slid.filter(it => it.status is :owed(_, _) or not is_taken).map(it => it.id))
  }

  expect lessons.all(it => after.has(it) or returning.has(it.id))
  for lesson in after.filter(it => returning.has(it.id)) {
    @skip(lesson, with_id(lessons, lesson.id), after)
  }
}

// A lesson that an extension leaves out of its period has lost the clash to every lesson in its
// way, unless that's in time off.
fn Model.skip(edit self, lesson: Lesson, was: Lesson, lessons: [Lesson]) {
  if was.status is :rebooked(_, _) { expect lesson.status == was.status }
  if lesson.status is :confirmed(_) { return }
  wanted = @home(lesson) else panic("it's within its booking")
  lost = was.status.listed_at()
  if @leave_at(wanted) is some(id) {
    expect was.status is :rebooked(_, _) or lesson.status == :owed(:time_off(wanted, id), lost)
    return
  }

  winners = lessons.filter(it => @clashes(site_of(lesson), wanted, it))
  stronger = winners.filter(it => @beats(it, lesson, wanted))
  expect was.status is :rebooked(_, _)
    or (if stronger.is_empty() { winners[..] } else { stronger[..] }).any(it => {
      lesson.status == :owed(:clash(Clash { wanted, with_lesson: it.id }), lost)
    })

  for it in winners {
    @decisions.push(Decision {
      loser: lesson.id,
      wanted,
      winner: it.id,
      taken: it.status.listed_at(),
    })
  }
}

fn Model.rebook(self, edit planner: Planner, lesson: Lesson, day: Int, period: Bell) {
  site = site_of(lesson)
  var free = List<Slot>()
  for (open_day, _) in @open_days(site) {
    for bell in 1..=3 {
      slot = @bell_times(site, open_day, bell) else continue
      if @is_free(site, slot, planner.timetable.lessons) { free.push(slot) }
    }
  }

  expect planner.offers(lesson.school, lesson.id, none, 100, @now).map(it => it.slot) == free
  date = march(day_of_march(day))
  if @bell_times(site, day, period) is some(slot) and free.has(slot) {
    expect planner.rebook(lesson.school, lesson.id, date, period, @now).status.slot() == slot
  }

  expect planner.rebook(lesson.school, lesson.id, date, period, @now) fails _
}

// Makes a change that the model has already made. It has to be confirmed just if its day has
// passed, or a lesson that has started can't stay as it is.
fn Model.change_day(self, edit planner: Planner, site: Site, day: DayNumber, change: DayChange) {
  date = march(day_of_march(day))
  is_past = at(date.day, "00:00") + 24h <= @now
  needs_confirming = is_past or planner.timetable.lessons.any(lesson => {
    lesson.status.slot() is some(had) and had.starts <= @now and @due(lesson) != had
  })

  if needs_confirming {
    before = copy planner
    var code = ""
    change.apply(edit planner, site.name, date, false, @now) catch error.Error(e) { code = e.code }
    expect code == if is_past { "past_day" } else { "lesson_started" }
    expect planner == before
  }

  change.apply(edit planner, site.name, date, needs_confirming, @now)
}

// Returns whether there was room for the entry. It has to be confirmed just if it covers a lesson
// that has started.
fn Model.take_off(edit self, edit planner: Planner, leave: Leave) -> Bool {
  date = day_of_march(leave.day)
  weekly_fields = ",\"weekdays\":[\"{Site.cedar.day_name(leave.day)}\"]"
  body = if leave.is_weekly {
    time_off_json(date, 26, leave.hours.fields + weekly_fields)
  } else {
    time_off_json(date, date, leave.hours.fields)
  }

  entry = TimeOff(leave.id, json.decode<NewTimeOff>(body))
  if @leaves.size == 200 {
    expect planner.add_time_off(entry, true, @now) fails error.Error {
      code: "too_much_time_off",
      ..,
    }

    return false
  }

  needs_confirming = planner.timetable.lessons.any(lesson => {
    lesson.status.slot() is some(had) and had.starts <= @now and leave.covers(had)
  })

  if needs_confirming {
    before = copy planner
    expect planner.add_time_off(entry, false, @now) fails error.Error { code: "lesson_started", .. }
    expect planner == before
  }

  planner.add_time_off(entry, needs_confirming, @now)
  @leaves.push(leave)
  @leaves_taken += 1
  true
}

// Returns whether the school could be removed. If so, it's added again, and nothing is known of it.
fn Model.remove(edit self, edit planner: Planner, site: Site) -> Bool {
  own = planner.timetable.lessons.filter(it => it.school == site.name)
  if own.any(it => it.status is :owed(_, _) or it.status.listed_at().ends + 12h > @now) {
    expect planner.remove_school(site.name, @now) fails _
    return false
  }

  planner.remove_school(site.name, @now)
  expect planner.bookings_at(site.name).is_empty()
  planner.add_school(site.school())
  for lesson in own { _ = @ids.swap_remove(lesson.id) }
  @ranking = @ranking.filter(it => it != site) + [site]
  @closed.retain(it => it.0 != site)
  @skipped.retain(it => it.1 != site)
  @day_kinds.retain((key, _) => key.0 != site)
  @travel.retain(((from, to), _) => from != site and to != site)
  true
}
