// Checks the rules in NOTES.md after each step, by comparing the planner with the model.
import time { Date }
import ../bells { Slot }
import ../bystanders
import ../lesson { Lesson, Place }
import ../planner { Planner }
import ../samples { march }
import ../state
import ../views
import ./actions { take_step }
import ./model { Model, Site, site_of, with_id }
import ./steps { Step }

// Takes these steps on a new planner, and checks each one.
pub fn run(steps: List<Step>) -> (Planner, Model) {
  var planner = Planner(), model = Model {}
  for site in Site.all {
    planner.add_school(site.school())
    for other in Site.all[..Int(site)] {
      _ = take_step(edit model, edit planner, :set_travel(site, other, 20))
    }
  }

  // A busy start, so that most closures cause clashes.
  opening: List<Step> = [
    :book(:alder, 0, 1, false),
    :book(:aspen, 1, 1, false),
    :book(:birch, 1, 2, false),
    :book(:cedar, 3, 3, false),
    :book(:birch, 2, 3, false),
    :book(:birch, 4, 3, true),
  ]

  for step in opening + steps { step_and_check(edit model, edit planner, step) }
  (planner, model)
}

pub fn step_and_check(edit model: Model, edit planner: Planner, step: Step) {
  if step is :remove(site, true) { model.cancel_bookings(edit planner, site) }
  earlier = copy planner
  is_change = take_step(edit model, edit planner, step)
  (before, lessons) = (earlier.timetable.lessons[..], planner.timetable.lessons[..])

  // Whatever a secretary may do passes the checks on its save.
  if step.school(before) is some(school) {
    expect bystanders.differs_only_at(school, earlier, planner)
    expect bystanders.are_respected(school, earlier, planner.timetable, model.now)
  }

  expect state.keeps_displaced_lessons(earlier, planner, model.now)
  expect_no_new_rules(planner, model.now)
  expect times(after_empty_change(planner, model.now)) == times(planner)
  model.check(before, lessons)
  model.check_decisions(before, lessons)
  model.check_waiting(before, lessons)
  model.skipped.retain(((_, site, place)) => {
    not lessons.any(
      it => it.school == site.name and it.home == place and it.status is :confirmed(_)
    )
  })

  for site in Site.all { model.check_uncovered(before, planner, site) }
  if is_change {
    model.check_reasons(before, lessons)
    model.decisions = model.decide(lessons)
  } else if step is not :extend(_, _, _) {
    expect before.all(
      it => lessons.has(it) or (step is :rebook(_, _, _) and it.status is :owed(_, _))
    )
  }
}

fn Model.cancel_bookings(edit self, edit planner: Planner, site: Site) {
  loop {
    index = planner.timetable.lessons.find_where(it => {
      it.school == site.name and it.status is :confirmed(slot) and slot.starts > @now
    }) else return

    step_and_check(edit self, edit planner, :cancel(u16(index)))
  }
}

// The school whose secretary could take this step.
fn Step.school(self, lessons: [Lesson]) -> Text? {
  owed = lessons.filter(it => it.status is :owed(_, _))
  match self {
    :book(site, _, _, _) | :close(site, _) | :reopen(site, _) | :set_bells(site, _, _) => site.name
    :rebook(choice, _, _) if not owed.is_empty() => owed[Int(choice) % owed.size].school
    :cancel(choice) | :extend(choice, _, _) if not lessons.is_empty() =>
      lessons[Int(choice) % lessons.size].school
    else => none
  }
}

fn Model.check(self, before: [Lesson], lessons: [Lesson]) {
  expect lessons.size == @ids.size and Set.of(lessons.map(it => it.id)) == @ids
  for index, lesson in lessons {
    site = site_of(lesson)
    earlier = before.first_where(it => it.id == lesson.id)
    had = earlier?.status.slot()
    if lesson.status.slot() is some(slot) {
      expect @due(lesson) == slot and not @is_off(slot)
      if slot.starts <= @now {
        expect earlier is some(was) and slot.starts == had?.starts and slot == @due(was)
      }

      expect not lessons[..index].any(other => @clashes(site, slot, other))

      // It only leaves a replacement that it can't keep.
      if earlier is some(was) and was.status is :rebooked(_, _) and lesson.status is :confirmed(_) {
        if @due(was) is some(wanted) and wanted.starts > @now and not @is_off(wanted) {
          expect lessons.any(other => other.id != lesson.id and @beats(other, lesson, wanted))
        }
      }

      continue
    }

    // An owed lesson is only kept from its own period by time off, or by one with a better right.
    if @home(lesson) is some(home) and home.starts > @now and not @is_off(home) {
      expect lessons.any(other => @beats(other, lesson, home))
    }

    // One that has just lost a time that it could have had gave way to time off, or else to a
    // lesson with a better right.
    if earlier is some(was) and had is not none and @due(was) is some(wanted) {
      if @leave_at(wanted) is some(id) and (wanted == had or wanted.starts > @now) {
        expect lesson.status == :owed(:time_off(wanted, id), was.status.listed_at())
        continue
      }

      expect wanted != had or wanted.starts > @now
      if wanted.starts <= @now { continue }
      :owed(:clash(clash), _) = lesson.status else panic("it's owed for the wrong reason")
      winner = with_id(lessons, clash.with_lesson)
      expect clash.wanted == wanted and @clashes(site, wanted, winner)
      expect @rank(winner) <= @rank(lesson) or winner.status.listed_at().starts <= @now
      expect winner.school != lesson.school or with_id(before, winner.id).status is not :owed(_, _)
    }
  }
}

// A loser only gets the period of a clash that stands if time off or a third lesson could displace
// the winner.
fn Model.check_decisions(self, before: [Lesson], lessons: [Lesson]) {
  for decision in @decisions {
    if not @ids.has(decision.loser) or not @ids.has(decision.winner) { continue }
    (loser, winner) = (with_id(lessons, decision.loser), with_id(before, decision.winner))
    if loser.status != :confirmed(decision.wanted) { continue }
    if @due(winner) != decision.taken or @is_off(decision.taken) { continue }
    if not @clashes(site_of(loser), decision.wanted, winner) { continue }
    expect before.any(third => {
      third.id != loser.id
        and @rank(third) < @rank(winner)
        and [@due(third), @home(third)].any(
          it => it is some(slot) and @clashes(site_of(third), slot, winner)
        )
    })
  }
}

// After a change, each owed lesson says what keeps it from its own period now.
fn Model.check_reasons(self, before: [Lesson], lessons: [Lesson]) {
  for lesson in lessons {
    :owed(reason, lost) = lesson.status else continue
    (site, was) = (site_of(lesson), with_id(before, lesson.id).status)
    expect lost == was.listed_at()

    // A replacement that has just been lost has its own reason.
    if was is :rebooked(_, _) { continue }
    period = @slot(site, lesson.home)
    if @bookings[lesson.booking].2 is not none or (period is some(it) and it.starts <= @now) {
      continue
    }

    if @home(lesson) is some(wanted) and @leave_at(wanted) is some(id) {
      expect reason == :time_off(wanted, id)
    } else if @home(lesson) is some(wanted) {
      :clash(clash) = reason else panic("only a clash keeps it from its period")
      winner = with_id(lessons, clash.with_lesson)
      expect clash.wanted == wanted and @beats(winner, lesson, wanted)

      // A school's own periods never get in each other's way.
      expect winner.school != lesson.school or winner.place() == lesson.home
    } else if period is not none {
      expect reason == :outside_booking
    } else if @open_days(site).any(it => it.1 == lesson.home.turn) {
      expect reason == :no_such_period
    } else {
      expect reason == if site.slides { :past_term } else { :closed }
    }
  }
}

fn Model.is_outside_booking(self, lesson: Lesson) -> Bool {
  (first, last, _) = @bookings[lesson.booking]
  @open_days(site_of(lesson))
    .any(((day, turn)) => turn == lesson.home.turn and not first <= day <= last)
}

// A period goes to the lesson that had it last, or else to the one that has waited longest. One
// that begins to wait goes behind those, and behind a replacement that has just lost that period.
fn Model.check_waiting(edit self, before: [Lesson], lessons: [Lesson]) {
  @steps_taken += 1
  var numbers = Map<Text, Int>()
  for was in before {
    numbers[was.id] = match was.status {
      :confirmed(_) => -@steps_taken
      :rebooked(place, _) if place == was.home => 2 * @steps_taken
      else => @waiting.get(was.id) else (2 * @steps_taken + 1)
    }
  }

  waiting = lessons.filter(it => it.status is :owed(_, _) and not @is_outside_booking(it))
  for lesson in waiting.filter(it => @home(it) is not none) {
    for other in lessons {
      if other.status is :confirmed(_)
          and other.home == lesson.home
          and other.school == lesson.school {
        expect numbers[other.id] <= numbers[lesson.id]
      }
    }
  }

  @waiting = Map.of(waiting, it => (it.id, numbers[it.id]))
}

// Whether a lesson keeps this period of its school's from being uncovered.
fn Model.is_cover(self, lesson: Lesson, place: Place) -> Bool {
  if lesson.status.slot() is not none and lesson.place() == place { return true }
  lesson.home == place
    and @home(lesson) is not none
    and not @skipped.has((lesson.booking, site_of(lesson), place))
}

fn Model.check_uncovered(self, before: [Lesson], planner: Planner, site: Site) {
  lessons = planner.timetable.lessons.filter(it => it.school == site.name)
  displaced = lessons.filter(lesson => {
    lesson.status is :owed(:clash(_) | :time_off(_, _), _)
      and before.any(was => was.id == lesson.id and was.status is :confirmed(_))
  })

  days = @open_days(site)
  for listed in views.booking_views(planner, site.name, planner.bookings_at(site.name), @now) {
    (first, last, cancelled) = @bookings[listed.id]
    var uncovered = List<Date>()
    for (day, turn) in days {
      if not first <= day <= last or site.day_name(turn) != site.day_name(first) { continue }
      slot = @bell_times(site, day, listed.period) else continue
      if slot.starts <= @now or cancelled is not none { continue }
      place = Place { turn, period: listed.period }
      if not lessons.any(it => @is_cover(it, place)) { uncovered.push(slot.date) }

      // Whatever the rule says, a school isn't asked to book again what it has just lost.
      expect not (listed.uncovered.has(slot.date) and displaced.any(it => it.home == place))
    }

    expect listed.uncovered == uncovered
  }
}

pub fn expect_no_new_rules(planner: Planner, now: Moment) {
  var restarted = copy planner
  expect not restarted.follow_zone_rules(now)
}

// Reopens a day that no step closes.
pub fn after_empty_change(take planner: Planner, now: Moment) -> Planner {
  planner.set_closed("alder", march(26), false, now)
  planner
}

pub fn times(planner: Planner) -> Map<Text, Slot?> {
  Map.of(planner.timetable.lessons, it => (it.id, it.status.slot()))
}
