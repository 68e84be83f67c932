// The helpers that the planner's tests share, and then the tests of clashes, which any change may
// decide. Each other subject's tests are beside its part, in planner/.
import json
import random
import ./calendar { CycleDay }
import ./samples { alternating, at, day_off, described, march, short_wednesdays, six_days, weekly }
import ./school
import ./views

const early = at(1, "05:00")

// The schools are in order of priority, and each has its name as its id. Until a test sets a travel
// time, lessons at two schools clash if they're on the same day.
fn planner_of(names: Str) -> Planner {
  var planner = Planner()
  for name in names.words() {
    planner.add_school(School(name, match name {
      "alder" => described(alternating, "slide")
      "birch" => described(six_days, "slide", short_wednesdays)
      "aspen" => described(alternating, "skip")
      else => described(weekly, "skip")
    }))
  }

  planner
}

fn Planner.ask(
  edit self,
  school: Str,
  cycle_day: CycleDay,
  period: PeriodNumber,
  from: Int,
  until: Int,
) {
  id = "{school} {cycle_day} {period} {from}"
  booking = Booking {
    id,
    school,
    title: "Art",
    cycle_day,
    period,
    from: march(from),
    until: march(until),
  }

  @book(booking, false, early)
}

// A school's lessons, as `samples.summary` writes them.
fn Planner.at(self, school: Str) -> Text {
  samples.summary(views.lesson_views(self, @timetable.lessons.filter(it => it.school == school)))
}

fn Planner.close(edit self, school: Str, day: Int) { @set_closed(school, march(day), true, early) }

fn Planner.reopen(edit self, school: Str, day: Int) {
  @set_closed(school, march(day), false, early)
}

// Books a school's first period on Friday the 5th, and closes the school, so that another can book.
fn Planner.ask_and_close(edit self, school: Str) {
  @ask(school, "friday", 1, 5, 5)
  @close(school, 5)
}

fn Planner.rebook_first(edit self, school: Str, day: Int, period: PeriodNumber) {
  lesson = @timetable.lessons.first_where(it => it.school == school) else panic("no lesson")
  _ = @rebook(school, copy lesson.id, march(day), period, early)
}

fn Planner.rank(edit self, names: Str) { @set_priorities(names.words().map(name => copy name)) }

fn Planner.take_off(edit self, id: Str, day: Int, more: Str = "") {
  @add_time_off(day_off(id, day, more), false, early)
}

// Alder's lesson has slid out to the 4th, and an extension has skipped that date. Elm, which ranks
// lower, has a lesson then, and so may Cedar, which ranks higher.
fn with_skip(has_cedar: Bool) -> Planner {
  var planner = planner_of("cedar alder elm")
  planner.ask("alder", "A", 2, 3, 3)
  planner.close("alder", 2)
  planner.set_travel("cedar", "elm", 0, early)
  planner.ask("elm", "thursday", 1, 4, 4)
  if has_cedar { planner.ask("cedar", "thursday", 3, 4, 4) }
  planner.extend("alder", "alder A 2 3", march(8), true, early)
  planner
}

// Leaves the planner as a newer build would read it, if that had `to`'s rules for the zone `from`.
pub fn change_zone(edit planner: Planner, from: Str, to: Str) {
  for edit it in planner.schools { school.change_zone(edit it, from, to) }
  for edit it in planner.time_off { time_off.change_zone(edit it, from, to) }
}

// The same, if they were new rules for only some of its schools and time off.
pub fn change_some_zones(edit planner: Planner, edit rng: random.Rng, from: Str, to: Str) {
  for edit it in planner.schools {
    if rng.below(4) == 0 { school.change_zone(edit it, from, to) }
  }

  for edit it in planner.time_off {
    if rng.below(2) == 0 { time_off.change_zone(edit it, from, to) }
  }
}

test "the higher school keeps its lesson in a clash, whichever one slid" {
  order = each("alder cedar", "cedar alder")
  var planner = planner_of(order)
  planner.ask("alder", "A", 1, 1, 4)
  planner.ask("cedar", "thursday", 1, 1, 12)
  planner.set_closed("alder", march(2), true, early)
  if order == "alder cedar" {
    expect planner.at("alder") == "1/1 4/1" and planner.at("cedar") == "4/1:clash 11/1"
  } else {
    expect planner.at("alder") == "1/1 3/1:clash" and planner.at("cedar") == "4/1 11/1"
  }
}

test "an owed lesson displaces a lower school's replacement, which doesn't come back" {
  var planner = planner_of("cedar elm")
  planner.ask_and_close("cedar")
  planner.ask("elm", "monday", 1, 8, 8)
  planner.close("elm", 8)
  planner.rebook_first("elm", 5, 2)
  planner.reopen("cedar", 5)
  expect planner.at("cedar") == "5/1" and planner.at("elm") == "5/1:clash"
  planner.close("cedar", 5)
  expect planner.at("elm") == "5/1:closed"
}

test "an owed lesson doesn't displace one that has started, or go back to a cancelled booking" {
  var planner = planner_of("cedar elm")
  planner.ask("cedar", "friday", 3, 5, 5)
  planner.close("cedar", 5)
  planner.ask("elm", "friday", 1, 5, 5)
  if each(true, false) {
    planner.set_closed("cedar", march(5), false, at(5, "08:00"))
    expect planner.at("cedar") == "5/3:clash"
  } else {
    planner.cancel("cedar", "cedar friday 3 5", early)
    planner.reopen("cedar", 5)
    expect planner.at("cedar") == "5/3:closed"
  }

  expect planner.at("elm") == "5/1"
}

test "a clash stands against each lesson that won it, until that one moves" {
  var planner = planner_of("cedar elm")
  planner.ask_and_close("elm")
  for period in 1..=2 { planner.ask("cedar", "friday", period, 5, 5) }
  planner.reopen("elm", 5)
  planner.rank("elm cedar")
  planner.cancel("cedar", "cedar friday {each(1, 2)} 5", early)
  expect planner.at("elm") == "5/1:clash"

  later =
    `[{"period":1,"starts":"12:00","ends":"12:50"},{"period":2,"starts":"13:00","ends":"13:50"}]`
  planner.set_bells("cedar", march(5), json.decode<Schedule>(later), early)
  expect planner.at("elm") == "5/1" and planner.at("cedar").ends_with(":clash")
}

test "a clash still stands when its loser has had a replacement and lost it" {
  var planner = planner_of("cedar elm")
  planner.ask_and_close("elm")
  planner.ask("cedar", "friday", 1, 5, 5)
  planner.reopen("elm", 5)
  planner.rebook_first("elm", 8, 1)
  planner.rank("elm cedar")
  for day in [9, 8] { planner.close("elm", day) }
  expect planner.at("elm") == "8/1:closed" and planner.at("cedar") == "5/1"
}

test "when a third school displaces a clash's winner, the highest school gets the time" {
  var planner = planner_of("fir cedar elm")
  for school in ["cedar", "elm"] { planner.ask_and_close(school) }
  planner.ask("fir", "friday", 1, 5, 5)
  planner.reopen("cedar", 5)
  planner.rank("cedar elm fir")
  planner.reopen("elm", 5)
  expect planner.at("cedar") == "5/1" and planner.at("fir") == "5/1:clash"
}

test "a school's lesson keeps its period from another of that school's, whoever closes first" {
  var planner = planner_of("birch alder")
  planner.ask("birch", "4", 1, 1, 9)

  // A second booking takes the first one's period while that has slid out of the first one's dates.
  planner.ask("alder", "A", 1, 5, 8)
  for day in [1, 2] { planner.close("alder", day) }
  planner.ask("alder", "A", 1, 4, 9)
  for day in [1, 2] { planner.reopen("alder", day) }

  for school in each(["alder", "birch"], ["birch", "alder"]) { planner.close(school, 3) }
  confirmed = planner.timetable.lessons.filter(it => it.status.slot()?.date == march(8))
  expect confirmed.map(it => copy it.booking) == ["alder A 1 4"]
}
