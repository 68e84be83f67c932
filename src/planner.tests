import json
import random
import ./bells { PeriodNumber, Schedule }
import ./bystanders
import ./calendar { CycleDay, Weekday }
import ./day_change { DayChange }
import ./samples {
  alternating, at, day_off, described, hours, march, short_wednesdays, six_days, weekly,
}
import ./school { Description }
import ./views

const early = at(1, "05:00")

// The schools are in order of priority, and each has its name as its id. Until a test sets a travel
// time, lessons at two schools clash if they're on the same day.
fn planner_of(names: Str) -> Planner {
  var planner = Planner()
  for name in names.words() {
    planner.add_school(School(name, match name {
      "alder" => described(alternating, "slide")
      "birch" => described(six_days, "slide", short_wednesdays)
      "aspen" => described(alternating, "skip")
      else => described(weekly, "skip")
    }))
  }

  planner
}

fn Planner.ask(
  edit self,
  school: Str,
  cycle_day: CycleDay,
  period: PeriodNumber,
  from: Int,
  until: Int,
) {
  id = "{school} {cycle_day} {period} {from}"
  booking = Booking {
    id,
    school,
    title: "Art",
    cycle_day,
    period,
    from: march(from),
    until: march(until),
  }

  @book(booking, false, early)
}

// A school's lessons, as `samples.summary` writes them.
fn Planner.at(self, school: Str) -> Text {
  samples.summary(views.lesson_views(self, @timetable.lessons.filter(it => it.school == school)))
}

test "a skipped day's lesson is owed, and the later ones stay" {
  var planner = planner_of("aspen")
  planner.ask("aspen", "A", 1, 1, 5)
  planner.set_closed("aspen", march(3), true, early)
  expect planner.at("aspen") == "1/1 3/1:closed 5/1"
}

test "a slide moves that day's lesson and the later ones, over a weekend too" {
  var planner = planner_of("alder")
  planner.ask("alder", "A", 1, 1, 8)
  planner.set_closed("alder", march(3), true, early)
  expect planner.at("alder") == "1/1 4/1 8/1"
}

test "a lesson is owed if it slides off the term, out of its booking or onto a short day" {
  var planner = planner_of("birch")
  planner.ask("birch", "2", 2, 1, 3)
  planner.ask("birch", "4", 1, 4, 4)
  planner.ask("birch", "2", 1, 26, 26)
  planner.set_closed("birch", march(1), true, early)
  expect planner.at("birch") == "2/2:no_such_period 4/1:outside_booking 26/1:past_term"
}

test "the higher school keeps its lesson in a clash, whichever one slid" {
  order = each("alder cedar", "cedar alder")
  var planner = planner_of(order)
  planner.ask("alder", "A", 1, 1, 4)
  planner.ask("cedar", "thursday", 1, 1, 12)
  planner.set_closed("alder", march(2), true, early)
  if order == "alder cedar" {
    expect planner.at("alder") == "1/1 4/1" and planner.at("cedar") == "4/1:clash 11/1"
  } else {
    expect planner.at("alder") == "1/1 3/1:clash" and planner.at("cedar") == "4/1 11/1"
  }
}

test "a second snow day gives back what the first one displaced" {
  var planner = planner_of("alder aspen")
  planner.ask("alder", "A", 1, 5, 8)
  planner.ask("aspen", "B", 1, 5, 8)
  planner.set_closed("alder", march(2), true, early)
  expect planner.at("aspen") == "8/1:clash"
  planner.set_closed("alder", march(3), true, early)
  expect planner.at("aspen") == "8/1"
}

test "reopening a day puts every lesson back, and closing it twice is the same as once" {
  var planner = planner_of("alder aspen")
  planner.ask("alder", "A", 1, 1, 26)
  planner.ask("aspen", "B", 1, 1, 26)
  before = (planner.at("alder"), planner.at("aspen"))
  school = each("alder", "aspen")
  for _ in 0..2 { planner.set_closed(school, march(4), true, early) }
  expect (planner.at("alder"), planner.at("aspen")) != before
  planner.set_closed(school, march(4), false, early)
  expect (planner.at("alder"), planner.at("aspen")) == before
}

test "a closure that's entered late moves no lesson into the past, and displaces none that began" {
  var planner = planner_of("alder cedar")
  planner.ask("alder", "A", 1, 1, 2)
  planner.ask("alder", "A", 3, 1, 2)
  planner.ask("cedar", "tuesday", 2, 2, 2)
  planner.set_closed("alder", march(1), true, at(2, "09:10"))
  expect planner.at("alder") == "1/1:too_late 1/3:clash" and planner.at("cedar") == "2/2"
}

// Beirut skips from midnight to 01:00 on the 28th, so its 00:30 is read as 23:30 on the 27th.
fn night_school() -> Planner {
  night = `
    ,"weekdays":["saturday","sunday"],"weekday_bells":[
    {"weekday":"saturday","bells":[{"period":1,"starts":"23:30","ends":"23:50"}]},
    {"weekday":"sunday","bells":[{"period":1,"starts":"00:30","ends":"00:50"}]}]
    `

  var planner = Planner()
  usual = described(alternating, "slide", night)
  beirut = Description { ..usual, time_zone: "Asia/Beirut", last_day: march(28) }
  planner.add_school(School("palm", beirut))
  planner
}

test "a late closure leaves no lesson on the closed day, on the night that the clocks change" {
  var planner = night_school()
  planner.ask("palm", "A", 1, 27, 28)
  planner.set_closed("palm", march(27), true, at(27, "16:40"))  // It's 23:40 there.
  expect planner.at("palm") == "27/1:too_late"
}

test "closing tomorrow has to be confirmed if a change of clocks has started its lesson" {
  var planner = night_school()
  planner.ask("palm", "B", 1, 28, 28)
  expect DayChange.close.apply(
    edit planner,
    "palm",
    march(28),
    false,
    at(27, "16:40"),
  ) fails error.Error { code: "lesson_started", .. }
}

// Cedar has lessons in period 1 on the 1st and the 8th. Then a newer build moves its clocks by an
// hour, which another zone stands in for.
fn with_new_rules(time_zone: Str, change_first: fn(edit Planner) fails error.Error) -> Planner {
  var planner = planner_of("cedar elm")
  planner.ask("cedar", "monday", 1, 1, 8)
  change_first(edit planner)
  planner.schools[0] = School("cedar", Description { ..described(weekly, "skip"), time_zone })
  planner
}

fn Planner.starts(self) -> List<Moment?> { @timetable.lessons.map(it => it.status.slot()?.starts) }

test "new rules for a zone leave a started lesson alone, so no other day's change needs confirming" {
  (time_zone, clock) = each(("America/Chicago", "09:00"), ("America/Halifax", "07:00"))
  var planner = with_new_rules(time_zone, _ => {})
  now = at(1, each("08:00", "08:10", "18:00"))
  started = copy planner.timetable.lessons[0]
  expect planner.follow_zone_rules(now)
  before = copy planner
  (school, day) = each(("elm", 1), ("elm", 2), ("cedar", 2))
  change = each(DayChange.close, DayChange.reopen, DayChange.set_bells(none))
  change.apply(edit planner, school, march(day), false, now)
  expect planner.timetable.lessons[0] == started
  expect planner.starts() == [at(1, "08:00"), at(8, clock)]
  expect bystanders.are_respected(school, before, planner.timetable, now)
}

test "new rules for a zone don't put a started lesson after its booking's cancellation" {
  now = at(1, "08:10")
  var planner = with_new_rules("America/Chicago", it => it.cancel("cedar", "cedar monday 1 1", now))
  planner.set_travel("cedar", "elm", 5, now)
  expect planner.starts() == [at(1, "08:00")]
}

test "a started lesson's own day still has to be confirmed under new rules for its zone" {
  var planner = with_new_rules("America/Chicago", _ => {})
  first_only = json.decode<Schedule>(`[{"period":1,"starts":"08:00","ends":"08:50"}]`)
  (change, now) = (each(DayChange.close, DayChange.set_bells(first_only)), at(1, "18:00"))
  expect change.apply(edit planner, "cedar", march(1), false, now) fails error.Error {
    code: "lesson_started",
    ..,
  }
}

test "a day's own bells, sent again, don't take a started lesson's time under new rules" {
  var planner = with_new_rules(each("America/Chicago", "America/Halifax"), _ => {})
  now = at(1, "08:10")
  _ = planner.follow_zone_rules(now)
  DayChange.set_bells(none).apply(edit planner, "cedar", march(1), each(true, false), now)
  expect planner.starts()[0] == at(1, "08:00")
}

test "time off over a started lesson sends it to its period, if new rules have put that later" {
  var planner = with_new_rules("America/Chicago", _ => {})
  now = at(1, "08:10")
  _ = planner.follow_zone_rules(now)
  planner.add_time_off(day_off("off", 1, hours("08:00", "08:30")), true, now)
  expect planner.starts()[0] == at(1, "09:00")
}

test "only its own day's new bells shorten a lesson that an older version left running past them" {
  var before = planner_of("cedar elm")
  before.ask("cedar", "monday", 1, 1, 1)
  (short, now) =
    (json.decode<Schedule>(`[{"period":1,"starts":"08:00","ends":"08:30"}]`), at(1, "08:10"))
  before.schools[0].set_bells(march(1), short)

  var planner = copy before
  (school, day) = each(("elm", 1), ("cedar", 2))
  change = each(DayChange.close, DayChange.set_bells(short))
  change.apply(edit planner, school, march(day), false, now)
  DayChange.set_bells(short).apply(edit planner, "cedar", march(1), false, now)
  expect planner.timetable.lessons == before.timetable.lessons

  other = json.decode<Schedule>(`[{"period":1,"starts":"08:00","ends":"08:35"}]`)
  DayChange.set_bells(other).apply(edit planner, "cedar", march(1), true, now)
  expect planner.timetable.lessons[0].status.slot()?.ends == at(1, "08:35")
}

test "removing a school doesn't confirm a lesson that the teacher can't reach from it" {
  // Cedar's lesson ends at 08:50, and Elm's starts at 09:00, an hour away.
  var planner = planner_of("cedar elm")
  planner.set_travel("cedar", "elm", 10, early)
  planner.ask("cedar", "friday", 1, 5, 5)
  planner.ask("elm", "friday", 2, 5, 5)
  planner.set_travel("cedar", "elm", 60, early)
  expect planner.remove_school("cedar", at(5, "08:55")) fails error.Error { status: 409, .. }
  expect planner.at("elm") == "5/2:clash"
}

fn Planner.close(edit self, school: Str, day: Int) { @set_closed(school, march(day), true, early) }

fn Planner.reopen(edit self, school: Str, day: Int) {
  @set_closed(school, march(day), false, early)
}

// Books a school's first period on Friday the 5th, and closes the school, so that another can book.
fn Planner.ask_and_close(edit self, school: Str) {
  @ask(school, "friday", 1, 5, 5)
  @close(school, 5)
}

fn Planner.rebook_first(edit self, school: Str, day: Int, period: PeriodNumber) {
  lesson = @timetable.lessons.first_where(it => it.school == school) else panic("no lesson")
  _ = @rebook(school, copy lesson.id, march(day), period, early)
}

fn Planner.rank(edit self, names: Str) { @set_priorities(names.words().map(name => copy name)) }

test "an owed lesson displaces a lower school's replacement, which doesn't come back" {
  var planner = planner_of("cedar elm")
  planner.ask_and_close("cedar")
  planner.ask("elm", "monday", 1, 8, 8)
  planner.close("elm", 8)
  planner.rebook_first("elm", 5, 2)
  planner.reopen("cedar", 5)
  expect planner.at("cedar") == "5/1" and planner.at("elm") == "5/1:clash"
  planner.close("cedar", 5)
  expect planner.at("elm") == "5/1:closed"
}

test "an owed lesson doesn't displace one that has started, or go back to a cancelled booking" {
  var planner = planner_of("cedar elm")
  planner.ask("cedar", "friday", 3, 5, 5)
  planner.close("cedar", 5)
  planner.ask("elm", "friday", 1, 5, 5)
  if each(true, false) {
    planner.set_closed("cedar", march(5), false, at(5, "08:00"))
    expect planner.at("cedar") == "5/3:clash"
  } else {
    planner.cancel("cedar", "cedar friday 3 5", early)
    planner.reopen("cedar", 5)
    expect planner.at("cedar") == "5/3:closed"
  }

  expect planner.at("elm") == "5/1"
}

test "a lesson isn't displaced for one that only a school's early removal would free" {
  var planner = planner_of("cedar elm fir")
  planner.ask("elm", "friday", 2, 5, 5)
  planner.close("elm", 5)
  planner.set_travel("cedar", "fir", 0, early)
  planner.ask("cedar", "friday", 1, 5, 5)
  planner.ask("fir", "friday", 3, 5, 5)
  planner.reopen("elm", 5)
  expect planner.remove_school("cedar", at(5, "08:55")) fails error.Error { status: 409, .. }
  planner.remove_school("cedar", at(5, "20:50"))
  expect planner.at("elm") == "5/2:clash" and planner.at("fir") == "5/3"
}

test "a clash stands against each lesson that won it, until that one moves" {
  var planner = planner_of("cedar elm")
  planner.ask_and_close("elm")
  for period in 1..=2 { planner.ask("cedar", "friday", period, 5, 5) }
  planner.reopen("elm", 5)
  planner.rank("elm cedar")
  planner.cancel("cedar", "cedar friday {each(1, 2)} 5", early)
  expect planner.at("elm") == "5/1:clash"

  later =
    `[{"period":1,"starts":"12:00","ends":"12:50"},{"period":2,"starts":"13:00","ends":"13:50"}]`
  planner.set_bells("cedar", march(5), json.decode<Schedule>(later), early)
  expect planner.at("elm") == "5/1" and planner.at("cedar").ends_with(":clash")
}

test "a clash still stands when its loser has had a replacement and lost it" {
  var planner = planner_of("cedar elm")
  planner.ask_and_close("elm")
  planner.ask("cedar", "friday", 1, 5, 5)
  planner.reopen("elm", 5)
  planner.rebook_first("elm", 8, 1)
  planner.rank("elm cedar")
  for day in [9, 8] { planner.close("elm", day) }
  expect planner.at("elm") == "8/1:closed" and planner.at("cedar") == "5/1"
}

test "when a third school displaces a clash's winner, the highest school gets the time" {
  var planner = planner_of("fir cedar elm")
  for school in ["cedar", "elm"] { planner.ask_and_close(school) }
  planner.ask("fir", "friday", 1, 5, 5)
  planner.reopen("cedar", 5)
  planner.rank("cedar elm fir")
  planner.reopen("elm", 5)
  expect planner.at("cedar") == "5/1" and planner.at("fir") == "5/1:clash"
}

test "a school's lesson keeps its period from another of that school's, whoever closes first" {
  var planner = planner_of("birch alder")
  planner.ask("birch", "4", 1, 1, 9)

  // A second booking takes the first one's period while that has slid out of the first one's dates.
  planner.ask("alder", "A", 1, 5, 8)
  for day in [1, 2] { planner.close("alder", day) }
  planner.ask("alder", "A", 1, 4, 9)
  for day in [1, 2] { planner.reopen("alder", day) }

  for school in each(["alder", "birch"], ["birch", "alder"]) { planner.close(school, 3) }
  confirmed = planner.timetable.lessons.filter(it => it.status.slot()?.date == march(8))
  expect confirmed.map(it => copy it.booking) == ["alder A 1 4"]
}

fn Planner.take_off(edit self, id: Str, day: Int, more: Str = "") {
  @add_time_off(day_off(id, day, more), false, early)
}

// Elm's period 2 on the 5th has lost to Cedar's period 1, and Elm has since been ranked first.
fn with_decided_clash() -> Planner {
  var planner = planner_of("cedar elm")
  planner.ask("elm", "friday", 2, 5, 5)
  planner.close("elm", 5)
  planner.ask("cedar", "friday", 1, 5, 5)
  planner.reopen("elm", 5)
  planner.rank("elm cedar")
  planner
}

test "a clash outlasts time off that covers only its loser" {
  var planner = with_decided_clash()
  planner.take_off("off", 5, hours("09:00", "10:00"))
  if each(false, true) { planner.close("elm", 9) }
  expect planner.at("elm") == "5/2:time_off" and planner.at("cedar") == "5/1"
  planner.remove_time_off("off", early)
  expect planner.at("elm") == "5/2:clash" and planner.at("cedar") == "5/1"
}

test "a clash ends when time off displaces its winner" {
  var planner = with_decided_clash()
  planner.take_off("off", 5, hours("08:00", each("09:00", "10:00")))
  planner.remove_time_off("off", early)
  expect planner.at("elm") == "5/2" and planner.at("cedar") == "5/1:clash"
}

test "a lesson loses no new clash while it's in time off" {
  var planner = planner_of("cedar elm")
  planner.ask("elm", "friday", 2, 5, 5)
  planner.take_off("off", 5, hours("09:00", "10:00"))
  planner.ask("cedar", "friday", 1, 5, 5)
  planner.close("elm", 9)
  planner.rank("elm cedar")
  planner.remove_time_off("off", early)
  expect planner.at("elm") == "5/2" and planner.at("cedar") == "5/1:clash"
}

test "a replacement in time off gives way to its lesson's own period, if that's free" {
  var planner = planner_of("cedar")
  planner.ask_and_close("cedar")
  planner.rebook_first("cedar", 8, 1)
  planner.reopen("cedar", 5)
  planner.take_off("off", 8)
  expect planner.at("cedar") == "5/1"
}

test "a journey may run through time off" {
  var planner = planner_of("cedar elm")
  planner.set_travel("cedar", "elm", 90, early)
  planner.take_off("off", 5, hours("08:50", "10:20"))
  planner.ask("cedar", "friday", 1, 5, 5)
  planner.ask("elm", "friday", 3, 5, 5)
  expect planner.at("cedar") == "5/1" and planner.at("elm") == "5/3"
}

test "time off that new rules for its zone put over a lesson only displaces one that's to come" {
  var before = planner_of("cedar elm")
  before.ask("elm", "monday", 1, 1, 8)
  before.time_off = [day_off("first", 1), day_off("second", 8)]
  now = at(1, "08:10")
  expect before.follow_zone_rules(now) and before.at("elm") == "1/1 8/1:time_off"
  var planner = copy before
  if each(false, true) {
    DayChange.close.apply(edit planner, "cedar", march(2), false, now)
    expect bystanders.are_respected("cedar", before, planner.timetable, now)
  } else {
    planner.add_time_off(day_off("third", 2), false, now)
  }

  expect planner.at("elm") == "1/1 8/1:time_off"
}

test "new time off is compared with the time that a started lesson had under its zone's old rules" {
  var planner = with_new_rules("America/Chicago", _ => {})
  now = at(1, "08:10")
  planner.add_time_off(day_off("later", 1, hours("09:00", "10:00")), false, now)
  expect planner.at("cedar") == "1/1 8/1"
  expect planner.add_time_off(
    day_off("now", 1, hours("08:00", "08:30")),
    false,
    now,
  ) fails error.Error { code: "lesson_started", .. }
}

test "a teacher has at most 200 entries of time off" {
  var planner = Planner()
  for number in 0..200 { planner.take_off("off {number}", 5) }
  expect planner.take_off("more", 5) fails error.Error {
    status: 409,
    code: "too_much_time_off",
    ..,
  }

  planner.remove_time_off("off 7", early)
  planner.take_off("more", 5)
}

test "an extension's owed lesson names the lesson in its way that has the better right" {
  var planner = with_skip(has_cedar: true)
  shown = views.lesson_views(planner, planner.timetable.lessons.filter(it => it.school == "alder"))
  expect shown[0].owed?.gave_way_to == "cedar thursday 3 4-4"

  // The skip decided the clash with Elm too.
  planner.cancel("cedar", "cedar thursday 3 4", early)
  expect planner.at("alder") == "3/2:clash 8/2" and planner.at("elm") == "4/1"
}

test "a replacement keeps its time from an extension, though a zone's new rules have moved that" {
  // Two lessons of one booking slide to period 1 on the 5th. One is rebooked for it, and one is
  // owed.
  var planner = planner_of("alder")
  id = "alder A 1 3"
  planner.ask("alder", "A", 1, 3, 3)
  planner.close("alder", 2)
  planner.rebook_first("alder", 9, 2)
  planner.extend("alder", id, march(4), false, early)
  planner.close("alder", 4)
  _ = planner.rebook("alder", "{id}-3-2", march(5), 1, early)
  planner.set_bells("alder", march(10), json.decode<Schedule>("[]"), early)

  moved = Description { ..described(alternating, "slide"), time_zone: "America/Chicago" }
  planner.schools[0] = School("alder", moved)
  for day in [2, 4] { planner.schools[0].set_closed(march(day), true) }

  // If the replacement started at its old time, the teacher is free again for the owed lesson.
  now = each(early, at(5, "08:10"))
  _ = planner.follow_zone_rules(now)
  planner.extend("alder", id, march(5), false, now)
  expect planner.at("alder") == if now == early { "5/1* 10/1:clash" } else { "5/1* 5/1" }
}

// Alder's lesson has slid out to the 4th, and an extension has skipped that date. Elm, which ranks
// lower, has a lesson then, and so may Cedar, which ranks higher.
fn with_skip(has_cedar: Bool) -> Planner {
  var planner = planner_of("cedar alder elm")
  planner.ask("alder", "A", 2, 3, 3)
  planner.close("alder", 2)
  planner.set_travel("cedar", "elm", 0, early)
  planner.ask("elm", "thursday", 1, 4, 4)
  if has_cedar { planner.ask("cedar", "thursday", 3, 4, 4) }
  planner.extend("alder", "alder A 2 3", march(8), true, early)
  planner
}

// Returns such a planner as a PlannerV1, with these lessons.
fn Planner.as_v1(self, lessons: [Lesson]) -> PlannerV1 {
  var timetable = Timetable(@timetable.travel), bookings = Map<Text, BookingV1>()
  for lesson in lessons { expect timetable.add(Lesson { ..lesson, in_line: none }) }
  for _, booking in @bookings {
    Booking { id, school, title, cycle_day, period, from, until, cancelled_at } = booking
    skipped: List<Place> = if school == "alder" { [Place { turn: 2, period }] } else { [] }
    bookings[id] = BookingV1 {
      id,
      school,
      title,
      cycle_day,
      period,
      from,
      until,
      cancelled_at,
      skipped,
    }
  }

  PlannerV1 { schools: @schools, bookings, timetable, time_off: @time_off }
}

// Their numbers in line may differ until a change gives out new ones.
fn expect_same(take upgraded: Planner, take planner: Planner) {
  upgraded.reopen("alder", 26)
  planner.reopen("alder", 26)
  expect upgraded == planner
}

test "a PlannerV1's skip is decided for the lower school too" {
  has_cedar = each(false, true)
  planner = with_skip(has_cedar)
  winners: List<Moment> = if has_cedar { [at(4, "10:20")] } else { [] }
  lessons = planner.timetable.lessons.map(lesson => Lesson {
    ..lesson,
    defeat: lesson.defeat.map(it => Defeat { ..it, winners }),
  })

  expect_same(Planner.upgrade(planner.as_v1(lessons)), planner)
}

test "a PlannerV1's skip is forgotten if its lesson has had the period since" {
  var planner = with_skip(has_cedar: false)
  planner.cancel("elm", "elm thursday 1 4", early)
  if each(false, true) { planner.take_off("off", 4) }
  expect planner.skipped.is_empty()
  expect_same(Planner.upgrade(planner.as_v1(planner.timetable.lessons)), planner)
}

test "a PlannerV1's lessons keep their places in line, but not one that had just jumped it" {
  var planner = planner_of("cedar")
  planner.ask_and_close("cedar")
  planner.rebook_first("cedar", 8, 1)
  planner.reopen("cedar", 5)
  planner.ask("cedar", "friday", 1, 4, 5)
  planner.take_off("friday", 5)
  planner.take_off("monday", 8)
  var lessons = copy planner.timetable.lessons
  if each(false, true) {
    lessons.reverse()
  } else {
    planner.reopen("cedar", 26)
    lessons = planner.timetable.lessons
  }

  var upgraded = Planner.upgrade(planner.as_v1(lessons))
  upgraded.remove_time_off("friday", early)
  expect upgraded.at("cedar") == "5/1 8/1:clash"
}

test "a started replacement that time off takes goes behind a lesson that's waiting" {
  var planner = planner_of("cedar")
  planner.ask_and_close("cedar")
  planner.rebook_first("cedar", 1, 1)
  planner.reopen("cedar", 5)
  planner.ask("cedar", "friday", 1, 4, 5)
  planner.take_off("friday", 5)
  planner.add_time_off(day_off("monday", 1), true, at(1, "08:10"))
  planner.remove_time_off("friday", at(1, "08:10"))
  expect planner.at("cedar") == "1/1:clash 5/1"
}

test "a change at one school leaves another's skip, unless a lesson is confirmed in its period" {
  before = with_skip(has_cedar: false)
  var planner = copy before
  planner.skipped = Set()
  expect bystanders.differs_only_at("alder", before, planner)
  expect not bystanders.differs_only_at("elm", before, planner)
  expect not bystanders.differs_only_at("elm", planner, before)
  planner.cancel("elm", "elm thursday 1 4", early)
  expect bystanders.differs_only_at("elm", before, planner)
}

// A school that meets for 20 periods on these weekdays, for the longest term.
fn all_year_school(id: Str, weekdays: [Weekday] = Weekday.all) -> School {
  bells = List.filled_by(20, hour => {
    clock = (hour + 4).zero_pad(2)
    "\{\"period\":{hour},\"starts\":\"{clock}:00\",\"ends\":\"{clock}:30\"}"
  })

  School(id, Description {
    ..described(`{"kind":"rotating","days":["A"]}`, "slide"),
    last_day: march(1).plus_days(399) else panic("that's a date"),
    weekdays,
    bells: json.decode<Schedule>("[{bells.join(",")}]"),
  })
}

// Books a period on this many days from the start of such a school's term, if that's allowed.
fn Planner.ask_daily(edit self, school: Str, period: PeriodNumber, days: Int) -> Bool {
  (id, until) = ("{school} {period} {days}", march(1).plus_days(days - 1) else panic("a date"))
  booking = Booking { id, school, title: "Art", cycle_day: "A", period, from: march(1), until }
  @book(booking, false, at(1, "00:00")) catch error.Error { status: 409, .. } { return false }
  true
}

test "one school can't keep the teacher from being booked anywhere else" {
  var planner = Planner()
  for id in ["greedy", "other"] { planner.add_school(all_year_school(id)) }
  planner.set_travel("greedy", "other", 0, at(1, "00:00"))
  for period in 0..19 {
    _ = planner.ask_daily("greedy", period, 400) or planner.ask_daily("greedy", period, 200)
  }

  expect planner.ask_daily("other", 19, 1)
}

test "a school can book ten periods on every weekday of the longest term, and 3,000 in all" {
  var planner = Planner()
  planner.add_school(all_year_school("busy", Weekday.all[..5]))
  for period in 0..10 { expect planner.ask_daily("busy", period, 400) }
  expect planner.ask_daily("busy", 10, 28 * 7) and planner.timetable.lessons.size == 3_000
  expect not planner.ask_daily("busy", 11, 1)
}

test "an extension may fill the school's 3,000 lessons or the teacher's 5,000, and no more" {
  var planner = Planner()
  for id in ["busy", "other"] { planner.add_school(all_year_school(id)) }
  now = at(1, "00:00")
  planner.set_travel("busy", "other", 0, now)
  periods = each(7, 6)
  for period in 0..periods { expect planner.ask_daily("busy", period, 400) }
  if periods == 6 {
    for period in 10..16 { expect planner.ask_daily("other", period, 400) }
  }

  expect planner.ask_daily("busy", 19, 1)
  before = copy planner
  last = march(1).plus_days(199) else panic("a date")
  too_far = last.plus_days(1) else panic("a date")
  expect planner.extend("busy", "busy 19 1", too_far, true, now) fails error.Error {
    status: 409,
    code: "too_many_lessons",
    ..,
  }

  expect planner == before
  planner.extend("busy", "busy 19 1", last, false, now)
  expect planner.timetable.lessons.size == if periods == 7 { 3_000 } else { 5_000 }
}

// Leaves the planner as a newer build would read it, if that had `to`'s rules for the zone `from`.
pub fn change_zone(edit planner: Planner, from: Str, to: Str) {
  for edit it in planner.schools { school.change_zone(edit it, from, to) }
  for edit it in planner.time_off { time_off.change_zone(edit it, from, to) }
}

// The same, if they were new rules for only some of its schools and time off.
pub fn change_some_zones(edit planner: Planner, edit rng: random.Rng, from: Str, to: Str) {
  for edit it in planner.schools {
    if rng.below(4) == 0 { school.change_zone(edit it, from, to) }
  }

  for edit it in planner.time_off {
    if rng.below(2) == 0 { time_off.change_zone(edit it, from, to) }
  }
}
