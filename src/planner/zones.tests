// A newer build's rules for a time zone.
import json
import ../bystanders
import ../day_change { DayChange }
import ../samples { alternating, at, day_off, described, hours, march, weekly }
import ../school { Description }

// Cedar has lessons in period 1 on the 1st and the 8th. Then a newer build moves its clocks by an
// hour, which another zone stands in for.
fn with_new_rules(time_zone: Str, change_first: fn(edit Planner) fails error.Error) -> Planner {
  var planner = planner_of("cedar elm")
  planner.ask("cedar", "monday", 1, 1, 8)
  change_first(edit planner)
  planner.schools[0] = School("cedar", Description { ..described(weekly, "skip"), time_zone })
  planner
}

fn Planner.starts(self) -> List<Moment?> { @timetable.lessons.map(it => it.status.slot()?.starts) }

test "new rules for a zone leave a started lesson alone, so no other day's change needs confirming" {
  (time_zone, clock) = each(("America/Chicago", "09:00"), ("America/Halifax", "07:00"))
  var planner = with_new_rules(time_zone, _ => {})
  now = at(1, each("08:00", "08:10", "18:00"))
  started = copy planner.timetable.lessons[0]
  expect planner.follow_zone_rules(now)
  before = copy planner
  (school, day) = each(("elm", 1), ("elm", 2), ("cedar", 2))
  change = each(DayChange.close, DayChange.reopen, DayChange.set_bells(none))
  change.apply(edit planner, school, march(day), false, now)
  expect planner.timetable.lessons[0] == started
  expect planner.starts() == [at(1, "08:00"), at(8, clock)]
  expect bystanders.are_respected(school, before, planner.timetable, now)
}

test "new rules for a zone don't put a started lesson after its booking's cancellation" {
  now = at(1, "08:10")
  var planner = with_new_rules("America/Chicago", it => it.cancel("cedar", "cedar monday 1 1", now))
  planner.set_travel("cedar", "elm", 5, now)
  expect planner.starts() == [at(1, "08:00")]
}

test "a started lesson's own day still has to be confirmed under new rules for its zone" {
  var planner = with_new_rules("America/Chicago", _ => {})
  first_only = json.decode<Schedule>(`[{"period":1,"starts":"08:00","ends":"08:50"}]`)
  (change, now) = (each(DayChange.close, DayChange.set_bells(first_only)), at(1, "18:00"))
  expect change.apply(edit planner, "cedar", march(1), false, now) fails error.Error {
    code: "lesson_started",
    ..,
  }
}

test "a day's own bells, sent again, don't take a started lesson's time under new rules" {
  var planner = with_new_rules(each("America/Chicago", "America/Halifax"), _ => {})
  now = at(1, "08:10")
  _ = planner.follow_zone_rules(now)
  DayChange.set_bells(none).apply(edit planner, "cedar", march(1), each(true, false), now)
  expect planner.starts()[0] == at(1, "08:00")
}

test "time off over a started lesson sends it to its period, if new rules have put that later" {
  var planner = with_new_rules("America/Chicago", _ => {})
  now = at(1, "08:10")
  _ = planner.follow_zone_rules(now)
  planner.add_time_off(day_off("off", 1, hours("08:00", "08:30")), true, now)
  expect planner.starts()[0] == at(1, "09:00")
}

test "time off that new rules for its zone put over a lesson only displaces one that's to come" {
  var before = planner_of("cedar elm")
  before.ask("elm", "monday", 1, 1, 8)
  before.time_off = [day_off("first", 1), day_off("second", 8)]
  now = at(1, "08:10")
  expect before.follow_zone_rules(now) and before.at("elm") == "1/1 8/1:time_off"
  var planner = copy before
  if each(false, true) {
    DayChange.close.apply(edit planner, "cedar", march(2), false, now)
    expect bystanders.are_respected("cedar", before, planner.timetable, now)
  } else {
    planner.add_time_off(day_off("third", 2), false, now)
  }

  expect planner.at("elm") == "1/1 8/1:time_off"
}

test "new time off is compared with the time that a started lesson had under its zone's old rules" {
  var planner = with_new_rules("America/Chicago", _ => {})
  now = at(1, "08:10")
  planner.add_time_off(day_off("later", 1, hours("09:00", "10:00")), false, now)
  expect planner.at("cedar") == "1/1 8/1"
  expect planner.add_time_off(
    day_off("now", 1, hours("08:00", "08:30")),
    false,
    now,
  ) fails error.Error { code: "lesson_started", .. }
}

test "a replacement keeps its time from an extension, though a zone's new rules have moved that" {
  // Two lessons of one booking slide to period 1 on the 5th. One is rebooked for it, and one is
  // owed.
  var planner = planner_of("alder")
  id = "alder A 1 3"
  planner.ask("alder", "A", 1, 3, 3)
  planner.close("alder", 2)
  planner.rebook_first("alder", 9, 2)
  planner.extend("alder", id, march(4), false, early)
  planner.close("alder", 4)
  _ = planner.rebook("alder", "{id}-3-2", march(5), 1, early)
  planner.set_bells("alder", march(10), json.decode<Schedule>("[]"), early)

  moved = Description { ..described(alternating, "slide"), time_zone: "America/Chicago" }
  planner.schools[0] = School("alder", moved)
  for day in [2, 4] { planner.schools[0].set_closed(march(day), true) }

  // If the replacement started at its old time, the teacher is free again for the owed lesson.
  now = each(early, at(5, "08:10"))
  _ = planner.follow_zone_rules(now)
  planner.extend("alder", id, march(5), false, now)
  expect planner.at("alder") == if now == early { "5/1* 10/1:clash" } else { "5/1* 5/1" }
}
