// Closures and bells.
import json
import ../day_change { DayChange }
import ../samples { alternating, at, described, march }
import ../school { Description }

test "a skipped day's lesson is owed, and the later ones stay" {
  var planner = planner_of("aspen")
  planner.ask("aspen", "A", 1, 1, 5)
  planner.set_closed("aspen", march(3), true, early)
  expect planner.at("aspen") == "1/1 3/1:closed 5/1"
}

test "a slide moves that day's lesson and the later ones, over a weekend too" {
  var planner = planner_of("alder")
  planner.ask("alder", "A", 1, 1, 8)
  planner.set_closed("alder", march(3), true, early)
  expect planner.at("alder") == "1/1 4/1 8/1"
}

test "a lesson is owed if it slides off the term, out of its booking or onto a short day" {
  var planner = planner_of("birch")
  planner.ask("birch", "2", 2, 1, 3)
  planner.ask("birch", "4", 1, 4, 4)
  planner.ask("birch", "2", 1, 26, 26)
  planner.set_closed("birch", march(1), true, early)
  expect planner.at("birch") == "2/2:no_such_period 4/1:outside_booking 26/1:past_term"
}

test "a second snow day gives back what the first one displaced" {
  var planner = planner_of("alder aspen")
  planner.ask("alder", "A", 1, 5, 8)
  planner.ask("aspen", "B", 1, 5, 8)
  planner.set_closed("alder", march(2), true, early)
  expect planner.at("aspen") == "8/1:clash"
  planner.set_closed("alder", march(3), true, early)
  expect planner.at("aspen") == "8/1"
}

test "reopening a day puts every lesson back, and closing it twice is the same as once" {
  var planner = planner_of("alder aspen")
  planner.ask("alder", "A", 1, 1, 26)
  planner.ask("aspen", "B", 1, 1, 26)
  before = (planner.at("alder"), planner.at("aspen"))
  school = each("alder", "aspen")
  for _ in 0..2 { planner.set_closed(school, march(4), true, early) }
  expect (planner.at("alder"), planner.at("aspen")) != before
  planner.set_closed(school, march(4), false, early)
  expect (planner.at("alder"), planner.at("aspen")) == before
}

test "a closure that's entered late moves no lesson into the past, and displaces none that began" {
  var planner = planner_of("alder cedar")
  planner.ask("alder", "A", 1, 1, 2)
  planner.ask("alder", "A", 3, 1, 2)
  planner.ask("cedar", "tuesday", 2, 2, 2)
  planner.set_closed("alder", march(1), true, at(2, "09:10"))
  expect planner.at("alder") == "1/1:too_late 1/3:clash" and planner.at("cedar") == "2/2"
}

// Beirut skips from midnight to 01:00 on the 28th, so its 00:30 is read as 23:30 on the 27th.
fn night_school() -> Planner {
  night = `
    ,"weekdays":["saturday","sunday"],"weekday_bells":[
    {"weekday":"saturday","bells":[{"period":1,"starts":"23:30","ends":"23:50"}]},
    {"weekday":"sunday","bells":[{"period":1,"starts":"00:30","ends":"00:50"}]}]
    `

  var planner = Planner()
  usual = described(alternating, "slide", night)
  beirut = Description { ..usual, time_zone: "Asia/Beirut", last_day: march(28) }
  planner.add_school(School("palm", beirut))
  planner
}

test "a late closure leaves no lesson on the closed day, on the night that the clocks change" {
  var planner = night_school()
  planner.ask("palm", "A", 1, 27, 28)
  planner.set_closed("palm", march(27), true, at(27, "16:40"))  // It's 23:40 there.
  expect planner.at("palm") == "27/1:too_late"
}

test "closing tomorrow has to be confirmed if a change of clocks has started its lesson" {
  var planner = night_school()
  planner.ask("palm", "B", 1, 28, 28)
  expect DayChange.close.apply(
    edit planner,
    "palm",
    march(28),
    false,
    at(27, "16:40"),
  ) fails error.Error { code: "lesson_started", .. }
}

test "only its own day's new bells shorten a lesson that an older version left running past them" {
  var before = planner_of("cedar elm")
  before.ask("cedar", "monday", 1, 1, 1)
  (short, now) =
    (json.decode<Schedule>(`[{"period":1,"starts":"08:00","ends":"08:30"}]`), at(1, "08:10"))
  before.schools[0].set_bells(march(1), short)

  var planner = copy before
  (school, day) = each(("elm", 1), ("cedar", 2))
  change = each(DayChange.close, DayChange.set_bells(short))
  change.apply(edit planner, school, march(day), false, now)
  DayChange.set_bells(short).apply(edit planner, "cedar", march(1), false, now)
  expect planner.timetable.lessons == before.timetable.lessons

  other = json.decode<Schedule>(`[{"period":1,"starts":"08:00","ends":"08:35"}]`)
  DayChange.set_bells(other).apply(edit planner, "cedar", march(1), true, now)
  expect planner.timetable.lessons[0].status.slot()?.ends == at(1, "08:35")
}
