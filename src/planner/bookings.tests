// The limits on how many lessons may be booked.
import json
import ../calendar { Weekday }
import ../samples { at, described, march }
import ../school { Description }

// A school that meets for 20 periods on these weekdays, for the longest term.
fn all_year_school(id: Str, weekdays: [Weekday] = Weekday.all) -> School {
  bells = List.filled_by(20, hour => {
    clock = (hour + 4).zero_pad(2)
    "\{\"period\":{hour},\"starts\":\"{clock}:00\",\"ends\":\"{clock}:30\"}"
  })

  School(id, Description {
    ..described(`{"kind":"rotating","days":["A"]}`, "slide"),
    last_day: march(1).plus_days(399) else panic("that's a date"),
    weekdays,
    bells: json.decode<Schedule>("[{bells.join(",")}]"),
  })
}

// Books a period on this many days from the start of such a school's term, if that's allowed.
fn Planner.ask_daily(edit self, school: Str, period: PeriodNumber, days: Int) -> Bool {
  (id, until) = ("{school} {period} {days}", march(1).plus_days(days - 1) else panic("a date"))
  booking = Booking { id, school, title: "Art", cycle_day: "A", period, from: march(1), until }
  @book(booking, false, at(1, "00:00")) catch error.Error { status: 409, .. } { return false }
  true
}

test "one school can't keep the teacher from being booked anywhere else" {
  var planner = Planner()
  for id in ["greedy", "other"] { planner.add_school(all_year_school(id)) }
  planner.set_travel("greedy", "other", 0, at(1, "00:00"))
  for period in 0..19 {
    _ = planner.ask_daily("greedy", period, 400) or planner.ask_daily("greedy", period, 200)
  }

  expect planner.ask_daily("other", 19, 1)
}

test "a school can book ten periods on every weekday of the longest term, and 3,000 in all" {
  var planner = Planner()
  planner.add_school(all_year_school("busy", Weekday.all[..5]))
  for period in 0..10 { expect planner.ask_daily("busy", period, 400) }
  expect planner.ask_daily("busy", 10, 28 * 7) and planner.timetable.lessons.size == 3_000
  expect not planner.ask_daily("busy", 11, 1)
}

test "an extension may fill the school's 3,000 lessons or the teacher's 5,000, and no more" {
  var planner = Planner()
  for id in ["busy", "other"] { planner.add_school(all_year_school(id)) }
  now = at(1, "00:00")
  planner.set_travel("busy", "other", 0, now)
  periods = each(7, 6)
  for period in 0..periods { expect planner.ask_daily("busy", period, 400) }
  if periods == 6 {
    for period in 10..16 { expect planner.ask_daily("other", period, 400) }
  }

  expect planner.ask_daily("busy", 19, 1)
  before = copy planner
  last = march(1).plus_days(199) else panic("a date")
  too_far = last.plus_days(1) else panic("a date")
  expect planner.extend("busy", "busy 19 1", too_far, true, now) fails error.Error {
    status: 409,
    code: "too_many_lessons",
    ..,
  }

  expect planner == before
  planner.extend("busy", "busy 19 1", last, false, now)
  expect planner.timetable.lessons.size == if periods == 7 { 3_000 } else { 5_000 }
}
