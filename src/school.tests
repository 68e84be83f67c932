import ./samples { described, march, short_wednesdays, six_days, weekly }

test "each open day has its cycle day and its own weekday's bells" {
  days = School("s", described(six_days, "slide", short_wednesdays)).open_days()
  expect days.size == 20
  expect days[6].date == march(9) and days[6].cycle_day == "1"
  expect days[..5].map(day => day.periods.size) == [3, 3, 1, 3, 3]
  expect days[2].periods[0].slot.ends == time.parse("2027-03-03T08:30:00-05:00")
}

test "a term runs forward, for at most 400 days" {
  var school = described(weekly, "skip")
  days = each(-1, 0, 399, 400)
  school.last_day = march(1).plus_days(days) else panic("that's a date")
  if days is 0 | 399 {
    expect not School("s", school).open_days().is_empty()
  } else {
    expect School("s", school) fails error.Error { status: 400, .. }
  }
}

test "a weekday can't have two bell schedules" {
  var school = described(weekly, "skip", short_wednesdays)
  school.weekday_bells += copy school.weekday_bells
  expect School("s", school) fails error.Error { status: 400, .. }
}

// A test can't change a zone's rules, so it moves a school to a zone that has other ones.
pub fn change_zone(edit school: School, from: Str, to: Str) {
  if school.time_zone == from { school.time_zone = to }
}
