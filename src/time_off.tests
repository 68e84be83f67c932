import ./samples { day_off, hours, time_off_json }

fn entry_of(body: Str) -> TimeOff { TimeOff("off", json.decode<NewTimeOff>(body)) }

// Each span's day of the month and clock times, in UTC.
fn in_utc(body: Str) -> Text {
  entry_of(body)
    .spans()
    .map(it => {
      "{zone.format("%-d %R", it.starts)}-{zone.format("%-d %R", it.ends)}"
    })
    .join(", ")
}

fn between(from: Str, until: Str) -> Text {
  json.object().put("time_zone", "UTC").put("from", from).put("until", until).finish()
}

test "an entry runs from midnight to midnight on each of its dates, unless it gives hours" {
  expect in_utc(time_off_json(6, 7)) == "6 05:00-7 05:00, 7 05:00-8 05:00"
  expect in_utc(time_off_json(4, 4, `,"starts":"12:00"`)) == "4 17:00-5 05:00"
  expect in_utc(time_off_json(4, 4, `,"ends":"09:00"`)) == "4 05:00-4 14:00"
}

test "an entry keeps to its weekdays, and follows its zone's clock into summer time" {
  fridays = `,"weekdays":["friday"]` + hours("08:00", "09:00")
  expect in_utc(time_off_json(6, 19, fridays)) == "12 13:00-12 14:00, 19 12:00-19 13:00"
}

test "time off during a clock change takes its longest reading" {
  expect in_utc(time_off_json(14, 14)) == "14 05:00-15 04:00"
  expect in_utc(time_off_json(14, 14, hours("02:10", "02:50"))) == "14 06:10-14 07:50"
  autumn = time_off_json(7, 7, hours("01:10", "01:50")).replace("-03-", "-11-")
  expect in_utc(autumn) == "7 05:10-7 06:50"

  // Beirut skips the midnight between these two days.
  expect in_utc(time_off_json(27, 28, "", "Asia/Beirut")) == "26 22:00-27 22:00, 27 21:00-28 21:00"
}

test "an entry spans 1 to 400 dates, in any year" {
  expect entry_of(between("2027-01-01", "2028-02-04")).spans().size == 400
  expect entry_of(between("2027-01-01", each("2028-02-05", "2026-12-31"))) fails error.Error {
    status: 400,
    ..,
  }

  date = each("0000-01-01", "9999-12-31")
  expect entry_of(between(date, date)).spans().size == 1
}

test "an entry has to cover a day, and end after it starts" {
  more = each(
    `,"weekdays":[]`,
    `,"weekdays":["friday"]`,
    `,"starts":"10:00","ends":"10:00:00"`,
    `,"starts":"10:00","ends":"09:59"`,
    `,"ends":"00:00"`,
  )

  expect entry_of(time_off_json(1, 4, more)) fails error.Error { status: 400, .. }
}

test "a clock time is kept as it was sent, as far as its milliseconds" {
  entry = day_off("off", 1, hours("08:00", "09:00:00.123456789"))
  expect entry.starts == "08:00" and entry.ends == "09:00:00.123"
}

// A test can't change a zone's rules, so it moves an entry to a zone that has other ones.
pub fn change_zone(edit entry: TimeOff, from: Str, to: Str) {
  if entry.time_zone == from { entry.time_zone = to }
}
