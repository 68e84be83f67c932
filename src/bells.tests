import tzdata

fn bell(period: PeriodNumber, starts: Str, ends: Str) -> Bell {
  json.decode<Bell>(
    json.object().put("period", period).put("starts", starts).put("ends", ends).finish()
  )
}

// When the bell's period starts and ends in New York on this date, in UTC.
fn in_utc(bell: Bell, date: Str) -> Text {
  new_york = tzdata.load("America/New_York") else panic("that's a zone")
  slot = bell.slot_on(Date.parse(date) else panic("not a date"), new_york)
  "{zone.format("%R", slot.starts)} {zone.format("%R", slot.ends)}"
}

test "a bell follows the school's clock into summer time" {
  expect in_utc(bell(1, "08:00", "08:50"), "2027-03-12") == "13:00 13:50"
  expect in_utc(bell(1, "08:00", "08:50"), "2027-03-15") == "12:00 12:50"
}

test "a period during a clock change takes its longest reading" {
  expect in_utc(bell(1, "02:10", "02:50"), "2027-03-14") == "06:10 07:50"
  expect in_utc(bell(1, "01:10", "01:50"), "2027-11-07") == "05:10 06:50"
}

test "a schedule's periods are different, in order and apart" {
  first = bell(1, "08:00", "08:50")
  expect is_in_order([first, bell(2, "08:50", "09:40")])
  expect not is_in_order([first, bell(2, "08:49", "09:40")])
  expect not is_in_order([first, bell(2, "07:00", "07:50")])
  expect not is_in_order([first, bell(1, "09:00", "09:50")])
  expect bell(1, "08:00", "08:00") fails _
}
