import ./samples { at, day_off, hours, march }

fn period(day: Int, starts: Str, ends: Str) -> Slot {
  Slot { date: march(day), starts: at(day, starts), ends: at(day, ends) }
}

test "a period is in time off if any part of it is, but not if it only touches" {
  entries = [day_off("off", 4, hours("09:00", "10:00"))]
  absences = Absences(entries)
  (starts, ends) =
    each(("08:00", "09:01"), ("09:59", "11:00"), ("09:10", "09:20"), ("08:00", "11:00"))
  expect absences.first_covering(period(4, starts, ends)) == "off"
  expect absences.first_covering(period(each(3, 5), starts, ends)) is none
  expect absences.first_covering(period(4, "08:00", "09:00")) is none
  expect absences.first_covering(period(4, "10:00", "11:00")) is none
}

test "the first entry added covers a period, whichever starts first" {
  entries = [
    day_off("late", 4, hours("23:00", "23:10")),
    day_off("all day", 4),
    day_off("early", 4, hours("08:00", "08:10")),
  ]
  absences = Absences(entries)
  expect absences.first_covering(period(4, "08:00", "23:01")) == "late"
  expect absences.first_covering(period(4, "08:00", "08:50")) == "all day"
  expect absences.first_covering(period(4, "23:58", "23:59")) == "all day"
}
