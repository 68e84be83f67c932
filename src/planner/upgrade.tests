// Planners that an older build saved.
import ../samples { at }

// Returns such a planner as a PlannerV1, with these lessons.
fn Planner.as_v1(self, lessons: [Lesson]) -> PlannerV1 {
  var timetable = Timetable(@timetable.travel), bookings = Map<Text, BookingV1>()
  for lesson in lessons { expect timetable.add(Lesson { ..lesson, in_line: none }) }
  for _, booking in @bookings {
    Booking { id, school, title, cycle_day, period, from, until, cancelled_at } = booking
    skipped: List<Place> = if school == "alder" { [Place { turn: 2, period }] } else { [] }
    bookings[id] = BookingV1 {
      id,
      school,
      title,
      cycle_day,
      period,
      from,
      until,
      cancelled_at,
      skipped,
    }
  }

  PlannerV1 { schools: @schools, bookings, timetable, time_off: @time_off }
}

// Their numbers in line may differ until a change gives out new ones.
fn expect_same(take upgraded: Planner, take planner: Planner) {
  upgraded.reopen("alder", 26)
  planner.reopen("alder", 26)
  expect upgraded == planner
}

test "a PlannerV1's skip is decided for the lower school too" {
  has_cedar = each(false, true)
  planner = with_skip(has_cedar)
  winners: List<Moment> = if has_cedar { [at(4, "10:20")] } else { [] }
  lessons = planner.timetable.lessons.map(lesson => Lesson {
    ..lesson,
    defeat: lesson.defeat.map(it => Defeat { ..it, winners }),
  })

  expect_same(Planner.upgrade(planner.as_v1(lessons)), planner)
}

test "a PlannerV1's skip is forgotten if its lesson has had the period since" {
  var planner = with_skip(has_cedar: false)
  planner.cancel("elm", "elm thursday 1 4", early)
  if each(false, true) { planner.take_off("off", 4) }
  expect planner.skipped.is_empty()
  expect_same(Planner.upgrade(planner.as_v1(planner.timetable.lessons)), planner)
}

test "a PlannerV1's lessons keep their places in line, but not one that had just jumped it" {
  var planner = planner_of("cedar")
  planner.ask_and_close("cedar")
  planner.rebook_first("cedar", 8, 1)
  planner.reopen("cedar", 5)
  planner.ask("cedar", "friday", 1, 4, 5)
  planner.take_off("friday", 5)
  planner.take_off("monday", 8)
  var lessons = copy planner.timetable.lessons
  if each(false, true) {
    lessons.reverse()
  } else {
    planner.reopen("cedar", 26)
    lessons = planner.timetable.lessons
  }

  var upgraded = Planner.upgrade(planner.as_v1(lessons))
  upgraded.remove_time_off("friday", early)
  expect upgraded.at("cedar") == "5/1 8/1:clash"
}
