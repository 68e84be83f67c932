// Reads the planners that older builds saved.
part of planner

type PlannerV1 {
  schools: List<School> = [],
  bookings: Map<Text, Booking> = Map(),
  timetable: Timetable = Timetable(),
  time_off: List<TimeOff> = [],
}

pub PlannerV1 is store.Row

fn PlannerV1.is_skipped(self, lesson: Lesson) -> Bool {
  @bookings.get(lesson.booking)?.skipped.has(lesson.home) else false
}

// The first version's skips decided no clash in favor of a lower school.
fn PlannerV1.upgraded(take self) -> Planner {
  var timetable = copy @timetable
  for index, lesson in @timetable.lessons {
    if not @is_skipped(lesson) { continue }
    :owed(:clash(clash), _) = lesson.status else continue
    defeat = lesson.defeat else continue
    if defeat.wanted != clash.wanted { continue }
    var winners = copy defeat.winners
    for other in @timetable.obstacles(lesson.school, defeat.wanted) {
      winners.push_unique(other.status.listed_at().starts)
    }

    timetable.keep_from_period(index, :clash(clash), Defeat { ..defeat, winners })
  }

  Planner { schools: @schools, bookings: @bookings, timetable, time_off: @time_off }
}
