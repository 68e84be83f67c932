// Reads the planners that older builds saved.
part of planner

import ../calendar { CycleDay }
import ../school { Name }

// `skipped` is the periods that an extension skipped, though one of the booking's lessons had slid
// to them. They were kept even after a lesson had been confirmed there.
data BookingV1 {
  id: Text,
  school: Text,
  title: Name,
  cycle_day: CycleDay,
  period: PeriodNumber,
  from: Date,
  until: Date,
  cancelled_at: Moment? = none,
  skipped: List<Place> = [],
}

fn BookingV1.upgraded(self) -> Booking {
  BookingV1 { id, school, title, cycle_day, period, from, until, cancelled_at, skipped: _ } = self
  Booking { id, school, title, cycle_day, period, from, until, cancelled_at }
}

// A planner from before skips were kept by lesson, and lessons had numbers in line. Its timetable
// has versions of its own, and has already been upgraded.
type PlannerV1 {
  schools: List<School> = [],
  bookings: Map<Text, BookingV1> = Map(),
  timetable: Timetable = Timetable(),
  time_off: List<TimeOff> = [],
}

pub PlannerV1 is store.Row

fn PlannerV1.is_skipped(self, lesson: Lesson) -> Bool {
  @bookings.get(lesson.booking)?.skipped.has(lesson.home) else false
}

// A PlannerV1's skips decided no clash in favor of a lower school.
fn PlannerV1.with_skips_decided(self) -> Timetable {
  var timetable = copy @timetable
  for index, lesson in @timetable.lessons {
    if not @is_skipped(lesson) { continue }
    :owed(:clash(clash), _) = lesson.status else continue
    defeat = lesson.defeat else continue
    if defeat.wanted != clash.wanted { continue }
    var winners = copy defeat.winners
    for other in @timetable.obstacles(lesson.school, defeat.wanted) {
      winners.push_unique(other.status.listed_at().starts)
    }

    timetable.keep_from_period(index, :clash(clash), Defeat { ..defeat, winners })
  }

  timetable
}

// A PlannerV1's lessons waited in the order of the timetable. But one that had just lost a
// replacement was put at the front, and then its reason isn't about its own period.
fn number_the_line(edit timetable: Timetable) {
  for index, lesson in copy timetable.lessons {
    match lesson.status {
      :owed(:clash(Clash { wanted, .. }) | :time_off(wanted, _), _)
        if lesson.defeat?.wanted == wanted => timetable.put_in_line(index, line.front)
      :owed(:outside_booking, _) | :confirmed(_) | :rebooked(_, _) => {}
      :owed(_, _) => timetable.put_in_line(index, line.behind(line.front))
    }
  }
}

fn PlannerV1.upgraded(take self) -> Planner {
  // A lesson that lost the very time that it wants has been in its period since the skip.
  skipped = @timetable.lessons.filter(
    it => @is_skipped(it) and not (it.status is :owed(_, lost) and it.defeat?.wanted == lost)
  )
  var timetable = @with_skips_decided()
  number_the_line(edit timetable)
  Planner {
    schools: @schools,
    bookings: Map.of_pairs(@bookings.map((id, booking) => (id, booking.upgraded()))),
    timetable,
    time_off: @time_off,
    skipped: still_skipped(Set.of(skipped.map(it => it.id)), @timetable.lessons),
  }
}
