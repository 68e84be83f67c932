// Fits a teacher's lessons to their schools' calendars again, after any of those has changed.
import ./bells { Slot }
import ./booking { Booking }
import ./calendar { Policy }
import ./lesson { Lesson, Place, Reason, Status }
import ./school { OpenDay, School }
import ./timetable { Timetable }
import ./travel { Travel }

// A school's open days, by turn. A lower rank wins a clash.
data Layout { rank: Int, policy: Policy, days: Map<Int, OpenDay> }

type Found = at(Slot) | missing(Reason)

fn Layout.find(self, place: Place) -> Found {
  day = @days.get(place.turn) else return :missing(match @policy {
    :skip => :closed
    :slide => :past_term
  })

  if day.slot(place.period) is some(slot) { :at(slot) } else { :missing(:no_such_period) }
}

// What the lessons have to fit.
pub type Facts { layouts: Map<Text, Layout>, bookings: read Map<Text, Booking>, now: Moment }

// The schools are in order of priority, highest first.
pub fn Facts.new(schools: [School], bookings: Map<Text, Booking>, now: Moment) -> Facts {
  var layouts = Map<Text, Layout>()
  for rank, school in schools {
    days = Map.of(school.open_days(), day => (day.turn, day))
    layouts[school.id] = Layout { rank, policy: school.calendar.policy, days }
  }

  Facts { layouts, bookings, now }
}

fn Facts.layout(self, lesson: Lesson) -> read Layout {
  @layouts.get(lesson.school) else panic("a school is kept as long as its lessons are")
}

// Finds the period that a lesson was booked for.
fn Facts.find_home(self, lesson: Lesson) -> Found {
  booking = @bookings.get(lesson.booking) else panic("a booking is kept as long as its lessons are")
  found = @layout(lesson).find(lesson.home)
  if found is :at(slot) and not booking.covers(slot) { :missing(:outside_booking) } else { found }
}

// Decides the new time of a lesson that `had` one, given where its period is now. The teacher can't
// have known to come at a time that has passed, so a lesson never moves to one.
fn follow(had: Slot, found: Found, now: Moment) -> Found {
  claim if result is :at(slot) { slot.starts > now or slot == had }

  :at(slot) = found else return found
  if slot.starts > now {
    found
  } else if slot.starts == had.starts {
    :at(had)
  } else {
    :missing(:too_late)
  }
}

// Returns the status that a lesson would have if there were no other lessons.
fn Facts.wanted_status(self, lesson: Lesson) -> Status {
  match lesson.status {
    :confirmed(had) => match follow(had, @find_home(lesson), @now) {
      :at(slot) => :confirmed(slot)
      :missing(reason) => :owed(reason, had)
    }
    :rebooked(place, had) => match follow(had, @layout(lesson).find(place), @now) {
      :at(slot) => :rebooked(place, slot)
      :missing(reason) => :owed(reason, had)
    }
    :owed(_, _) => lesson.status
  }
}

// Lessons take their times in this order: those that have already started, and then by school.
fn Facts.precedence(self, lesson: Lesson) -> (Bool, Int) {
  has_started = @wanted_status(lesson).slot() is some(slot) and slot.starts <= @now
  (not has_started, @layout(lesson).rank)
}

pub spec fn ids(lessons: [Lesson]) -> [Text] { lessons.map(lesson => lesson.id) }

// Moves each lesson to where its period is now. One that can't have that time becomes owed. Then
// each owed lesson whose own period is free and still to come goes back to it.
pub fn settle(lessons: [Lesson], take travel: Travel, facts: Facts) -> Timetable {
  // No lesson is lost, and none is doubled.
  claim is_permutation(ids(result.lessons), ids(lessons))

  var timetable = Timetable(travel)
  in_order = lessons.sorted_by(lesson => facts.precedence(lesson))
  for done, lesson in in_order {
    invariant timetable.lessons.size == done
    invariant every i in 0..done { timetable.lessons[i].id == in_order[i].id }

    timetable.add_or_owe(
      Lesson { ..lesson, status: facts.wanted_status(lesson) },
      lesson.status.listed_at(),
    )
  }

  for index in 0..in_order.size {
    lesson = timetable.lessons[index]
    if lesson.status is :owed(_, _)
        and facts.find_home(lesson) is :at(slot)
        and slot.starts > facts.now {
      _ = timetable.give_time(index, :confirmed(slot))
    }
  }

  prove ids(timetable.lessons) == ids(in_order)
  timetable
}
