// A school's request for one period of its cycle, each time that it comes round between two dates.
import time { Date }
import ./bells { PeriodNumber, Slot }
import ./calendar { CycleDay }
import ./lesson { Lesson, Place }
import ./school { Name, OpenDay }

pub data Booking {
  id: Text,
  school: Text,
  title: Name,
  cycle_day: CycleDay,
  period: PeriodNumber,
  from: Date,
  until: Date,
  cancelled_at: Moment? = none,
}

pub fn Booking.has_date(self, date: Date) -> Bool { @from <= date <= @until }

// Whether the booking asks for a period at this time. A cancelled one asks for no later period.
pub fn Booking.covers(self, slot: Slot) -> Bool {
  @has_date(slot.date) and slot.starts <= (@cancelled_at else slot.starts)
}

// Whether the lesson is confirmed for this booking's period, within its dates and still to come.
pub spec fn Booking.asks_for(self, lesson: Lesson, now: Moment) -> Bool {
  (lesson.booking, lesson.school, lesson.home.period) == (@id, @school, @period)
    and lesson.status is :confirmed(slot)
    and slot.starts > now
    and @from <= slot.date <= @until
}

// Whether an extension to `until` may leave a lesson like this, which was `before` unless it's new.
// It only changes the status of the booking's own owed lessons, and only gives times on the dates
// that it adds. A rebooked one of the booking's may lose a clash for its own period.
pub spec fn Booking.allows_extension(
  self,
  until: Date,
  before: Lesson?,
  lesson: Lesson,
  now: Moment,
) -> Bool {
  is_added = (lesson.booking, lesson.school, lesson.home.period) == (@id, @school, @period)
    and lesson.status is :confirmed(slot)
    and slot.starts > now
    and @until < slot.date <= until
  was = before else return is_added
  if was.booking != @id or was.status is :confirmed(_) { return lesson == was }
  :owed(_, lost) = was.status else return lesson == Lesson { ..was, defeat: lesson.defeat }
  lesson.is_same_as(was)
    and (is_added or (lesson.status is :owed(_, still_lost) and still_lost == lost))
}

// Whether the lesson is this booking's, and was booked for that period.
pub fn Booking.has_at(self, home: Place, lesson: Lesson) -> Bool {
  lesson.home == home and lesson.booking == @id and lesson.school == @school
}

// Returns the periods that the booking asks for, among its school's days, which haven't started.
pub fn Booking.periods_to_come(self, days: [OpenDay], now: Moment) -> List<(Place, Slot)> {
  days.filter_map(day => {
    if day.cycle_day != @cycle_day { return none }
    slot = try day.slot(@period)
    if slot.starts <= now or not @covers(slot) { return none }
    (Place { turn: day.turn, period: @period }, slot)
  })
}

// A lesson's id ends with the number of its school day in the term, which a closure doesn't change.
// If the booking has `earlier` lessons for that period, a further number tells it from them.
pub fn Booking.lesson(self, home: Place, slot: Slot, earlier: Int = 0) -> Lesson {
  var id = "{@id}-{home.turn + 1}"
  if earlier > 0 { id.add("-{earlier + 1}") }
  Lesson { id, school: @school, booking: @id, home, status: :confirmed(slot) }
}
