// The line for a period, which decides between lessons of one school that want the same one.
// `Standing` gives its order.
//
// A waiting lesson saves its place as a number, `Lesson.in_line`, and a lower number is served
// sooner. Only their order matters, and lessons that tie are served in the timetable's order. A
// lesson gets a number when it `join`s at the back. Settling sorts the timetable by `position`, and
// then gives each waiting lesson its index, which keeps that order and puts newcomers behind.
import time { Date }
import ./booking { Booking }
import ./lesson { Lesson }
import ./timetable { Timetable }

// From the front of the line to the back. The last three aren't waiting yet, so this is the order
// in which they join, if one change makes several of them wait.
type Standing =
  | has_period          // It's confirmed there. If it loses the period, it has had it last.
  | waiting             // These go by their numbers.
  | rebooked_in_period  // Its replacement is this very period.
  | rebooked_elsewhere  // It has any other replacement.
  | outside_booking     // It's owed, and had slid out of its booking's dates.

fn standing(lesson: Lesson) -> Standing {
  match lesson.status {
    :confirmed(_) => :has_period
    :owed(_, _) if lesson.in_line is not none => :waiting
    :rebooked(place, _) if place == lesson.home => :rebooked_in_period
    :rebooked(_, _) => :rebooked_elsewhere
    :owed(_, _) => :outside_booking
  }
}

// A lower one is nearer the front.
pub data Position is Ordered { standing: Int, number: Int }

pub fn position(lesson: Lesson) -> Position {
  stands = standing(lesson)
  number = if stands is :waiting and lesson.in_line is some(saved) { saved } else { 0 }
  Position { standing: Int(stands), number }
}

// Whether a lesson is waiting for its own period, whose day is now on this date. It waits even
// while that day is closed or off the term, and so has no date, or while the day's bells lack the
// period. `Booking.covers` won't do, since it needs a time, and such a period has none.
pub fn is_waiting(lesson: Lesson, booking: Booking, date: Date?) -> Bool {
  if lesson.status is not :owed(_, _) { return false }
  booking.has_date(date else return true)
}

// The lowest number in line.
pub const front = 0

pub fn behind(number: Int) -> Int { number + 1 }

// Puts these owed lessons behind all those that are waiting.
pub fn join(edit timetable: Timetable, is_joining: fn(Lesson) -> Bool) {
  // It changes nothing else of theirs, and no other lesson.
  claim identical(timetable.travel, (old timetable).travel)
  claim timetable.lessons.size == (old timetable).lessons.size
  claim every i, lesson in timetable.lessons {
    was = (old timetable).lessons[i]
    lesson == if is_joining(was) { Lesson { ..was, in_line: lesson.in_line } } else { was }
  }

  back = behind(timetable.lessons.filter_map(it => it.in_line).max() else front)
  for index in 0..timetable.lessons.size {
    if is_joining(timetable.lessons[index]) { timetable.put_in_line(index, back) }
  }
}
