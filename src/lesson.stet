// One lesson that a school has booked, and what has become of it.
import ./bells { PeriodNumber, Slot }

// A period in a school's cycle. Its date and its times change when the cycle slips.
pub data Place { turn: Int, period: PeriodNumber }

// The time that a lesson would have had, and the id of the lesson that it gave way to.
pub data Clash { wanted: Slot, with_lesson: Text }

pub type Reason =
  | closed
  | past_term        // It slid off the end of the term.
  | no_such_period   // The day's bells don't have its period.
  | outside_booking  // It slid out of its booking's dates.
  | too_late         // It moved to a time that had already passed.
  | clash(Clash)
  | time_off(wanted: Slot, entry: Text)

// A lesson has exactly one of these, so it can't have two times, or have none and not be owed.
pub type Status =
  | confirmed(Slot)
  | rebooked(place: Place, slot: Slot)
  | owed(reason: Reason, lost: Slot)

pub fn Status.slot(self) -> Slot? {
  match self {
    :confirmed(slot) | :rebooked(_, slot) => slot
    :owed(_, _) => none
  }
}

// Where a lesson goes in a list, which for an owed one is at the time that it lost.
pub fn Status.listed_at(self) -> Slot {
  match self {
    :confirmed(slot) | :rebooked(_, slot) | :owed(_, slot) => slot
  }
}

// The time of a lesson's own period, and when each of the lessons starts that it lost that time to.
// No two start together, and their ids would take too much room on a crowded day. There are none if
// only time off keeps it waiting.
pub data Defeat { wanted: Slot, winners: List<Moment> }

// `home` is the period that the lesson was booked for. `defeat` is kept, even while it has a
// replacement, so that new priorities don't reopen those clashes. line.stet explains `in_line`.
pub data Lesson {
  id: Text,
  school: Text,
  booking: Text,
  home: Place,
  status: Status,
  defeat: Defeat? = none,
  in_line: Int? = none,
}

// Whether this is the lesson `was`, whatever has become of it.
pub fn Lesson.is_same_as(self, was: Lesson) -> Bool {
  self == Lesson { ..was, status: @status, defeat: @defeat, in_line: @in_line }
}

// The period in which it's to be taught.
pub fn Lesson.place(self) -> Place {
  if @status is :rebooked(replacement, _) { replacement } else { @home }
}

// Whether it has lost this time to a lesson that starts then.
pub spec fn Lesson.has_lost(self, wanted: Slot, starts: Moment) -> Bool {
  @defeat is some(defeat) and defeat.wanted == wanted and defeat.winners.has(starts)
}

pub fn Lesson.is_taught(self, now: Moment) -> Bool {
  @status.slot() is some(slot) and slot.ends <= now
}
