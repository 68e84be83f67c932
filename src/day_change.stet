// A change to one day of a school's calendar, and when it has to be confirmed.
import error
import time { Date }
import ./backdating
import ./bells { Schedule }
import ./planner { Planner }

// With no bells, the day has its usual ones again.
pub type DayChange = close | reopen | set_bells(Schedule?)

// It has to be confirmed if the date has passed, or if it alters a lesson that has started.
pub fn DayChange.apply(
  self,
  edit planner: Planner,
  school: Str,
  date: Date,
  is_backdated: Bool,
  now: Moment,
) {
  // Unless it's confirmed, each lesson that has started is just as it was, at every school.
  claim is_backdated or every was in (old planner).timetable.lessons {
    if was.status.slot() is some(slot) and slot.starts <= now {
      any lesson in planner.timetable.lessons {
        lesson.id == was.id and lesson.status == was.status
      }
    }
  }

  claim if fails { identical(planner, old planner) }
  claim if is_backdated {
    succeeds == ((old planner).school(school) returns it and it.meets_on(date))
  }

  if date < planner.school(school).date_at(now) and not is_backdated {
    fail error.conflict("that day has passed; add ?backdated=true if you mean it", code: "past_day")
  }

  backdating.guard(edit planner, is_backdated, now, it => match self {
    :close => it.set_closed(school, date, true, now)
    :reopen => it.set_closed(school, date, false, now)
    :set_bells(bells) => it.set_bells(school, date, bells, now)
  })
}
