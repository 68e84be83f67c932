// What `settle` promises. None of this runs.
part of settle

pub spec fn ids(lessons: [Lesson]) -> [Text] { lessons.map(lesson => lesson.id) }

// Whether a lesson that has a time is on the date where its school's cycle now puts its period,
// which is one when the school is open.
pub spec fn is_on_calendar(lesson: Lesson, schools: [School]) -> Bool {
  slot = lesson.status.slot() else return true
  any school in schools {
    school.id == lesson.school and school.calendar.falls_on(lesson.place().turn, slot.date)
  }
}

spec fn sets_bells(change: Change, school: Text, date: Date) -> Bool {
  change is :new_bells(day) and day.school == school and day.date == date
}

// Whether a lesson that has started may have this time, given the one that it had. Only new bells
// for its own day change it, by ending it sooner while it's under way.
spec fn may_keep(school: Text, had: Slot, slot: Slot, change: Change, now: Moment) -> Bool {
  slot == had
    or (sets_bells(change, school, had.date)
      and (slot.date, slot.starts) == (had.date, had.starts)
      and slot.ends < had.ends
      and now < had.ends)
}

// Whether each lesson's time is still to come, or is one that it may keep from `before`.
pub spec fn gives_no_past_time(
  lessons: [Lesson],
  before: [Lesson],
  change: Change,
  now: Moment,
) -> Bool {
  every lesson in lessons {
    if lesson.status.slot() is some(slot) and slot.starts <= now {
      any was in before {
        was.id == lesson.id
          and was.status.slot() is some(had)
          and may_keep(was.school, had, slot, change, now)
      }
    }
  }
}

// Whether a lesson that's still to come has just the time that its school's days give its period.
pub spec fn Facts.is_on_time(self, lesson: Lesson) -> Bool {
  slot = lesson.status.slot() else return true
  slot.starts <= @now or @layout(lesson.school).find(lesson.place()) == :at(slot)
}

// Whether a lesson on the day that has new bells has ended, or else starts with its period and
// doesn't run on past it.
pub spec fn Facts.keeps_to_new_bells(self, lesson: Lesson) -> Bool {
  slot = lesson.status.slot() else return true
  if slot.ends <= @now or not sets_bells(@change, lesson.school, slot.date) { return true }

  :at(period) = @layout(lesson.school).find(lesson.place()) else return false
  slot.starts == period.starts and slot.ends <= period.ends
}

// Whether time off keeps lessons from this time. If it has started, only new time off does.
pub spec fn Facts.is_kept_off(self, slot: Slot) -> Bool {
  is_off(slot, @absences.entries)
    and (slot.starts > @now
      or (@change is :new_time_off and @absences.entries.last() is some(it) and it.covers(slot)))
}

pub spec fn Facts.keeps_time_off(self, lesson: Lesson) -> Bool {
  not (lesson.status.slot() is some(slot) and @is_kept_off(slot))
}

// Whether a lesson had started, and the change leaves its period's date and bells alone. New rules
// for its zone may put that period at another time, which the lesson has no right to.
spec fn Facts.has_old_time(self, was: Lesson) -> Bool {
  had = was.status.slot() else return false
  :at(period) = @layout(was.school).find(was.place()) else return false
  had.starts <= @now and period.date == had.date and not sets_bells(@change, was.school, had.date)
}

// Whether what was found of a period agrees with the school's calendar. A day of the cycle is only
// missing if no open day has it.
spec fn is_true_of(found: Found, place: Place, school: School) -> Bool {
  calendar = school.calendar
  has_day = any day in calendar.days { calendar.falls_on(place.turn, day.date) }
  match found {
    :at(slot) => calendar.falls_on(place.turn, slot.date)
    :missing(:closed) => not has_day and calendar.policy is :skip
    :missing(:past_term) => not has_day and calendar.policy is :slide
    :missing(:no_such_period | :outside_booking) => has_day
    :missing(:too_late | :clash(_) | :time_off(_, _)) => false
  }
}

// Whether the first school is the second, or the teacher ranks it higher.
spec fn is_ranked_as_high(school: Text, other: Text, schools: [School]) -> Bool {
  any i, it in schools {
    it.id == other and any j in 0..=i { schools[j].id == school }
  }
}

// Whether the winner has a time that keeps the loser from the one that it wanted, and had the
// better right to it. The loser is as it was before the change.
spec fn Facts.beats(self, winner: Lesson, loser: Lesson, wanted: Slot, travel: Travel) -> Bool {
  taken = winner.status.slot() else return false
  travel.is_clash(loser.school, wanted, winner.school, taken)
    and (taken.starts <= @now
      or is_ranked_as_high(winner.school, loser.school, @schools)
      or loser.has_lost(wanted, taken.starts))
}

// A lesson is only owed if it can't have its own period, and its reason says why not.
spec fn Facts.is_owed_fairly(self, was: Lesson, lesson: Lesson, after: Timetable) -> Bool {
  :owed(reason, lost) = lesson.status else return true
  has_lost_replacement = was.status is :rebooked(_, _)
  if lost != was.status.listed_at() { return false }
  if was.status is :confirmed(_) and @has_old_time(was) { return true }
  match @find_home(was) {
    :at(wanted) if wanted.starts > @now and is_off(wanted, @absences.entries) =>
      has_lost_replacement
        or (reason is :time_off(slot, entry)
          and slot == wanted
          and is_first_to_cover(entry, wanted, @absences.entries))
    :at(wanted) => wanted.starts <= @now or any winner in after.lessons {
      @beats(winner, was, wanted, after.travel)
        and (has_lost_replacement or reason == :clash(Clash { wanted, with_lesson: winner.id }))
    }
    :missing(why) => reason == why or has_lost_replacement or @booking(was).cancelled_at is not none
  }
}

// A lesson keeps its replacement while it can, and isn't given another.
spec fn Facts.keeps_replacement(self, was: Lesson, lesson: Lesson, after: Timetable) -> Bool {
  if lesson.status is :rebooked(place, _) {
    return was.status is :rebooked(had, _) and had == place
  }

  :rebooked(place, _) = was.status else return true
  :at(wanted) = @layout(was.school).find(place) else return true
  wanted.starts <= @now
    or @has_old_time(was)
    or is_off(wanted, @absences.entries)
    or any winner in after.lessons { @beats(winner, was, wanted, after.travel) }
}

// A lesson only remembers clashes that it did lose, since they count against it next time.
spec fn Facts.remembers_truly(self, was: Lesson, lesson: Lesson, after: Timetable) -> Bool {
  defeat = lesson.defeat else return true
  every starts in defeat.winners {
    any winner in after.lessons {
      winner.status.slot()?.starts == starts and @beats(winner, was, defeat.wanted, after.travel)
    }
  }
}

spec fn Facts.is_fair_to(self, was: Lesson, lesson: Lesson, after: Timetable) -> Bool {
  lesson.is_same_as(was)
    and @is_owed_fairly(was, lesson, after)
    and @keeps_replacement(was, lesson, after)
    and @remembers_truly(was, lesson, after)
}

// Whether each lesson is one from `before`, and has only lost a time to time off, or to one with
// the better right.
pub spec fn Facts.is_fair(self, before: [Lesson], after: Timetable) -> Bool {
  opaque
  every lesson in after.lessons {
    any was in before { @is_fair_to(was, lesson, after) }
  }
}
