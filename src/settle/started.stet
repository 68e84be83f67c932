// What settling does with a lesson that has started, or would move to a time that has passed.
part of settle

pub data SchoolDay { school: Text, date: Date }

// What a change brings, as far as that matters to a lesson which has started. New time off is the
// teacher's last entry.
pub data Change = new_bells(SchoolDay) | new_time_off | other

fn Change.has_bells_for(self, school: Text, date: Date) -> Bool {
  self is :new_bells(day) and day == SchoolDay { school, date }
}

// Whether a lesson has started, and its period has the same date and bells as before. It then keeps
// the time that it had, whatever time its period has now.
fn Facts.is_fixed(self, lesson: Lesson) -> Bool {
  had = lesson.status.slot() else return false
  if had.starts > @now or @change.has_bells_for(lesson.school, had.date) { return false }
  :at(period) = @layout(lesson.school).find(lesson.place()) else return false
  period.date == had.date and not @is_sent_to_later_period(had, period)
}

// Decides the new time of a lesson that `had` one, given where its period is now. The teacher can't
// have known to come at a time that has passed, so a lesson never moves to one. But new bells may
// end a lesson sooner while it's under way.
fn Facts.follow(self, school: Text, had: Slot, found: Found) -> Found {
  claim if result is :at(slot) {
    slot.starts > @now or may_keep(school, had, slot, @change, @now)
  }

  :at(slot) = found else return found
  if slot.starts > @now { return found }
  if (slot.date, slot.starts) != (had.date, had.starts) { return :missing(:too_late) }
  is_under_way = @now < had.ends
  if is_under_way and slot.ends < had.ends and @change.has_bells_for(school, had.date) {
    found
  } else {
    :at(had)
  }
}
