// The cases that only arise when a newer build has other rules for a time zone. A lesson that has
// started keeps its saved time, which may then be in time off, or not be its period's.
part of settle

// Whether this time has started, and the change adds no time off over it. An older entry can only
// cover such a lesson by new rules, and doesn't displace it.
fn Facts.is_spared_older_time_off(self, slot: Slot) -> Bool {
  slot.starts <= @now and not (@change is :new_time_off and @absences.is_covered_by_last(slot))
}

// Whether new time off takes the time that a started lesson `had`, while new rules have left its
// period still to come. The lesson then goes to that period.
fn Facts.is_sent_to_later_period(self, had: Slot, period: Slot) -> Bool {
  period.starts > @now and @time_off_at(had) is not none
}

// Whether what was saved of a lesson is untrue by this build's rules for time zones. That's its
// time, or for an owed one, the time of its period and whether time off keeps it from that.
pub fn Facts.is_out_of_date(self, lesson: Lesson) -> Bool {
  :owed(reason, _) = lesson.status else {
    had = lesson.status.listed_at()
    period = @layout(lesson.school).find(lesson.place())
    return had.starts > @now and (period != :at(had) or @absences.covers(had))
  }

  wanted = @wanted_home(lesson) else return false
  defeat = lesson.defeat else return true
  time_off = @time_off_at(wanted)
  defeat.wanted != wanted or match reason {
    :time_off(slot, _) if slot == wanted => time_off != reason
    :clash(clash) if clash.wanted == wanted => time_off is not none

    // The reason is about a replacement that it has just lost.
    else => time_off is none and defeat.winners.is_empty()
  }
}
