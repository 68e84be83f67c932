// Following a newer build's rules for time zones.
part of planner

// Settles the lessons again if this build's rules for time zones alter their times, or those of the
// time off around them. Returns whether it did.
pub fn Planner.follow_zone_rules(edit self, now: Moment) -> Bool {
  claim every lesson in @timetable.lessons {
    @facts(now).is_on_time(lesson) and @facts(now).keeps_time_off(lesson)
  }

  claim identical(@schools, old @schools) and has_same_lessons(self, old self)
  claim @gives_no_past_time(old self, now)
  claim if result {
    @facts(now).is_fair((old @timetable).lessons, @timetable)
  } else {
    identical(self, old self)
  }

  facts = @facts(now)
  if not @timetable.lessons.any(lesson => facts.is_out_of_date(lesson)) { return false }
  @settle(@timetable.lessons, @timetable.travel, now)
  true
}
