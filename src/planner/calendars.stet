// Closures and bells. Routes reach these through day_change.stet.
part of planner

// Closes a school on this date, or opens it again.
pub fn Planner.set_closed(edit self, school: Str, date: Date, is_closed: Bool, now: Moment) {
  claim succeeds == ((old self).school(school) returns it and it.meets_on(date))
  claim if succeeds {
    @school(school).is_after_closure((old self).school(school), date, is_closed)
  }

  claim has_same_other_schools(self, old self, school)
  claim has_same_lessons(self, old self)
  claim @gives_no_past_time(old self, now)
  claim if succeeds { @facts(now).is_fair((old @timetable).lessons, @timetable) }

  index = @school_index(school)
  @schools[index].set_closed(date, is_closed)
  @settle(@timetable.lessons, @timetable.travel, now)
}

// The bells only count as new if the date had others.
pub fn Planner.set_bells(edit self, school: Str, date: Date, bells: Schedule?, now: Moment) {
  spec new_bells = Change.new_bells(SchoolDay { school, date })
  claim succeeds == ((old self).school(school) returns it and it.meets_on(date))
  claim if succeeds {
    @school(school).is_after_bells((old self).school(school), date, bells)
  }

  // No lesson that day takes time that the bells give to the next.
  claim if succeeds and @school(school).bells_on(date) != (old self).school(school).bells_on(date) {
    every lesson in @timetable.lessons { @facts(now, new_bells).keeps_to_new_bells(lesson) }
  }

  claim has_same_other_schools(self, old self, school)
  claim has_same_lessons(self, old self)
  claim gives_no_past_time(@timetable.lessons, (old @timetable).lessons, new_bells, now)
  claim if succeeds {
    is_new = @school(school).bells_on(date) != (old self).school(school).bells_on(date)
    @facts(now, if is_new { new_bells } else { :other })
      .is_fair((old @timetable).lessons, @timetable)
  }

  index = @school_index(school)
  had = copy @schools[index].bells_on(date)
  @schools[index].set_bells(date, bells)
  is_same = @school(school).bells_on(date) == had
  change: Change = if is_same { :other } else { :new_bells(SchoolDay { school, date }) }
  @settle(@timetable.lessons, @timetable.travel, now, change)
}
