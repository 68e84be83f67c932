// Adding and removing the teacher's time off.
part of planner

const max_time_off = 200

// Removing the entry won't give back a lesson that has started, so covering one has to be
// confirmed.
pub fn Planner.add_time_off(edit self, entry: TimeOff, is_backdated: Bool, now: Moment) {
  claim if succeeds { identical(@time_off, old @time_off + [entry]) }
  claim if fails { identical(self, old self) }
  claim if is_backdated { succeeds == ((old @time_off).size < 200) }

  // Unless it's confirmed, each lesson that has started is just as it was.
  claim is_backdated or every was in (old @timetable).lessons {
    if was.status.slot() is some(slot) and slot.starts <= now {
      any lesson in @timetable.lessons { lesson.id == was.id and lesson.status == was.status }
    }
  }

  claim identical(@schools, old @schools) and has_same_lessons(self, old self)
  claim @gives_no_past_time(old self, now)
  claim if succeeds {
    @facts(now, :new_time_off).is_fair((old @timetable).lessons, @timetable)
  }

  if @time_off.size >= max_time_off {
    fail error.conflict(
      "a teacher has at most {max_time_off} entries of time off",
      code: "too_much_time_off",
    )
  }

  backdating.guard(edit self, is_backdated, now, it => {
    it.time_off.push(entry)
    it.settle(it.timetable.lessons, it.timetable.travel, now, :new_time_off)
  })
}

pub fn Planner.remove_time_off(edit self, id: Str, now: Moment) {
  claim succeeds == any entry in old @time_off { entry.id == id }
  claim if succeeds {
    any i, entry in old @time_off {
      entry.id == id and identical(@time_off, (old @time_off).without(i))
    }
  }

  claim identical(@schools, old @schools) and has_same_lessons(self, old self)
  claim @gives_no_past_time(old self, now)
  claim if succeeds { @facts(now).is_fair((old @timetable).lessons, @timetable) }

  index = @time_off.find_where(entry => entry.id == id) else fail error.not_found()
  _ = @time_off.remove(index)
  @settle(@timetable.lessons, @timetable.travel, now)
}
