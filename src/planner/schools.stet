// The teacher's schools, their order of priority and the journeys between them.
part of planner

pub const max_schools = 50

pub fn Planner.add_school(edit self, take school: School) {
  // A new school has the lowest priority.
  claim succeeds == ((old @schools).size < max_schools)
  claim if succeeds { identical(self, Planner { ..old self, schools: @schools }) }
  claim if succeeds { identical(@schools, old @schools + [old school]) }

  if @schools.size >= max_schools {
    fail error.conflict("a teacher has at most {max_schools} schools", code: "too_many_schools")
  }

  @schools.push(school)
}

// Removes a school where the teacher has finished, with its bookings and its past lessons. It waits
// until there's been time for any journey from the last of them.
pub fn Planner.remove_school(edit self, id: Str, now: Moment) {
  claim every lesson in (old @timetable).lessons {
    ids(@timetable.lessons).has(lesson.id)
      or (lesson.school == id and lesson.status.slot() is some(slot) and slot.ends <= now)
  }

  claim @forgets_no_journey(old self, now)
  claim if succeeds {
    any i, school in old @schools {
      school.id == id and identical(@schools, (old @schools).without(i))
    }
  }

  claim succeeds
    == ((old self).school(id) succeeds and every lesson in (old @timetable).lessons {
      lesson.school != id or lesson.is_taught(now - 12h)
    })

  claim every key, booking in old @bookings {
    booking.school == id or @bookings.get(key) == booking
  }

  claim if succeeds { @timetable.travel.is_without((old @timetable).travel, id) }
  claim @gives_no_past_time(old self, now)
  claim if succeeds { @facts(now).is_fair((old @timetable).lessons, @timetable) }

  index = @school_index(id)
  last_departure = now - 1m * max_minutes
  if @timetable.lessons.any(it => it.school == id and not it.is_taught(last_departure)) {
    fail error.conflict(
      "the school has lessons that are owed, still to come or less than {max_minutes / 60} hours old",
      code: "unfinished",
    )
  }

  _ = @schools.remove(index)
  @bookings.retain((_, booking) => booking.school != id)
  var travel = copy @timetable.travel
  travel.forget(id)
  @settle(@timetable.lessons.filter(lesson => lesson.school != id), travel, now)
}

// Puts the schools in this order. It decides later clashes, and doesn't reopen earlier ones.
pub fn Planner.set_priorities(edit self, order: [Text]) {
  claim identical(self, Planner { ..old self, schools: @schools })
  claim is_permutation(@schools, old @schools)
  claim if succeeds {
    every i in 1..@schools.size {
      (order.find(@schools[i - 1].id), order.find(@schools[i].id)) is (some(a), some(b)) and a <= b
    }
  }

  error.check(
    order.size == @schools.size and @schools.all(school => order.has(school.id)),
    "list each of your schools once",
  )

  @schools.sort_by(school => order.find(school.id) else panic("each school is listed"))
}

pub fn Planner.set_travel(edit self, a: Str, b: Str, minutes: Minutes, now: Moment) {
  claim identical(@schools, old @schools) and has_same_lessons(self, old self)
  claim succeeds == (a != b and @school(a) succeeds and @school(b) succeeds)
  claim @gives_no_past_time(old self, now)
  claim if succeeds { @facts(now).is_fair((old @timetable).lessons, @timetable) }
  claim if succeeds {
    @timetable.travel.is_after((old @timetable).travel, a, b, Journey { minutes, since: now })
  }

  error.check(a != b, "a journey joins two different schools")
  var travel = copy @timetable.travel
  travel.set(@school(a).id, @school(b).id, Journey { minutes, since: now })
  @settle(@timetable.lessons, travel, now)
}
