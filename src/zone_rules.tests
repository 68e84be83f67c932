// Scenes in which a newer build has new rules for a time zone.
import json
import random
import time
import server/saved_state
import server/scenarios { Reply, TestClient, kill, move_clock, power_loss, set_disk_fault, start }
import ./helpers { add_school, book, lessons_in, listing, put_in_office, replace_lesson, sign_up }
import ./main
import ./planner { change_zone }
import ./samples { hours, march, time_off_json, weekly }
import ./town { Town }
import ./views { DayView }

with scenarios

// Vancouver's older rules are those that Los Angeles still has. Until the 14th, today's put each
// period an hour earlier.
const los_angeles = "America/Los_Angeles"
const vancouver = "America/Vancouver"

// Moves the saved schools and time off to another zone, and leaves the lessons as they are.
fn change_saved_zone(from: Str, to: Str) {
  opened = database.open()
  operator = opened.operator()
  with saved_state.Store = take opened {
    for teacher in database.state().planners.all().keys() {
      database.change(rules.no_caller(), (state, tx) => {
        tx.act_for(operator, teacher)
        viewer = access.writer_for(tx)
        var planner = viewer.planner(state)
        change_zone(edit planner, from, to)
        viewer.save(edit state, planner)
      })
    }

    database.close()
  }
}

fn either_build() -> u8 {
  if (Env.get("FROM"), Env.get("TO")) is (some(from), some(to)) {
    change_saved_zone(from, to) catch _ { panic("the saved zone couldn't be changed") }
  }

  main.main()
}

fn with_builds(scene: fn()) { scenarios.run(either_build, scene) }

// Starts a build that has `to`'s rules for the zone `from`.
fn upgrade(from: Str = los_angeles, to: Str = vancouver) {
  kill()
  start(["FROM={from}", "TO={to}"])
}

fn utc(day: Int, clock: Str) -> Moment {
  time.parse("{march(day)}T{clock}:00Z") else panic("not a time")
}

fn starts(reply: Reply) -> List<Moment?> { lessons_in(reply).map(it => it.time?.starts) }

test "the first reply lists lessons by a zone's new rules, and their periods can't be booked" {
  with_builds(() => {
    Town { ann, alder, .. } = Town(los_angeles)
    sue = sign_up("sue")
    expect put_in_office(ann, alder, "sue").status() == 201
    saved = ann.get("/lessons")
    expect starts(saved) == [utc(1, "16:00"), utc(3, "16:00"), utc(4, "17:00"), utc(5, "16:00")]

    upgrade()
    if each(false, true) {
      expect starts(sue.get("/schools/{alder}/lessons"))
        == [utc(1, "15:00"), utc(3, "15:00"), utc(5, "15:00")]
    }

    listed = ann.get("/lessons")
    expect starts(listed) == [utc(1, "15:00"), utc(3, "15:00"), utc(4, "16:00"), utc(5, "15:00")]
    expect lessons_in(listed).map(it => it.id) == lessons_in(saved).map(it => it.id)
    expect book(sue, alder, "A", 1, until: 8).json_at("dates")
      == `["2027-03-01","2027-03-03","2027-03-05"]`
    expect book(sue, alder, "B", 1, from: 4, until: 4).json_at("dates") == `["2027-03-04"]`
  })
}

// By the older rules, the time off covers Physics on the 5th. By today's, it covers it on the 3rd.
fn town_with_time_off() -> Town {
  town = Town(los_angeles)
  for (day, starts, ends) in [(3, "15:00", "15:30"), (5, "16:00", "16:30")] {
    entry = time_off_json(day, day, hours(starts, ends), "UTC")
    expect town.ann.post("/time-off", entry).status() == 201
  }

  expect listing(town.lessons(town.alder)) == "1/1 3/1 5/1:time_off"
  town
}

test "a zone's new rules move lessons into time off, and out of it" {
  with_builds(() => {
    town = town_with_time_off()
    Town { ann, alder, .. } = town
    upgrade()
    expect listing(town.lessons(alder)) == "1/1 3/1:time_off 5/1"
    expect starts(town.lessons(alder)) == [utc(1, "15:00"), none, utc(5, "15:00")]
    owed = town.physics_lessons()[1].id
    offers = ann.get("/schools/{alder}/lessons/{owed}/offers?from=2027-03-05")
    expect offers.text_at("offers.0.date") == "2027-03-05" and offers.int_at("offers.0.period") == 2
  })
}

test "a zone's new rules leave a lesson that has started, and move none into the past" {
  with_builds(() => {
    (town, clock) = (town_with_time_off(), each("16:10", "15:10"))
    move_clock(utc(1, clock) - Clock.now())
    upgrade()
    lessons = town.lessons(town.alder)
    if clock == "16:10" {
      expect starts(lessons) == [utc(1, "16:00"), none, utc(5, "15:00")]
    } else {
      expect listing(lessons) == "1/1:too_late 3/1:time_off 5/1"
    }
  })
}

test "a teacher whose times the new rules don't alter sees no change, even to a reason" {
  with_builds(() => {
    town = Town()
    Town { ann, alder, .. } = town
    expect replace_lesson(ann, alder, town.slide_out(), 8, 2).status() == 200
    expect ann.post("/time-off", time_off_json(8, 8, time_zone: los_angeles)).status() == 201

    // Any change would bring this up to date, since it's about the replacement.
    expect listing(town.lessons(alder)) == "1/1 3/1 8/1:time_off"
    before = town.everything()
    upgrade()
    expect town.everything() == before
  })
}

test "new rules reach every teacher, and outlast a power failure" {
  with_builds(() => {
    teachers = ["ann", "bo", "cy"].map(name => sign_up(name))
    for teacher in teachers {
      school = add_school(teacher, "Alder", weekly, "skip", time_zone: los_angeles)
      expect book(teacher, school, "monday", 1, until: 1).status() == 201
    }

    upgrade()
    power_loss()
    move_clock(utc(1, "16:10") - Clock.now())
    start([])
    for teacher in teachers { expect starts(teacher.get("/lessons")) == [utc(1, "15:00")] }
  })
}

test "a full disk doesn't keep the server from starting, if there are no new rules to save" {
  with_builds(() => {
    town = Town()
    before = town.everything()
    kill()
    set_disk_fault(:full)
    start([])
    expect town.everything() == before
  })
}

// Makes a change in the term's first week. Any of them may be refused.
fn Town.change_at_random(self, edit rng: random.Rng, zones: [Str]) {
  (school, day, period) = ([@alder, @cedar][rng.below(2)], 1 + rng.below(5), 1 + rng.below(2))
  weekday = ["monday", "tuesday", "wednesday", "thursday", "friday"][day - 1]
  cycle_day = if school == @cedar { weekday } else { ["A", "B"][rng.below(2)] }
  hour = (7 + rng.below(4)).zero_pad(2)
  entry = time_off_json(day, day, hours("{hour}:00", "{hour}:30"), zones[rng.below(zones.size)])
  owed = lessons_in(@ann.get("/schools/{school}/lessons?status=owed"))
  _ = match rng.below(6) {
    0 => @ann.put("/schools/{school}/closures/{march(day)}", "")
    1 | 2 => @ann.post("/time-off", entry)
    3 | 4 if not owed.is_empty() => replace_lesson(@ann, school, owed[0].id, day, period)
    else => book(@ann, school, cycle_day, period, until: 9, skip_clashes: true)
  }
}

fn Town.expect_school_times(self, school: Str) {
  days = json.decode<List<DayView>>(@ann.get("/schools/{school}/days").json_at("days"))
  for lesson in lessons_in(@lessons(school)) {
    slot = lesson.time else continue
    if slot.starts <= Clock.now() { continue }
    day = days.first_where(it => it.date == slot.date) else panic("the school isn't open then")
    period = day.periods.first_where(it => it.period == lesson.period) else panic("no such period")
    expect (slot.starts, slot.ends) == (period.starts, period.ends)
  }
}

// The new rules may be for the schools' zone, for time off's or for both, and go either way.
test "whatever the new rules are, they leave nothing for a restart or a change to do" (seed: u64) {
  set_time_limit(5m)
  with_builds(() => {
    var rng = random.new(seed), zones: List<Str> = [los_angeles, vancouver]
    rng.shuffle(edit zones)
    town = Town(zones[rng.below(2)])
    for _ in 0..rng.below(12) { town.change_at_random(edit rng, zones) }
    move_clock(utc(1 + rng.below(3), "14:40") + 30m * rng.below(7) - Clock.now())
    upgrade(zones[0], zones[1])
    for school in [town.alder, town.cedar] { town.expect_school_times(school) }

    upgraded = town.everything()
    upgrade(zones[0], zones[1])
    expect town.everything() == upgraded

    reply = town.ann.delete("/schools/{town.cedar}/closures/{march(26)}")
    expect ["moved", "displaced", "restored"].all(field => listing(reply, field) == "")
  })
}
