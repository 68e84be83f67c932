// Takes many steps on a planner. The model that checks each one is in model/.
import random
import ./bells { Slot }
import ./planner { Planner, change_some_zones, change_zone }
import ./samples { at, day_off, march }
import ./model/checks { after_empty_change, expect_no_new_rules, run, step_and_check, times }
import ./model/model { DayKind, DayNumber, Hours, Model, Site, day_of_march, with_id }
import ./model/steps { Step, crowded_steps, with_extensions, with_time_off }

test "any steps keep the rules" (steps: List<Step>) {
  set_time_limit(5m)
  _ = run(steps)
}

test "a crowded week keeps the rules" (seed: u64) {
  set_time_limit(5m)
  _ = run(crowded_steps(seed))
}

test "a crowded week with time off keeps the rules" (seed: u64) {
  set_time_limit(5m)
  _ = run(with_time_off(crowded_steps(seed), seed))
}

test "a crowded week with extensions keeps the rules" (seed: u64) {
  set_time_limit(5m)
  _ = run(with_extensions(with_time_off(crowded_steps(seed), seed), seed))
}

// Crowded weeks seldom have several lessons waiting for one period, so these steps book only one
// school's third period.
test "lessons of one school that want the same period are served in turn" (seed: u64) {
  set_time_limit(5m)
  var rng = random.new(seed), steps: List<Step> = []
  site = if rng.below(3) == 0 { Site.aspen } else { Site.alder }
  for other in Site.all { steps.push(:remove(other, true)) }
  for _ in 0..120 {
    (day, choice) = (rng.below(6), u8(rng.below(100)))
    steps.push(match rng.below(20) {
      0..=2 => :book(site, day, 3, true)
      3..=4 => :close(site, day)
      5..=8 => :reopen(site, day)
      9..=11 => :rebook(choice, day, 1 + rng.below(3))
      12..=13 => :take_off(day, :all_day, false)
      14..=16 => :give_back(choice)
      17 => :set_bells(site, day, if choice < 40 { :half_day } else { :usual })
      18 => :extend(choice, day, true)
      else => :wait(choice / 4)
    })
  }

  _ = run(steps)
}

fn statuses(planner: Planner) -> Map<Text, Status> {
  Map.of(planner.timetable.lessons, it => (it.id, it.status))
}

test "a start does just what a change would do under a zone's new rules, and only once" (
  seed: u64,
) {
  set_time_limit(5m)
  var (saved, model) = run(with_extensions(with_time_off(crowded_steps(seed)[..30], seed), seed))
  step_and_check(edit model, edit saved, :reopen(:alder, 9))

  // No reason is now for a lost replacement.
  step_and_check(edit model, edit saved, :reopen(:alder, 9))
  var rng = random.new(seed)
  for _ in 0..30 {
    var planner = copy saved
    time_zone = ["America/Chicago", "America/Halifax"][rng.below(2)]
    change_some_zones(edit planner, edit rng, "America/New_York", time_zone)
    now = max(model.now, at(1 + rng.below(5), "06:50") + 10m * rng.below(30))
    changed = after_empty_change(planner, now)
    _ = planner.follow_zone_rules(now)
    expect statuses(planner) == statuses(changed)
    expect_no_new_rules(planner, now)
  }
}

test "an empty change moves nothing, though lessons started by a zone's older rules" (seed: u64) {
  set_time_limit(5m)
  (saved, model) = run(crowded_steps(seed)[..30])
  var rng = random.new(seed)
  for _ in 0..30 {
    var planner = copy saved
    change_zone(
      edit planner,
      "America/New_York",
      ["America/Chicago", "America/Halifax"][rng.below(2)],
    )
    day = rng.below(5)
    now = max(model.now, at(day_of_march(day), "08:00") + 10m * rng.below(20))
    _ = planner.follow_zone_rules(now)
    if rng.below(2) == 0 {
      planner.add_time_off(
        day_off("off", day_of_march(day), Hours.all[rng.below(5)].fields),
        true,
        now,
      )
    }

    before = times(planner)
    expect times(after_empty_change(planner, now)) == before
    for site in Site.all {
      bells = (model.day_kinds.get((site, day)) else :usual).bells()
      planner.set_bells(site.name, march(day_of_march(day)), bells, now)
      expect times(planner) == before
    }
  }
}

test "a storm leaves the same lessons confirmed, in whatever order the schools close" (seed: u64) {
  set_time_limit(5m)
  expect_same_storms(crowded_steps(seed), seed)
}

test "the order of a storm doesn't matter with time off either" (seed: u64) {
  set_time_limit(5m)
  expect_same_storms(with_time_off(crowded_steps(seed), seed), seed)
}

test "the order of a storm doesn't matter after extensions" (seed: u64) {
  set_time_limit(5m)
  expect_same_storms(with_extensions(crowded_steps(seed), seed), seed)
}

fn expect_same_storms(steps: [Step], seed: u64) {
  (planner, model) = run(steps.filter(it => it is not :rebook(_, _, _) | :put_first(_)))

  // With the priorities unchanged, only a skip decides a clash for a lower school.
  lessons = planner.timetable.lessons[..]
  if model.decisions.any(it => {
    it.taken.starts > model.now
      and model.rank(with_id(lessons, it.winner)) > model.rank(with_id(lessons, it.loser))
  }) {
    return
  }

  var rng = random.new(seed), sites = Site.all.map(site => site)
  for day in 0..5 {
    if at(day_of_march(day), "00:00") <= model.now { continue }
    rng.shuffle(edit sites)
    closing = sites[..2 + rng.below(3)]
    expect after_storm(planner, model, closing, day)
      == after_storm(planner, model, closing.reversed(), day)
  }
}

// Returns each lesson's time after these schools have closed, one by one.
fn after_storm(
  take planner: Planner,
  take model: Model,
  sites: [Site],
  day: DayNumber,
) -> Map<Text, Slot?> {
  for site in sites { step_and_check(edit model, edit planner, :close(site, day)) }
  times(planner)
}

// Generated steps seldom meet a lesson that's under way, so this tries every late change to the
// first days of the term, at each point of a school morning.
test "a closure that's entered late, and then taken back, keeps the rules" {
  set_time_limit(5m)
  (site, day) = (each(Site.all), each(0..4))
  steps: List<Step> = [
    :put_first(each(Site.alder, Site.birch)),
    :wait(144),
    :wait(each(0, 144)),
    :wait(each(0, 19, 25, 33)),
    :close(site, day),
    :wait(6),
    :reopen(site, day),
  ]

  _ = run(steps)
}

test "bells that are changed late, and then given back, keep the rules" {
  set_time_limit(5m)
  (site, day) = (each(Site.all), each(1, 2))
  steps: List<Step> = [
    :wait(144),
    :wait(each(0, 144)),
    :wait(each(0, 19, 21, 25)),
    :set_bells(site, day, each(DayKind.late_start, DayKind.half_day)),
    :wait(each(0, 1)),
    :set_bells(site, day, :usual),
  ]

  _ = run(steps)
}

test "time off that's entered late, and then given back, keeps the rules" {
  set_time_limit(5m)
  steps: List<Step> = [
    :close(:alder, 0),
    :rebook(0, 1, 3),
    :wait(144),
    :wait(each(0, 18, 19, 23, 25, 33)),
    :take_off(1, each(Hours.all), false),
    :set_bells(:alder, 1, each(DayKind.all)),
    :wait(1),
    :give_back(0),
  ]

  _ = run(steps)
}

// Aspen has the first two periods on Tuesday, and Birch wants the second.
test "any two changes of bells in one school morning keep the rules" {
  set_time_limit(5m)
  steps: List<Step> = [
    :put_first(:aspen),
    :close(:birch, 1),
    :book(:aspen, 1, 2, true),
    :reopen(:birch, 1),
    :set_bells(:aspen, 1, each(DayKind.all)),
    :wait(144),
    :wait(each(18, 19, 20, 21, 23, 24)),
    :set_bells(:aspen, 1, each(DayKind.all)),
    :wait(each(0, 1)),
    :set_bells(:aspen, 1, each(DayKind.all)),
  ]

  _ = run(steps)
}

// Generated steps seldom remove a school on a day when its last lesson is in another's way.
test "a school can be removed 12 hours after its last lesson, so no journey from it is lost" {
  // It's 08:40, 08:50, 20:40 or 20:50 on Thursday. Aspen's lesson ends at 08:50, and Cedar's starts
  // at 10:20.
  tens: u8 = each(22, 23, 94, 95)
  steps: List<Step> = [
    :set_travel(:aspen, :cedar, 100),
    :wait(216),
    :wait(216),
    :wait(tens),
    :remove(:aspen, true),
    :book(:aspen, 4, 2, false),
  ]

  (planner, _) = run(steps)
  expect (planner.schools.last()?.id == "aspen") == (tens == 95)
  expect with_id(planner.timetable.lessons, "booking 3-4").status is :owed(_, _)
}

// Generated steps seldom extend a booking twice over a lesson that has slid out of it. Each round's
// closures slide Alder's lesson on the third day to the day where it `lands`.
test "a booking that's extended twice over its own lessons keeps the rules" {
  set_time_limit(5m)
  var (planner, model) = run([
    :remove(:birch, true),
    :remove(:cedar, true),
    :put_first(each(Site.alder, Site.cedar)),
    :book(:alder, 0, 3, true),
  ])

  rounds: List<(List<DayNumber>, DayNumber)> = [([0, 1], 4), ([4, 5, 6, 7], 8)]
  for (closed, lands) in rounds {
    busy: List<Step> = match each(0..3) {
      0 => []
      1 => [:take_off(lands, :all_day, false)]
      else => [
        :set_travel(:alder, :cedar, 20),
        :set_travel(:aspen, :cedar, 20),
        :book(:cedar, lands, 3, true),
      ]
    }

    for step in closed.map(day => Step.close(:alder, day)) + busy {
      step_and_check(edit model, edit planner, step)
    }

    owed = planner.timetable.lessons.filter(it => it.status is :owed(_, _))
    slid = owed.find_where(it => it.booking == "booking 6" and it.home.turn == 2)
    if slid is some(choice) and each(false, true) {
      (later, period) = each((0, 2), (0, 3), (1, 3))
      step_and_check(edit model, edit planner, :rebook(u8(choice), lands + later, period))
    }

    choice = planner.timetable.lessons.find_where(it => it.booking == "booking 6")
      else panic("it has lessons")
    step_and_check(edit model, edit planner, :extend(u16(choice), lands - 1, true))
  }

  for day in 0..8 {
    step_and_check(edit model, edit planner, :reopen(:alder, day))
  }
}
