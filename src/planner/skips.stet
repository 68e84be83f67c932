// What a skip means. An extension *skips* a period in which the teacher is busy. If one of the
// booking's own lessons has slid to that period, its id goes in `Planner.skipped`, and:
// - It loses the clash to every lesson in its way, whatever their rank (`leave_out`).
// - It doesn't cover its period, so that date is listed as uncovered (`covered_periods`).
// - The skip is forgotten once any lesson is confirmed in that period (`set_timetable`).
part of planner

// Records what keeps the booking's lessons from the periods that an extension has `added`. Each
// one that's owed needs a new reason. One with a replacement only loses a clash if it's skipped.
// Returns the ids of those that are skipped.
fn Planner.leave_out(
  self,
  edit timetable: Timetable,
  booking: Str,
  added: [(Place, Slot)],
  busy_dates: [Date],
  absences: Absences,
  now: Moment,
) -> List<Text> {
  claim keeps_times(old timetable, timetable, booking)

  var skipped = List<Text>()
  for index in 0..timetable.lessons.size {
    lesson = timetable.lessons[index]
    if lesson.booking != booking or lesson.status is :confirmed(_) { continue }
    (_, slot) = added.first_where(((home, _)) => home == lesson.home) else continue
    is_skipped = busy_dates.has(slot.date)
    if is_skipped { skipped.push(lesson.id) }
    if is_skipped or lesson.status is :owed(_, _) {
      (reason, defeat) = @why_busy(lesson, slot, timetable, absences, now)
      timetable.keep_from_period(index, reason, defeat)
    }
  }

  // Those that are still owed are no longer outside their booking, so they begin to wait.
  line.join(edit timetable, it => {
    it.booking == booking and it.status is :owed(_, _) and added.any(((home, _)) => home == it.home)
  })

  skipped
}

// Says what keeps a lesson from its own period, which is `wanted`. Unless that's time off, it loses
// the clash to every lesson in its way. The reason names one that would have won anyway, if it can.
fn Planner.why_busy(
  self,
  lesson: Lesson,
  wanted: Slot,
  timetable: Timetable,
  absences: Absences,
  now: Moment,
) -> (Reason, Defeat) {
  if absences.first_covering(wanted) is some(entry) {
    return (:time_off(wanted, entry), Defeat { wanted, winners: [] })
  }

  winners = timetable.obstacles(lesson.school, wanted).sorted_by(it => {
    it.status.listed_at().starts > now and not @is_ranked_as_high(it.school, lesson.school)
  })

  first = winners.first() else panic("a free period is taken")
  defeat = Defeat { wanted, winners: winners.map(it => it.status.listed_at().starts) }
  (:clash(Clash { wanted, with_lesson: first.id }), defeat)
}

fn Planner.is_ranked_as_high(self, school: Str, other: Str) -> Bool {
  @schools.first_where(it => it.id == school or it.id == other)?.id == school
}

// Returns the periods on these days of a school's that don't need booking. Each has a lesson, or
// one that its booking still asks for there is owed or rebooked.
pub fn Planner.covered_periods(self, school: Str, days: [OpenDay]) -> Set<Place> {
  by_turn = Map.of(days, day => (day.turn, day))
  var covered = Set<Place>()
  for lesson in @timetable.lessons {
    if lesson.school != school { continue }
    if lesson.status.slot() is not none { covered.add(lesson.place()) }
    home = by_turn.get(lesson.home.turn)?.slot(lesson.home.period) else continue
    if @booking_of(lesson).covers(home) and not @skipped.has(lesson.id) { covered.add(lesson.home) }
  }

  covered
}

// A change that may confirm or drop a lesson stores its timetable this way.
fn Planner.set_timetable(edit self, take timetable: Timetable) {
  @skipped = still_skipped(@skipped, timetable.lessons)
  @timetable = timetable
}

// Leaves out the lessons that are gone, and those in whose period a lesson is confirmed.
fn still_skipped(skipped: Set<Text>, lessons: [Lesson]) -> Set<Text> {
  confirmed =
    Set.of(lessons.filter(it => it.status is :confirmed(_)).map(it => (it.school, it.home)))
  Set.of(
    lessons
      .filter(it => skipped.has(it.id) and not confirmed.has((it.school, it.home)))
      .map(it => it.id)
  )
}
