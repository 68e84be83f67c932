// A change may make lessons owed that have been taught, and undoing it doesn't give them back. So a
// mistyped date mustn't be enough to make one, and the caller has to confirm it as backdated.
import error
import ./lesson { Lesson }
import ./planner { Planner }

// Makes the change, unless it alters a lesson that has started and hasn't been confirmed. Only
// making it shows whether it does, so it's tried on a copy.
pub fn guard(
  edit planner: Planner,
  is_backdated: Bool,
  now: Moment,
  change: fn(edit Planner) fails error.Error,
) {
  var changed = copy planner
  change(edit changed)
  if not is_backdated
      and not keeps_started_lessons(planner.timetable.lessons, changed.timetable.lessons, now) {
    fail error.conflict(
      "that would change a lesson that has started; add ?backdated=true if you mean it",
      code: "lesson_started",
    )
  }

  planner = changed
}

// Returns whether every lesson that had started is still there, just as it was.
fn keeps_started_lessons(before: [Lesson], after: [Lesson], now: Moment) -> Bool {
  statuses = Map.of(after, lesson => (lesson.id, lesson.status))
  before.all(lesson => {
    slot = lesson.status.slot() else return true
    slot.starts > now or statuses.get(lesson.id) == lesson.status
  })
}
