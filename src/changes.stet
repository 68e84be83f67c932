// Makes a change that may move lessons, and reports what it did to them.
import error
import json { Json }
import server/http { Request, Response, SignedIn }
import server/saved_state { Tx }
import ./access { Viewer }
import ./lesson { Lesson }
import ./planner { Planner }
import ./state { State, database }
import ./views { BookingView, LessonView }

pub data Intent is http.Query { backdated: Bool = false }

// `restored` is the owed lessons that are back in their own periods. `uncovered` is the changed
// school's bookings that list any date as `uncovered`.
pub data Report is Json {
  moved: List<LessonView>,
  displaced: List<LessonView>,
  restored: List<LessonView>,
  uncovered: List<BookingView>,
}

fn report(viewer: Viewer, before: [Lesson], planner: Planner, school: Str?, now: Moment) -> Report {
  old_slots = Map.of(before, lesson => (lesson.id, lesson.status.slot()))
  var moved = List<Lesson>(), displaced = List<Lesson>(), restored = List<Lesson>()
  for lesson in planner.timetable.lessons {
    had = old_slots.get(lesson.id) else panic("a change that's reported adds no lesson")
    match (had, lesson.status.slot()) {
      (some(from), some(to)) => if from != to { moved.push(lesson) }
      (some(_), none) => displaced.push(lesson)
      (none, some(_)) => restored.push(lesson)
      (none, none) => {}
    }
  }

  bookings =
    school.map(id => views.booking_views(planner, id, planner.bookings_at(id), now)) else []
  Report {
    moved: viewer.show(planner, moved),
    displaced: viewer.show(planner, displaced),
    restored: viewer.show(planner, restored),
    uncovered: bookings.filter(booking => not booking.uncovered.is_empty()),
  }
}

// If the change is to one `school`, its secretaries may make it too. `change` is given the planner
// and the time.
pub fn make(
  edit state: State,
  tx: Tx,
  school: Str?,
  change: pure fn(edit Planner, Moment) fails error.Error,
) -> Report {
  member = access.writer_for(tx)
  viewer = if school is some(id) { member.at(state, id) } else { member }
  var planner = viewer.planner(state)
  before = copy planner.timetable.lessons
  change(edit planner, tx.now)
  made = report(viewer, before, planner, school, tx.now)
  viewer.save(edit state, planner)
  made
}

// Makes the change, and replies with its report.
pub fn apply(
  caller: SignedIn<Text>,
  request: Request,
  school: Str?,
  change: pure fn(edit Planner, Moment) fails error.Error,
) -> Response {
  database.write(request, caller, (state, tx) => {
    http.json_of(200, make(edit state, tx, school, change))
  })
}
