// Makes a change that may move lessons, and reports what it did to them.
import error
import json { Json }
import server/http { Request, Response, SignedIn }
import ./access
import ./lesson { Lesson }
import ./planner { Planner }
import ./state { database }
import ./views { LessonView }

// `restored` is the owed lessons that are back in their own periods.
data Report is Json {
  moved: List<LessonView>,
  displaced: List<LessonView>,
  restored: List<LessonView>,
}

fn report(before: [Lesson], planner: Planner) -> Report {
  old_slots = Map.of(before, lesson => (lesson.id, lesson.status.slot()))
  var moved = List<Lesson>(), displaced = List<Lesson>(), restored = List<Lesson>()
  for lesson in planner.timetable.lessons {
    had = old_slots.get(lesson.id) else panic("only a booking adds lessons")
    match (had, lesson.status.slot()) {
      (some(from), some(to)) => if from != to { moved.push(lesson) }
      (some(_), none) => displaced.push(lesson)
      (none, some(_)) => restored.push(lesson)
      (none, none) => {}
    }
  }

  Report {
    moved: views.lesson_views(planner, moved),
    displaced: views.lesson_views(planner, displaced),
    restored: views.lesson_views(planner, restored),
  }
}

// `change` is given the planner and the time.
pub fn apply(
  caller: SignedIn<Text>,
  request: Request,
  change: pure fn(edit Planner, Moment) fails error.Error,
) -> Response {
  database.write(request, caller, (state, tx) => {
    viewer = access.writer_for(tx)
    var planner = viewer.planner(state)
    before = copy planner.timetable.lessons
    change(edit planner, tx.now)
    response = http.json_of(200, report(before, planner))
    viewer.save(edit state, planner)
    response
  })
}
