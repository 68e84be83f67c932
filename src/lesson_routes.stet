// The routes that show lessons.
import json { Json }
import time { Date }
import server/http { Request, SignedIn }
import server/verbs { Verbs }
import ./access
import ./lesson { Lesson }
import ./planner { Planner }
import ./state { database }
import ./views { LessonView, StatusName }

pub fn add_routes(edit router: http.Router<Text>) {
  router.read("GET /lessons", list_own)
  router.read("GET /schools/:school/lessons", list_at_school)
}

data Filter is http.Query { status: StatusName?, from: Date?, until: Date? }

fn Filter.keeps(self, lesson: Lesson) -> Bool {
  date = lesson.status.listed_at().date
  (@status is none or @status == views.status_name(lesson.status))
    and (@from else date) <= date <= (@until else date)
}

data Lessons is Json { lessons: List<LessonView> }

fn listed(planner: Planner, keeps: fn(Lesson) -> Bool) -> Lessons {
  Lessons { lessons: views.lesson_views(planner, planner.timetable.lessons.filter(keeps)) }
}

fn list_own(caller: SignedIn<Text>, request: Request, filter: Filter) -> Lessons {
  database.read(request, state => {
    listed(access.viewer_for(caller).planner(state), lesson => filter.keeps(lesson))
  })
}

fn list_at_school(
  caller: SignedIn<Text>,
  request: Request,
  school: Str,
  filter: Filter,
) -> Lessons {
  database.read(request, state => {
    planner = access.viewer_for(caller).planner(state)
    id = planner.school(school).id
    listed(planner, lesson => lesson.school == id and filter.keeps(lesson))
  })
}
