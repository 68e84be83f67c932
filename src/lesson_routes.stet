// The routes that show lessons, and that find replacements for those that are owed.
import json { Json }
import time { Date }
import server/http { Request, Response, SignedIn }
import server/verbs { Verbs }
import ./access
import ./bells { PeriodNumber }
import ./lesson { Lesson }
import ./state { database }
import ./views { LessonView, OfferView, StatusName }

pub fn add_routes(edit router: http.Router<Text>) {
  router.read("GET /lessons", list_own)
  router.read("GET /schools/:school/lessons", list_at_school)
  router.read("GET /schools/:school/lessons/:lesson/offers", list_offers)
  router.write("POST /schools/:school/lessons/:lesson/rebook", rebook)
}

data Filter is http.Query { status: StatusName?, from: Date?, until: Date? }

fn Filter.keeps(self, lesson: Lesson) -> Bool {
  date = lesson.status.listed_at().date
  (@status is none or @status == views.status_name(lesson.status))
    and (@from else date) <= date <= (@until else date)
}

data Lessons is Json { lessons: List<LessonView> }

fn list_own(caller: SignedIn<Text>, request: Request, filter: Filter) -> Lessons {
  database.read(request, state => {
    viewer = access.viewer_for(caller)
    planner = viewer.planner(state)
    lessons = planner.timetable.lessons.filter(lesson => filter.keeps(lesson))
    Lessons { lessons: viewer.show(planner, lessons) }
  })
}

fn list_at_school(
  caller: SignedIn<Text>,
  request: Request,
  school: Str,
  filter: Filter,
) -> Lessons {
  database.read(request, state => {
    viewer = access.viewer_for(caller).at(state, school)
    planner = viewer.planner(state)
    id = planner.school(school).id
    lessons = planner.timetable.lessons.filter(it => it.school == id and filter.keeps(it))
    Lessons { lessons: viewer.show(planner, lessons) }
  })
}

type OfferCount = Int where 1 <= it <= 100
data Wanted is http.Query { from: Date?, limit: OfferCount = 10 }
data Offers is Json { offers: List<OfferView> }

fn list_offers(
  caller: SignedIn<Text>,
  request: Request,
  school: Str,
  lesson: Str,
  wanted: Wanted,
) -> Offers {
  now = Clock.now()
  database.read(request, state => {
    planner = access.viewer_for(caller).at(state, school).planner(state)
    offers = planner.offers(school, lesson, wanted.from, wanted.limit, now)
    calendar = planner.school(school).calendar
    Offers { offers: offers.map(offer => views.offer_view(calendar, offer)) }
  })
}

data Replacement is Json { date: Date, period: PeriodNumber }

fn rebook(
  caller: SignedIn<Text>,
  request: Request,
  school: Str,
  lesson: Str,
  chosen: Replacement,
) -> Response {
  database.write(request, caller, (state, tx) => {
    viewer = access.writer_for(tx).at(state, school)
    var planner = viewer.planner(state)
    rebooked = planner.rebook(school, lesson, chosen.date, chosen.period, tx.now)
    response = http.json_of(200, views.lesson_view(planner, rebooked))
    viewer.save(edit state, planner)
    response
  })
}
