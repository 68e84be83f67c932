// The routes with which a school changes its calendar.
import error
import json { Json }
import time { Date }
import server/http { Request, Response, SignedIn }
import server/verbs { Verbs }
import ./bells { Schedule }
import ./changes
import ./school { School }

pub fn add_routes(edit router: http.Router<Text>) {
  router.write("PUT /schools/:school/closures/:date", close)
  router.write("DELETE /schools/:school/closures/:date", reopen)
  router.write("PUT /schools/:school/bells/:date", set_bells)
  router.write("DELETE /schools/:school/bells/:date", reset_bells)
}

data Intent is http.Query { backdated: Bool = false }

// A change to a past day makes lessons owed that may have been taught, and undoing it doesn't give
// them back. So a mistyped date mustn't be enough to make one.
fn Intent.check(self, school: School, date: Date, now: Moment) {
  if date < school.date_at(now) and not @backdated {
    fail error.conflict("that day has passed; add ?backdated=true if you mean it", code: "past_day")
  }
}

fn close(
  caller: SignedIn<Text>,
  request: Request,
  school: Str,
  date: Date,
  intent: Intent,
) -> Response {
  changes.apply(caller, request, school, (planner, now) => {
    intent.check(planner.school(school), date, now)
    planner.set_closed(school, date, true, now)
  })
}

fn reopen(
  caller: SignedIn<Text>,
  request: Request,
  school: Str,
  date: Date,
  intent: Intent,
) -> Response {
  changes.apply(caller, request, school, (planner, now) => {
    intent.check(planner.school(school), date, now)
    planner.set_closed(school, date, false, now)
  })
}

data DayBells is Json { bells: Schedule }

fn set_bells(
  caller: SignedIn<Text>,
  request: Request,
  school: Str,
  date: Date,
  intent: Intent,
  new: DayBells,
) -> Response {
  changes.apply(caller, request, school, (planner, now) => {
    intent.check(planner.school(school), date, now)
    planner.set_bells(school, date, new.bells, now)
  })
}

fn reset_bells(
  caller: SignedIn<Text>,
  request: Request,
  school: Str,
  date: Date,
  intent: Intent,
) -> Response {
  changes.apply(caller, request, school, (planner, now) => {
    intent.check(planner.school(school), date, now)
    planner.set_bells(school, date, none, now)
  })
}
