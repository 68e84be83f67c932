// The routes with which a school changes its calendar.
import json { Json }
import time { Date }
import server/http { Request, Response, SignedIn }
import server/verbs { Verbs }
import ./bells { Schedule }
import ./changes { Intent }
import ./day_change { DayChange }

pub fn add_routes(edit router: http.Router<Text>) {
  router.write("PUT /schools/:school/closures/:date", close)
  router.write("DELETE /schools/:school/closures/:date", reopen)
  router.write("PUT /schools/:school/bells/:date", set_bells)
  router.write("DELETE /schools/:school/bells/:date", reset_bells)
}

fn close(
  caller: SignedIn<Text>,
  request: Request,
  school: Str,
  date: Date,
  intent: Intent,
) -> Response {
  changes.apply(caller, request, school, (planner, now) => {
    DayChange.close.apply(edit planner, school, date, intent.backdated, now)
  })
}

fn reopen(
  caller: SignedIn<Text>,
  request: Request,
  school: Str,
  date: Date,
  intent: Intent,
) -> Response {
  changes.apply(caller, request, school, (planner, now) => {
    DayChange.reopen.apply(edit planner, school, date, intent.backdated, now)
  })
}

data DayBells is Json { bells: Schedule }

fn set_bells(
  caller: SignedIn<Text>,
  request: Request,
  school: Str,
  date: Date,
  intent: Intent,
  new: DayBells,
) -> Response {
  changes.apply(caller, request, school, (planner, now) => {
    DayChange.set_bells(new.bells).apply(edit planner, school, date, intent.backdated, now)
  })
}

fn reset_bells(
  caller: SignedIn<Text>,
  request: Request,
  school: Str,
  date: Date,
  intent: Intent,
) -> Response {
  changes.apply(caller, request, school, (planner, now) => {
    DayChange.set_bells(none).apply(edit planner, school, date, intent.backdated, now)
  })
}
