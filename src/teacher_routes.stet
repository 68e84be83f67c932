// The routes for a teacher's own priorities and travel times.
import json { Json }
import server/http { Request, Response, SignedIn }
import server/verbs { Verbs }
import ./access
import ./changes
import ./state { database }
import ./travel { Minutes }

pub fn add_routes(edit router: http.Router<Text>) {
  router.write("PUT /priorities", set_priorities)
  router.write("PUT /travel", set_travel)
  router.read("GET /travel", list_travel)
}

data Priorities is Json { schools: List<Text> }

fn set_priorities(caller: SignedIn<Text>, request: Request, priorities: Priorities) -> Response {
  database.write(request, caller, (state, tx) => {
    viewer = access.writer_for(tx)
    var planner = viewer.planner(state)
    planner.set_priorities(priorities.schools)
    viewer.save(edit state, planner)
    http.empty(204)
  })
}

data Trip is Json { from: Text, to: Text, minutes: Minutes }

fn set_travel(caller: SignedIn<Text>, request: Request, trip: Trip) -> Response {
  changes.apply(caller, request, none, (planner, now) => {
    planner.set_travel(trip.from, trip.to, trip.minutes, now)
  })
}

data Trips is Json { travel: List<Trip> }

fn list_travel(caller: SignedIn<Text>, request: Request) -> Trips {
  database.read(request, state => {
    journeys = access.viewer_for(caller).planner(state).timetable.travel.journeys
    Trips { travel: journeys.map(((from, to), it) => Trip { from, to, minutes: it.minutes }) }
  })
}
