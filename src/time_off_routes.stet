// The routes with which a teacher says when they can't work.
import format { Flat }
import json { Json }
import server/http { Created, Reply, Request, Response, SignedIn }
import server/verbs { Verbs }
import ./access
import ./changes { Intent, Report }
import ./state { database }
import ./time_off { NewTimeOff, TimeOff }
import ./views { TimeOffView }

pub fn add_routes(edit router: http.Router<Text>) {
  router.write("POST /time-off", add_entry)
  router.read("GET /time-off", list_entries)
  router.write("DELETE /time-off/:entry", remove_entry)
}

data Added is Json { id: Text, report: Flat<Report> }

fn add_entry(
  caller: SignedIn<Text>,
  request: Request,
  intent: Intent,
  new: NewTimeOff,
) -> Response {
  database.write(request, caller, (state, tx) => {
    entry = TimeOff(tx.new_id(), new)
    report = changes.make(edit state, tx, none, (planner, now) => {
      planner.add_time_off(entry, intent.backdated, now)
    })

    Created(Added { id: entry.id, report: Flat(report) }).respond()
  })
}

data Entries is Json { time_off: List<TimeOffView> }

fn list_entries(caller: SignedIn<Text>, request: Request) -> Entries {
  database.read(request, state => {
    planner = access.viewer_for(caller).planner(state)
    Entries { time_off: planner.time_off.map(entry => views.time_off_view(entry)) }
  })
}

fn remove_entry(caller: SignedIn<Text>, request: Request, entry: Str) -> Response {
  changes.apply(caller, request, none, (planner, now) => planner.remove_time_off(entry, now))
}
