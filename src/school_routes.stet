// The routes with which a teacher sets up their schools.
import json { Json }
import server/http { Created, Reply, Request, Response, SignedIn }
import server/verbs { Verbs }
import ./access
import ./school { Description, School }
import ./state { database }
import ./views { DayView, SchoolView }

pub fn add_routes(edit router: http.Router<Text>) {
  router.write("POST /schools", create_school)
  router.read("GET /schools", list_schools)
  router.read("GET /schools/:school", show_school)
  router.read("GET /schools/:school/days", list_days)
  router.write("DELETE /schools/:school", remove_school)
}

fn create_school(caller: SignedIn<Text>, request: Request, new: Description) -> Response {
  database.write(request, caller, (state, tx) => {
    viewer = access.writer_for(tx)
    var planner = viewer.planner(state)
    school = School(tx.new_id(), new)
    planner.add_school(school)
    viewer.save(edit state, planner)
    Created(views.school_view(school)).respond()
  })
}

data Schools is Json { schools: List<SchoolView> }

fn list_schools(caller: SignedIn<Text>, request: Request) -> Schools {
  database.read(request, state => {
    planner = access.viewer_for(caller).planner(state)
    Schools { schools: planner.schools.map(school => views.school_view(school)) }
  })
}

fn show_school(caller: SignedIn<Text>, request: Request, school: Str) -> SchoolView {
  database.read(request, state => {
    planner = access.viewer_for(caller).at(state, school).planner(state)
    views.school_view(planner.school(school))
  })
}

data Days is Json { days: List<DayView> }

fn list_days(caller: SignedIn<Text>, request: Request, school: Str) -> Days {
  database.read(request, state => {
    planner = access.viewer_for(caller).at(state, school).planner(state)
    Days { days: views.day_views(planner.school(school)) }
  })
}

fn remove_school(caller: SignedIn<Text>, request: Request, school: Str) -> Response {
  database.write(request, caller, (state, tx) => {
    viewer = access.writer_for(tx)
    var planner = viewer.planner(state)
    planner.remove_school(school, tx.now)
    for key in state.appointments.all_with_key(it => it.school, school).keys() {
      state.appointments.remove(key)
    }

    viewer.save(edit state, planner)
    http.empty(204)
  })
}
