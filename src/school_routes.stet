// The routes with which a teacher sets up their schools.
import json { Json }
import server/http { Created, Reply, Request, Response, SignedIn }
import server/verbs { Verbs }
import ./access
import ./school { Description, School }
import ./state { database }

pub fn add_routes(edit router: http.Router<Text>) { router.write("POST /schools", add_school) }

data SchoolView is Json { id: Text, name: Text }

fn add_school(caller: SignedIn<Text>, request: Request, new: Description) -> Response {
  database.write(request, caller, (state, tx) => {
    viewer = access.writer_for(tx)
    var planner = viewer.planner(state)
    id = tx.new_id()
    planner.add_school(School(id, new))
    viewer.save(edit state, planner)
    Created(SchoolView { id, name: new.name }).respond()
  })
}
