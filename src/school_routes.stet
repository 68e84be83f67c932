// The routes with which a teacher sets up their schools.
import json { Json }
import server/http { Created, Reply, Request, Response, SignedIn }
import server/verbs { Verbs }
import ./access
import ./school { Name, School }
import ./state { database }

pub fn add_routes(edit router: http.Router<Text>) { router.write("POST /schools", add_school) }

data NewSchool is Json { name: Name }
data SchoolView is Json { id: Text, name: Text }

fn add_school(caller: SignedIn<Text>, request: Request, new: NewSchool) -> Response {
  database.write(request, caller, (state, tx) => {
    viewer = access.writer_for(tx)
    var planner = viewer.planner(state)
    id = tx.new_id()
    planner.add_school(School { id, name: new.name })
    viewer.save(edit state, planner)
    Created(SchoolView { id, name: new.name }).respond()
  })
}
