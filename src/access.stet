// Who may do what. Handlers reach a planner only through these functions.
import error
import server/http { SignedIn }
import server/private_rows { Private, Reader }
import server/saved_state { Tx }
import ./planner { Planner }
import ./state { State }

// Who is asking, and whose planner they're working with.
pub check Viewer { reader: Reader }

pub fn viewer_for(caller: SignedIn<Text>) -> Viewer {
  claim result.reader.owner == caller.id

  Viewer { reader: private_rows.read_as(caller.id) }
}

// Who a change is for, which a handler can't set.
pub fn writer_for(tx: Tx) -> Viewer {
  claim result.reader.owner == tx.user_id

  Viewer { reader: private_rows.read_as(tx.user_id) }
}

// A member who has added no school yet has an empty planner.
pub fn Viewer.planner(self, state: State) -> Planner {
  stored = state.planners.get(@reader.owner) else return Planner()
  stored.read(@reader) else panic("a planner belongs to its teacher")
}

pub fn Viewer.save(self, edit state: State, take planner: Planner) {
  state.planners.put(@reader.owner, Private(@reader.owner, planner))
}

// Returns the key of an appointment that the viewer may end, as its teacher or its secretary.
pub fn Viewer.appointment_key(self, state: State, secretary: Str, school: Str) -> (Text, Text) {
  appointment = error.found(state.appointments.get((secretary, school)))
  if @reader.owner != appointment.teacher and @reader.owner != secretary { fail error.not_found() }
  (secretary, school)
}
