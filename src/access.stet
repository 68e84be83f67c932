// Who may do what. Handlers reach a planner only through these functions.
import error
import server/http { SignedIn }
import server/private_rows { Private, Reader }
import server/saved_state { Tx }
import ./lesson { Lesson }
import ./planner { Planner }
import ./state { State }
import ./views { LessonView }

// Who is asking, and whose planner they're working with. A secretary has `only_school`.
pub check Viewer { reader: Reader, only_school: Text? = none }

pub fn viewer_for(caller: SignedIn<Text>) -> Viewer {
  claim result.reader.owner == caller.id

  Viewer { reader: private_rows.read_as(caller.id) }
}

// Who a change is for, which a handler can't set.
pub fn writer_for(tx: Tx) -> Viewer {
  claim result.reader.owner == tx.user_id

  Viewer { reader: private_rows.read_as(tx.user_id) }
}

// A secretary of this school works with its teacher's planner. Anyone else has only their own, so
// another teacher's school gets 404.
pub fn Viewer.at(take self, state: State, school: Str) -> Viewer {
  claim result.reader.owner == (old @reader).owner
    or (result.only_school == school
      and state.appointments.get(((old @reader).owner, school))?.teacher == result.reader.owner)
  require @only_school is none

  appointment = state.appointments.get((@reader.owner, school)) else return self
  Viewer { reader: private_rows.read_as(appointment.teacher), only_school: school }
}

// Shows the lessons that the viewer may see, from the earliest to the latest.
pub fn Viewer.show(self, planner: Planner, lessons: [Lesson]) -> List<LessonView> {
  // A secretary isn't shown another school's lesson, or what theirs gave way to.
  claim if @only_school is some(school) {
    every view in result {
      view.school == school and view.owed?.gave_way_to is none and view.owed?.reason != "time_off"
    }
  }

  claim result.size == lessons.count(it => @only_school is none or it.school == @only_school)

  school = @only_school else return views.lesson_views(planner, lessons)

  // Ties go by id, since a change at any school can reorder the timetable.
  own = lessons.filter(it => it.school == school).sorted_by(it => it.id[..])
  views.lesson_views(planner, own).map(view => {
    LessonView { ..view, owed: view.owed.map(it => it.for_secretary()) }
  })
}

// A member who has added no school yet has an empty planner.
pub fn Viewer.planner(self, state: State) -> Planner {
  stored = state.planners.get(@reader.owner) else return Planner()
  stored.read(@reader) else panic("a planner belongs to its teacher")
}

pub fn Viewer.save(self, edit state: State, take planner: Planner) {
  state.planners.put(@reader.owner, Private(@reader.owner, planner))
}

// Returns the key of an appointment that the viewer may end, as its teacher or its secretary.
pub fn Viewer.appointment_key(self, state: State, secretary: Str, school: Str) -> (Text, Text) {
  appointment = error.found(state.appointments.get((secretary, school)))
  if @reader.owner != appointment.teacher and @reader.owner != secretary { fail error.not_found() }
  (secretary, school)
}
