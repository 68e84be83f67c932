// The routes with which a teacher appoints each school's secretaries.
import error
import json { Json }
import server/http { Created, Reply, Request, Response, SignedIn }
import server/verbs { Verbs }
import ./access
import ./state { Appointment, database }

const max_secretaries = 20

pub fn add_routes(edit router: http.Router<Text>) {
  router.write("POST /schools/:school/secretaries", appoint)
  router.read("GET /schools/:school/secretaries", list_secretaries)
  router.write("DELETE /schools/:school/secretaries/:secretary", dismiss)
  router.read("GET /appointments", list_appointments)
}

data Named is Json { name: Text }
data SecretaryView is Json { id: Text, name: Text }

fn appoint(caller: SignedIn<Text>, request: Request, school: Str, named: Named) -> Response {
  database.write(request, caller, (state, tx) => {
    planner = access.writer_for(tx).planner(state)
    appointment = Appointment { teacher: tx.user_id, school_name: planner.school(school).name }
    member = tx.members.by_name(named.name) else fail error.not_found("no member has that name")
    error.check(member.id != tx.user_id, "a teacher can't be their own secretary")
    state.appointments.put((member.id, school), appointment)
    if state.appointments.count_by(it => it.school, school) > max_secretaries {
      fail error.conflict(
        "a school has at most {max_secretaries} secretaries",
        code: "too_many_secretaries",
      )
    }

    Created(SecretaryView { id: member.id, name: member.name }).respond()
  })
}

data Secretaries is Json { secretaries: List<SecretaryView> }

fn list_secretaries(caller: SignedIn<Text>, request: Request, school: Str) -> Secretaries {
  keys = database.read(request, state => {
    planner = access.viewer_for(caller).planner(state)
    state.appointments.all_with_key(it => it.school, planner.school(school).id).keys()
  })

  // A member who has just left may still have a row.
  members = database.members()
  Secretaries {
    secretaries: keys.filter_map(((id, _)) => SecretaryView {
      id,
      name: try members.get(id)?.name,
    }),
  }
}

fn dismiss(caller: SignedIn<Text>, request: Request, school: Str, secretary: Str) -> Response {
  database.write(request, caller, (state, tx) => {
    key = access.writer_for(tx).appointment_key(state, secretary, school)
    state.appointments.remove(key)
    http.empty(204)
  })
}

data Page is http.Query { from: Text = "" }
data AppointmentView is Json { school: Text, school_name: Text, teacher: Text }
data Appointments is Json { appointments: List<AppointmentView>, next: Text? }

// Lists the schools where the caller is a secretary.
fn list_appointments(caller: SignedIn<Text>, request: Request, wanted: Page) -> Appointments {
  members = database.members()
  database.read(request, state => {
    page = state.appointments.all().under(caller.id).page(wanted.from, 100, ((_, school), it) => {
      AppointmentView {
        school,
        school_name: it.school_name,
        teacher: try members.get(it.teacher)?.name,
      }
    })

    Appointments { appointments: page.items, next: page.next }
  })
}
