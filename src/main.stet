// A service that books a traveling substitute teacher at schools with different day cycles.
// NOTES.md lists the rules that must always hold, and README.md says what is proved.

import cores
import settings
import system
import server/auth
import server/config
import server/http
import server/members
import server/private_rows
import server/saved_state
import ./access
import ./accounts
import ./booking_routes
import ./calendar_routes
import ./day_change { DayChange }
import ./lesson_routes
import ./planner { Planner }
import ./school_routes
import ./secretary_routes
import ./teacher_routes
import ./time_off_routes
import ./zone_rules
import ./state { database }

// A planner can only be read through access.stet, and by the rules that check each change.
claim never uses private_rows.read_as except [
  access.viewer_for,
  access.writer_for,
  access.Viewer.at,
  state.State.rules,
]

// Only the start acts for a teacher who hasn't asked.
claim never uses saved_state.Tx.act_for except [zone_rules.apply]

// No route changes a calendar without asking whether that has to be confirmed.
claim never uses Planner.set_closed except [DayChange.apply]
claim never uses Planner.set_bells except [DayChange.apply]

fn add_routes(edit router: http.Router<Text>) {
  accounts.add_routes(edit router)
  school_routes.add_routes(edit router)
  teacher_routes.add_routes(edit router)
  time_off_routes.add_routes(edit router)
  secretary_routes.add_routes(edit router)
  booking_routes.add_routes(edit router)
  calendar_routes.add_routes(edit router)
  lesson_routes.add_routes(edit router)
  router.health("/healthz", () => true)
}

fn sign_in(request: http.SignInRequest) -> auth.SignIn<Text> {
  members.identify_caller(request, database.members())
}

// HOSTS lists the names that the server answers to, and DATA is the folder for its data.
pub fn main() {
  // No reply is sent until the lessons follow this build's rules for time zones.
  claim before http.serve { zone_rules.apply returned _ }

  system.private_file_modes()  // so that this machine's other users can't read what it saves
  host = settings.host("HOST") else "127.0.0.1"
  port = settings.port("PORT") else 8080

  http_config = http.Config { max_body: 65_536, logged_params: ["school"] }

  // Check the settings first, since opening the data may upgrade it, and that can't be undone.
  http_config.validate(host)
  opened = database.open()
  operator = opened.operator()
  with saved_state.Store = take opened {
    zone_rules.apply(operator)
    cores.each(config.core_count(port), _ => {
      http.serve(
        host,
        port,
        http_config,
        sign_in,
        http.coded_errors,
        add_routes,
        store: database.upkeep(),
      )
    })
  }
}
