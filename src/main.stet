// A server that overbooks a gym's sales tours, as far as past attendance makes that safe. NOTES.md
// lists the rules that must always hold, and README.md says what checks each of them.

import cores
import settings
import system
import server/auth
import server/config
import server/http
import server/members
import server/saved_state
import ./accounts
import ./attendance
import ./bookings
import ./moves
import ./policy
import ./relief
import ./removal
import ./report
import ./search
import ./slots
import ./state { database, manager_role }

fn add_routes(edit router: http.Router<Text>) {
  // Only staff see visitors' details, so a new route can't be public by mistake.
  claim before http.Router.adds(_, route, _) {
    route.entry is :credential | :staff or route.text is "POST /login" | "GET /healthz"
  }

  // A route is the manager's alone unless it's listed here. The library calls the manager `:staff`.
  claim before http.Router.adds(_, route, _) {
    route.entry is :staff
      or route.text is "POST /login" | "GET /healthz" | "POST /logout" | "POST /password"
      or route.text is "GET /policy" | "GET /figures" | "GET /slots" | "GET /slots/:slot_id"
      or route.text is "GET /slots/:slot_id/bookings" | "POST /slots/:slot_id/bookings"
      or route.text is "PATCH /slots/:slot_id/bookings/:id" | "DELETE /slots/:slot_id/bookings/:id"
      or route.text is "PUT /slots/:slot_id/bookings/:id/attendance"
      or route.text is "GET /bookings" | "POST /slots/:slot_id/bookings/:id/move"
      or route.text is "GET /slots/:slot_id/relief" | "POST /bookings/remove"
  }

  accounts.add_routes(edit router)
  policy.add_routes(edit router)
  slots.add_routes(edit router)
  bookings.add_routes(edit router)
  moves.add_routes(edit router)
  search.add_routes(edit router)
  removal.add_routes(edit router)
  relief.add_routes(edit router)
  attendance.add_routes(edit router)
  report.add_routes(edit router)
  router.health("/healthz", () => true)
}

fn sign_in(request: http.SignInRequest) -> auth.SignIn<Text> {
  members.identify_caller(request, database.members())
}

pub fn main() {
  system.private_file_modes()  // so that this machine's other users can't read what it saves
  host = settings.host("HOST") else "127.0.0.1"
  port = settings.port("PORT") else 8080
  http_config = http.Config { max_body: 65_536, staff_role: manager_role }

  // Check the settings first, since opening the data may upgrade it, and that can't be undone.
  http_config.validate(host)
  with saved_state.Store = database.open() {
    accounts.add_manager_from_settings()
    cores.each(config.core_count(port), _ => {
      http.serve(
        host,
        port,
        http_config,
        sign_in,
        http.coded_errors,
        add_routes,
        store: database.upkeep(),
      )
    })
  }
}
