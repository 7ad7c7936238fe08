// The server's routes.
import server/backend
import server/http
import ./timetable
import ./rides
import ./handover
import ./planning
import ./board
import ./trips
import ./account
import ./account_mail
import ./terminals
import ./people
import ./reset
import ./state { database }

pub fn config() -> http.Config {
  http.Config {
    logged_params: ["id"],  // The log shows each mutation's id, so it mustn't be a secret.
  }
}

// A file's add_routes serves its queries and mutations.
pub fn add(edit router: backend.Router) {
  account.add_routes(edit router)
  terminals.add_routes(edit router)
  trips.add_routes(edit router)
  board.add_routes(edit router)
  planning.add_routes(edit router)
  rides.add_routes(edit router)
  handover.add_routes(edit router)
  timetable.add_routes(edit router)
  people.add_routes(edit router)
  reset.add_routes(edit router)
  backend.add_sign_out(edit router, database)
  router.background(() => account_mail.send_links(database))
}

// Says who sent each request.
pub fn identify(request: backend.Credentials) -> backend.Identity {
  backend.identify(request, database.members())
}
