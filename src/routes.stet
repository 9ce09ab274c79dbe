// The server's routes.
import server/backend
import server/http
import ./account
import ./account_mail
import ./contractors
import ./home_record
import ./homes
import ./imports
import ./inventory
import ./lines
import ./orders
import ./our_orders
import ./overview
import ./people
import ./reports
import ./reset
import ./review
import ./state { database }
import ./work_left

pub fn config() -> http.Config {
  http.Config {
    logged_params: ["id"],  // The log shows each mutation's id, so it mustn't be a secret.
  }
}

// A file's add_routes serves its queries and mutations.
pub fn add(edit router: backend.Router) {
  account.add_routes(edit router)
  contractors.add_routes(edit router)
  home_record.add_routes(edit router)
  homes.add_routes(edit router)
  imports.add_routes(edit router)
  inventory.add_routes(edit router)
  lines.add_routes(edit router)
  orders.add_routes(edit router)
  our_orders.add_routes(edit router)
  overview.add_routes(edit router)
  people.add_routes(edit router)
  reports.add_routes(edit router)
  reset.add_routes(edit router)
  review.add_routes(edit router)
  work_left.add_routes(edit router)
  backend.add_sign_out(edit router, database)
  router.background(() => account_mail.send_codes(database))
  router.background(() => account_mail.send_links(database))
}

// Says who sent each request.
pub fn identify(request: backend.Credentials) -> backend.Identity {
  backend.identify(request, database.members())
}
