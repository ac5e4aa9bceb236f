// The server's routes.
import server/backend
import server/http
import ./account
import ./account_mail
import ./bills
import ./dealerships
import ./fault_list
import ./faults
import ./machine_details
import ./machine_list
import ./people
import ./reset
import ./sales
import ./state { database }
import ./statements

pub fn config() -> http.Config {
  http.Config {
    logged_params: ["id"],  // The log shows each mutation's id, so it mustn't be a secret.
  }
}

// A file's add_routes serves its queries and mutations.
pub fn add(edit router: backend.Router) {
  account.add_routes(edit router)
  bills.add_routes(edit router)
  dealerships.add_routes(edit router)
  fault_list.add_routes(edit router)
  faults.add_routes(edit router)
  machine_details.add_routes(edit router)
  machine_list.add_routes(edit router)
  people.add_routes(edit router)
  reset.add_routes(edit router)
  sales.add_routes(edit router)
  statements.add_routes(edit router)
  backend.add_sign_out(edit router, database)
  router.background(() => account_mail.send_codes(database))
  router.background(() => account_mail.send_links(database))
}

// Says who sent each request.
pub fn identify(request: backend.Credentials) -> backend.Identity {
  backend.identify(request, database.members())
}
