// The server's routes.
import server/backend
import server/http
import ./account
import ./account_mail
import ./books
import ./ceiling
import ./checkout
import ./customers
import ./limits
import ./orders
import ./overview
import ./parcels
import ./people
import ./products
import ./registers
import ./reset
import ./rounds
import ./settling
import ./small_balances
import ./state { database }

pub fn config() -> http.Config {
  http.Config {
    logged_params: ["id"],  // The log shows each mutation's id, so it mustn't be a secret.
  }
}

// A file's add_routes serves its queries and mutations.
pub fn add(edit router: backend.Router) {
  account.add_routes(edit router)
  books.add_routes(edit router)
  ceiling.add_routes(edit router)
  checkout.add_routes(edit router)
  customers.add_routes(edit router)
  limits.add_routes(edit router)
  orders.add_routes(edit router)
  overview.add_routes(edit router)
  parcels.add_routes(edit router)
  people.add_routes(edit router)
  products.add_routes(edit router)
  registers.add_routes(edit router)
  reset.add_routes(edit router)
  rounds.add_routes(edit router)
  settling.add_routes(edit router)
  small_balances.add_routes(edit router)
  backend.add_sign_out(edit router, database)
  router.background(() => account_mail.send_codes(database))
  router.background(() => account_mail.send_links(database))
}

// Says who sent each request.
pub fn identify(request: backend.Credentials) -> backend.Identity {
  backend.identify(request, database.members())
}
