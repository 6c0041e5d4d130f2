// The server's routes.
import server/backend
import server/http
import ./account
import ./account_mail
import ./board
import ./departments
import ./filling
import ./habits
import ./history
import ./ordering
import ./orders
import ./people
import ./pick_list
import ./reset
import ./starting_amounts
import ./state { database }
import ./stock
import ./supplies
import ./trolley

pub fn config() -> http.Config {
  http.Config {
    // The fullest form sends about 4 KB. This bounds the work that a search can ask for.
    max_body: 16 << 10,
    logged_params: ["id"],  // The log shows each mutation's id, so it mustn't be a secret.
  }
}

// A file's add_routes serves its queries and mutations.
pub fn add(edit router: backend.Router) {
  account.add_routes(edit router)
  board.add_routes(edit router)
  departments.add_routes(edit router)
  filling.add_routes(edit router)
  habits.add_routes(edit router)
  history.add_routes(edit router)
  ordering.add_routes(edit router)
  orders.add_routes(edit router)
  people.add_routes(edit router)
  pick_list.add_routes(edit router)
  reset.add_routes(edit router)
  starting_amounts.add_routes(edit router)
  stock.add_routes(edit router)
  supplies.add_routes(edit router)
  trolley.add_routes(edit router)
  backend.add_sign_out(edit router, database)
  router.background(() => account_mail.send_codes(database))
  router.background(() => account_mail.send_links(database))
}

// Says who sent each request.
pub fn identify(request: backend.Credentials) -> backend.Identity {
  backend.identify(request, database.members())
}
