// The server's routes.
import server/backend
import server/http
import ./account
import ./account_mail
import ./answers
import ./ballot
import ./candidates
import ./head_to_head
import ./people
import ./positions
import ./profiles
import ./quiz
import ./races
import ./reset
import ./state { database }
import ./statements

// No argument is logged. Each statement is chosen from a voter's earlier answers, so even the ids
// of the ones that she was asked would give those answers away.
pub fn config() -> http.Config { http.Config { logged_params: [] } }

// A file's add_routes serves its queries and mutations.
pub fn add(edit router: backend.Router) {
  account.add_routes(edit router)
  answers.add_routes(edit router)
  ballot.add_routes(edit router)
  candidates.add_routes(edit router)
  head_to_head.add_routes(edit router)
  people.add_routes(edit router)
  positions.add_routes(edit router)
  profiles.add_routes(edit router)
  quiz.add_routes(edit router)
  races.add_routes(edit router)
  reset.add_routes(edit router)
  statements.add_routes(edit router)
  backend.add_sign_out(edit router, database)
  router.background(() => account_mail.send_codes(database))
  router.background(() => account_mail.send_links(database))
}

// Says who sent each request.
pub fn identify(request: backend.Credentials) -> backend.Identity {
  backend.identify(request, database.members())
}
