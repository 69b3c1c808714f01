// The server's routes.
import server/backend
import server/http
import server/verbs { Verbs }
import ./account
import ./account_mail
import ./choices
import ./coverage
import ./covered_sheet
import ./draft
import ./endings
import ./invitations
import ./ledger
import ./notice
import ./people
import ./publishing
import ./receipts
import ./records
import ./reset
import ./state { database }

pub fn config() -> http.Config {
  http.Config {
    logged_params: ["id"],  // The log shows each mutation's id, so it mustn't be a secret.
    // Or a few long requests could take the memory that a withdrawal needs.
    max_body: 64 << 10,
  }
}

// A file's add_routes serves its queries and mutations.
pub fn add(edit router: backend.Router) {
  account.add_routes(edit router)
  choices.add_routes(edit router)
  coverage.add_routes(edit router)
  router.with(http.Options { max_body: 2_000_000 }, group => draft.add_routes(edit group))
  endings.add_routes(edit router)
  ledger.add_routes(edit router)
  notice.add_routes(edit router)
  people.add_routes(edit router)
  publishing.add_routes(edit router)
  receipts.add_routes(edit router)
  records.add_routes(edit router)
  reset.add_routes(edit router)
  router.read("GET /sheets/:id/covered.csv", covered_sheet.download)
  router.read("GET /sheets/:id/ended.csv", endings.download)
  backend.add_sign_out(edit router, database)
  router.background(() => account_mail.send_codes(database))
  router.background(() => account_mail.send_links(database))
  invitations.add_upkeep(edit router)
}

// Says who sent each request.
pub fn identify(request: backend.Credentials) -> backend.Identity {
  backend.identify(request, database.members())
}
