// The server's routes.
import server/backend
import server/http
import ./account
import ./account_mail
import ./agreement
import ./amending
import ./counting
import ./figures
import ./log
import ./notes
import ./people
import ./reset
import ./shortages
import ./spreadsheet
import ./state { database }
import ./statements
import ./story
import ./write_off_mail
import ./writing_off

pub fn config() -> http.Config {
  http.Config {
    logged_params: ["id"],  // The log shows each mutation's id, so it mustn't be a secret.
  }
}

// A file's add_routes serves its queries and mutations.
pub fn add(edit router: backend.Router) {
  // Nothing in the app changes the laundry's addresses.
  claim never uses state.State.set_laundry_emails

  account.add_routes(edit router)
  agreement.add_routes(edit router)
  amending.add_routes(edit router)
  counting.add_routes(edit router)
  figures.add_routes(edit router)
  log.add_routes(edit router)
  notes.add_routes(edit router)
  people.add_routes(edit router)
  reset.add_routes(edit router)
  shortages.add_routes(edit router)
  spreadsheet.add_routes(edit router)
  statements.add_routes(edit router)
  story.add_routes(edit router)
  writing_off.add_routes(edit router)
  backend.add_sign_out(edit router, database)
  router.background(() => account_mail.send_links(database))
  router.background(() => write_off_mail.send_queued())
}

// Says who sent each request.
pub fn identify(request: backend.Credentials) -> backend.Identity {
  backend.identify(request, database.members())
}
