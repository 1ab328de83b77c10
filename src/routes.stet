// The server's routes.
import server/backend
import server/http
import ./account
import ./account_mail
import ./budgets
import ./delegates
import ./districts
import ./figure_sheet
import ./figure_uploads
import ./handover_mail
import ./handovers
import ./people
import ./rankings
import ./record
import ./reset
import ./results_sheet
import ./scales
import ./stages
import ./themes
import ./years
import ./state { database }

pub fn config() -> http.Config {
  http.Config {
    logged_params: ["id"],  // The log shows each mutation's id, so it mustn't be a secret.
  }
}

// Confirming an upload sends the file, and the plan as it is before and after. Locking, opening or
// discarding that plan sends it too, with all of its figures.
const carries_a_plan = http.Options { max_body: 16 << 20 }

// A file's add_routes serves its queries and mutations.
pub fn add(edit router: backend.Router) {
  account.add_routes(edit router)
  budgets.add_routes(edit router)
  delegates.add_routes(edit router)
  districts.add_routes(edit router)
  figure_sheet.add_routes(edit router)
  handovers.add_routes(edit router)
  people.add_routes(edit router)
  rankings.add_routes(edit router)
  record.add_routes(edit router)
  reset.add_routes(edit router)
  results_sheet.add_routes(edit router)
  scales.add_routes(edit router)
  themes.add_routes(edit router)
  router.with(carries_a_plan, group => {
    figure_uploads.add_routes(edit group)
    stages.add_routes(edit group)
    years.add_routes(edit group)
  })

  backend.add_sign_out(edit router, database)
  router.background(() => account_mail.send_links(database))
  router.background(() => handover_mail.send_notices())
}

// Says who sent each request.
pub fn identify(request: backend.Credentials) -> backend.Identity {
  backend.identify(request, database.members())
}
