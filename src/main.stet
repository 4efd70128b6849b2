// A registry of robot models and taught poses, which checks each pose against its model's coupled
// limits. Any number of copies can share the database. NOTES.md has the rules that must hold.

import cores
import settings
import system
import server/account
import server/config
import server/db { Db }
import server/db_query
import server/http
import server/session
import server/session_sql
import server/slots
import server/tables
import ./access
import ./accounts
import ./cells
import ./database
import ./decisions
import ./integrators
import ./models
import ./poses
import ./review_sheet
import ./saved_searches
import ./search

// A request only reaches poses, violations and decisions as the colleague whom that same request
// admitted.
claim before access.Colleague.poses(colleague) inside http.run_route { was_admitted(colleague) }

claim before access.Colleague.violations(colleague) inside http.run_route {
  was_admitted(colleague)
}

claim before access.Colleague.points(colleague) inside http.run_route { was_admitted(colleague) }
claim before access.Colleague.decisions(colleague) inside http.run_route { was_admitted(colleague) }

claim before access.Colleague.new_decisions(colleague) inside http.run_route {
  was_admitted(colleague)
}

spec fn was_admitted(colleague: access.Colleague) -> Bool {
  any access.admit_as(_, _, _, _) returned admitted { identical(admitted, colleague) }
}

// A client's search can hold a connection for as long as its request lasts. So it only runs in a
// slot, which limits how many do.
claim before db_query.Query.page_in(_, _, _, _) inside slots.run_when_free { true }
claim before db_query.Query.select_count(_) inside slots.run_when_free { true }
claim never uses db_query.Query.page
claim never uses db_query.Query.count

// These are the only other ways to reach a table, or to look past one integrator's rows. A `column`
// tells the library whether a repeated reply's row is still there.
claim never uses tables.OfTenant.readable except [
  access.Colleague.poses,
  access.Colleague.violations,
  access.Colleague.points,
  access.Colleague.decisions,
  access.Colleague.models,
  access.Colleague.cells,
  access.Colleague.searches,
  access.Controller.models,
  access.accept_invitation,
]

claim never uses tables.OfTenant.writable except [
  access.Controller.poses,
  access.Controller.violations,
  access.Colleague.new_decisions,
  access.Engineer.models,
  access.Engineer.cells,
  access.Engineer.revoke_key,
  access.Colleague.searches,
  access.Admin.people,
  access.Admin.invitations,
  access.accept_invitation,
  access.new_integrator,
]

claim never uses tables.OfTenant.readable_in except [access.integrators_of]

claim never uses tables.OfTenant.whole except [
  access.admit_controller,
  access.accept_invitation,
  access.Integrators.column,
  access.Models.column,
  access.Cells.column,
  access.Poses.column,
  access.Decisions.column,
  access.Searches.column,
]

// Poses and violations are only written with a verdict, and only by the route whose claims say
// which.
claim never uses access.Controller.poses except [poses.store]
claim never uses access.Controller.violations except [poses.store]
claim never uses poses.store except [poses.submit]

// The same goes for decisions, which are only written once their violation's status allows them.
claim never uses access.Colleague.new_decisions except [decisions.store]
claim never uses decisions.store except [decisions.decide]

fn add_routes(edit router: http.Router<Text>) {
  accounts.add_routes(edit router)
  integrators.add_routes(edit router)
  models.add_routes(edit router)
  cells.add_routes(edit router)
  poses.add_routes(edit router)
  decisions.add_routes(edit router)
  search.add_routes(edit router)
  saved_searches.add_routes(edit router)
  review_sheet.add_routes(edit router)
  router.health("/healthz", () => true)
}

// HOSTS lists the names that the server answers to, and DATABASE_URL names the database.
pub fn main() {
  system.private_file_modes()
  host = settings.host("HOST") else "127.0.0.1"
  port = settings.port("PORT") else 8080
  http_config = http.Config { max_body: 65_536, staff_role: accounts.operator_role }

  // Check the settings first, since a migration can't be undone.
  session.bearer_only()
  http_config.validate(host)
  account.reserve_hash_memory()

  var opened = db.open_from_settings(db.all_read_committed())
  opened.migrate<database.Migrations>()

  with Db = opened, session.Sessions = session_sql.in_db() {
    accounts.add_operator()
    cores.each(config.core_count(port), _ => {
      http.serve(host, port, http_config, accounts.sign_in, http.json_errors, add_routes)
    })
  }
}
