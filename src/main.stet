// A print shop's service that turns an estimate full of alternatives into one job. Any number of
// copies can share the database. NOTES.md lists what must always hold.

import cores
import keys
import settings
import system
import server/config
import server/db { Db, Tx }
import server/http
import ./access { Login, Role }
import ./accounts
import ./changing
import ./database
import ./errors
import ./estimates
import ./jobs
import ./ordering
import ./progress
import ./rejections
import ./tracing
import ./offer_check

// Every offer is saved by one function, which only takes one that has passed the whole check.
claim never uses access.StaffWriter.revisions_to_add except [estimates.add_revision]
claim never uses estimates.add_revision except [estimates.add_estimate, estimates.revise]
claim never uses offer_check.recheck except [estimates.Revision.lines_for]

// So that its claims cover every job, only one handler saves them.
claim never uses jobs.add except [ordering.place_order]
claim never uses access.Buyer.jobs_to_add except [jobs.add]

// Likewise, two add a version that the customer agrees to, one adds marks, and one takes them back,
// with any refund.
claim never uses access.VersionTables.versions except [jobs.add_version]
claim never uses access.VersionTables.lines except [jobs.add_version]
claim never uses access.StaffWriter.refunds_to_add except [jobs.add_refund]

claim never uses jobs.add_version except [
  jobs.add,
  jobs.add_refund,
  changing.change_job,
  changing.cancel_job,
]

claim never uses jobs.add_refund except [progress.unmark]
claim never uses access.StaffWriter.started_pieces_to_mark except [progress.mark]
claim never uses access.StaffWriter.made_setups_to_mark except [progress.mark]
claim never uses access.StaffWriter.started_pieces_to_unmark except [progress.save_unmark]
claim never uses access.StaffWriter.made_setups_to_unmark except [progress.save_unmark]
claim never uses progress.save_unmark except [progress.unmark]

fn add_routes(edit router: http.Router<Login>) {
  accounts.add_routes(edit router)
  estimates.add_routes(edit router)
  ordering.add_routes(edit router)
  jobs.add_routes(edit router)
  changing.add_routes(edit router)
  progress.add_routes(edit router)
  tracing.add_routes(edit router)
  rejections.add_routes(edit router)
  router.health("/healthz", () => true)
}

// HOSTS lists the names that the server answers to, and DATABASE_URL names the database.
fn main() {
  system.private_file_modes()  // so that this machine's other users can't read what it saves
  host = settings.host("HOST") else "127.0.0.1"
  port = settings.port("PORT") else 8080
  admin_token = Keys.get("ADMIN_TOKEN") else fail config.invalid("ADMIN_TOKEN", "it isn't set")
  if not keys.has_min_size(admin_token, 16) {
    fail config.invalid("ADMIN_TOKEN", "it's under 16 bytes, so it could be guessed")
  }

  http_config = http.Config { max_body: 65_536, staff_role: Int(Role.estimator) }

  // Check the settings first, since a migration can't be undone.
  http_config.validate(host)

  // Each write to an existing estimate or its job has to lock the estimate's row first.
  // Serializable transactions would have unrelated customers' orders conflict.
  var opened = db.open_from_settings(db.all_read_committed())
  opened.migrate<database.Migrations>()

  // Up to four cores serve requests. They share what's created above, and the database's
  // connections. Each has its own copy of anything that's created inside this call.
  cores.each(config.core_count(port), _ => {
    with Db = opened {
      http.serve(
        host,
        port,
        http_config,
        request => access.sign_in(request, admin_token),
        errors.respond,
        add_routes,
      )
    }
  })
}
