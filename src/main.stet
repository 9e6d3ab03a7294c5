// Monetary-unit sampling for auditors. Any number of copies of this server can share one database.
// NOTES.md lists the rules that must always hold.

import backoff
import cores
import settings
import system
import server/config
import server/db { Db }
import server/http
import server/members
import server/members_sql
import server/session
import server/session_sql
import ./auditors
import ./database
import ./engagements
import ./entries
import ./evaluation
import ./findings
import ./ledger
import ./reports
import ./teams

// An admin's rank is their role, and any other auditor's role is 0.
const lowest_admin_rank = 1
const highest_admin_rank = 1_000

// Only these write to the database, so every entry goes through the ledger's proved rules.
claim never uses Db.write except [
  auditors.add_routes,
  engagements.create,
  teams.add_routes,
  ledger.add,
  ledger.close,
  findings.record,
]

fn add_routes(edit router: http.Router<Text>) {
  auditors.add_routes(edit router)
  engagements.add_routes(edit router)
  teams.add_routes(edit router)
  entries.add_routes(edit router)
  findings.add_routes(edit router)
  evaluation.add_routes(edit router)
  reports.add_routes(edit router)
  router.health("/healthz", () => true)
}

// This asks the database at every start, and a dropped connection mustn't stop a restart. It's safe
// to repeat, since a name is only ever added once.
fn add_admin(rank: Int) {
  backoff.retry(
    () => members.add_admin_from_env("ADMIN_NAME", "ADMIN_PASSWORD", auditors.accounts, rank),
    should_retry: e => e.status >= 500,
    max_attempts: 8,
  )
}

// HOSTS lists the names that the server answers to, and DATABASE_URL names the database.
fn main() {
  system.private_file_modes()
  host = settings.host("HOST") else "127.0.0.1"
  port = settings.port("PORT") else 8080
  admin_rank =
    settings.int("ADMIN_RANK", lowest_admin_rank, highest_admin_rank) else lowest_admin_rank
  http_config = http.Config { max_body: 65_536, staff_role: lowest_admin_rank }

  // Check the settings first, since a migration can't be undone.
  http_config.validate(host)

  // A whole team writes one running total at once. At read committed they queue for its lock, where
  // serializable transactions would keep failing and running again.
  var opened = db.open_from_settings(db.all_read_committed())
  opened.migrate<database.Migrations>()

  with Db = opened, session.Sessions = session_sql.in_db() {
    add_admin(admin_rank)
    cores.each(config.core_count(port), _ => {
      http.serve(
        host,
        port,
        http_config,
        request => members_sql.identify_caller(request, auditors.accounts),
        http.json_errors,
        add_routes,
      )
    })
  }
}
