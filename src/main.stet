// A registry of clock-throttling tables, on Postgres. Any number of copies can share the database.

import cores
import settings
import system
import tasks
import server/config
import server/db { Db }
import server/http
import server/members
import server/session
import server/session_sql
import ./access
import ./agents
import ./database
import ./derating_routes
import ./fleet
import ./publishing
import ./registry
import ./saved_searches
import ./search
import ./table_routes
import ./tags
import ./users

// Only these functions write to the database. The first two write tables and overrides, and their
// claims say what they save. The others have to stay away from those rows.
claim never uses Db.write except [
  registry.save_base,
  registry.change_site,
  derating_routes.save,
  derating_routes.lift,
  fleet.add_model,
  fleet.add_owner,
  fleet.remove_owner,
  fleet.add_site,
  fleet.add_operator,
  fleet.remove_operator,
  saved_searches.save,
  saved_searches.remove,
]

claim never uses registry.save_base except [publishing.publish]

// A base table or an override is written only after its request's If-Match has been checked, in the
// same transaction.
claim before registry.save_base(_, _, _) inside db.change { tags.require_match returned _ }
claim before registry.change_site(_, _, _, _) inside db.change { tags.require_match returned _ }

fn add_routes(edit router: http.Router<Text>) {
  // Tables, overrides and deratings are sent whole, by PUT, so sending one again does no harm.
  router.ignore_idempotency_keys()

  users.add_routes(edit router)
  fleet.add_routes(edit router)
  table_routes.add_routes(edit router)
  derating_routes.add_routes(edit router)
  agents.add_routes(edit router)
  search.add_routes(edit router)
  saved_searches.add_routes(edit router)
  router.health("/healthz", database_answers)
}

// A statement outside a transaction has connections kept for it, so slow searches don't hold it up.
fn database_answers() -> Bool {
  tasks.limit_waits(4s, () => db.one<Int>("select 1") is not none) catch _ { false }
}

// HOSTS lists the names that the server answers to, and DATABASE_URL names the database.
fn main() {
  system.private_file_modes()
  session.bearer_only()
  host = settings.host("HOST") else "127.0.0.1"
  port = settings.port("PORT") else 8080
  http_config = http.Config { max_body: 65_536, staff_role: access.admin_role }

  // Check the settings first, since a migration can't be undone.
  http_config.validate(host)

  // Transactions behave as if they ran one at a time, across all copies of the server. So what a
  // handler has checked is still true when it commits.
  var opened = db.open_from_settings(db.all_serializable())
  opened.migrate<database.Migrations>()
  with Db = opened {
    members.add_admin_from_env("ADMIN_NAME", "ADMIN_PASSWORD", database.accounts, access.admin_role)
  }

  cores.each(config.core_count(port), _ => {
    with Db = opened, session.Sessions = session_sql.in_db() {
      http.serve(host, port, http_config, access.sign_in, http.json_errors, add_routes)
    }
  })
}
