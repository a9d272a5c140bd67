// A pension office's service, where each change to the records waits for a second officer. Any
// number of copies can share the database. NOTES.md lists the rules that must always hold.

import cores
import error
import keys
import settings
import system
import server/config
import server/db { Db }
import server/http
import ./access { Bearer }
import ./accounts
import ./backlog
import ./database
import ./file_routes
import ./file_store
import ./proposal_routes
import ./proposal_store
import ./villages

// Only these functions write to the database. Of them, only file_store.apply names the tables of
// the live records, and it takes an Approval.
claim never uses Db.write except [
  file_store.apply,
  proposal_store.add,
  proposal_store.save,
  villages.add_village,
  accounts.add_account,
  accounts.replace_token,
  accounts.revoke_token,
]

fn add_routes(edit router: http.Router<Bearer>) {
  accounts.add_routes(edit router)
  villages.add_routes(edit router)
  file_routes.add_routes(edit router)
  proposal_routes.add_routes(edit router)
  backlog.add_routes(edit router)
  router.health("/healthz", () => true)
}

// Requests are checked before they reach the database. So if one of its rules refuses a write, the
// fault is ours, and the usual 400 would blame the caller.
fn error_reply(request: http.Request, e: error.Error) -> http.Response {
  if e.cause is :constraint(name) and not name.is_empty() {
    return http.json_errors(request, error.new(500, "a write broke one of the database's rules"))
  }

  http.json_errors(request, e)
}

// HOSTS lists the names that the server answers to, and DATABASE_URL names the database.
pub fn main() {
  system.private_file_modes()  // so that this machine's other users can't read what it saves
  host = settings.host("HOST") else "127.0.0.1"
  port = settings.port("PORT") else 8080
  admin_token = Keys.get("ADMIN_TOKEN") else fail config.invalid("ADMIN_TOKEN", "it isn't set")
  if not keys.has_min_size(admin_token, 16) {
    fail config.invalid("ADMIN_TOKEN", "it's under 16 bytes, so it could be guessed")
  }

  // The largest approvals and pages read tens of megabytes of JSON, which can take more than the
  // usual 250 ms on a slow machine.
  http_config = http.Config { max_body: 65_536, cpu: 2s, staff_role: access.admin_rank }

  // Check the settings first, since a migration can't be undone.
  http_config.validate(host)

  // Transactions behave as if they ran one at a time, across all copies of the server. So what a
  // handler has checked is still true when it commits.
  var opened = db.open_from_settings(db.all_serializable())
  opened.migrate<database.Migrations>()

  // While the tables are small, almost any two writes conflict, and in a busy moment one can lose
  // more than the usual 10 to 16 times. A request's time limit still ends its tries.
  opened.max_attempts = 100

  // Up to four cores serve requests. They share what's created above, and the database's
  // connections.
  cores.each(config.core_count(port), _ => {
    with Db = opened {
      http.serve(
        host,
        port,
        http_config,
        request => access.sign_in(request, admin_token),
        error_reply,
        add_routes,
      )
    }
  })
}
