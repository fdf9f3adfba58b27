// Rebuilds each lab host's device tree from its agent's port-change notifications. Any number of
// copies can share the database. NOTES.md lists the rules that must always hold.

import cores
import settings
import system
import server/account
import server/config
import server/db { Db }
import server/http
import server/members
import server/session
import server/session_sql
import ./access
import ./alerts
import ./clearing
import ./database
import ./doubts
import ./history
import ./hosts
import ./repairs
import ./storage
import ./storms
import ./technicians
import ./trees
import ./uploads

// A topology is only changed for the host whose key was found, and locked, in that transaction.
claim before storage.update(_, host, _) inside db.change {
  any access.host_of_agent(_, _) returned own { identical(own, host) }
}

// Nothing is cleared but the host that an admin named with their password, up to the time they
// gave.
claim before history.clear(_, host, time) {
  any clearing.confirm_admin(_, _, _, id, sent) returned _ {
    sent.before == time and any access.host_for_technician(_, _, found_id) returned found {
      found_id == id and identical(found, host)
    }
  }
}

claim before alerts.clear(_, host, time, _) { history.clear(_, host, time) returned _ }

fn add_routes(edit router: http.Router<Text>) {
  // No write needs such a key, since sending one again can't do its work twice.
  router.ignore_idempotency_keys()

  technicians.add_routes(edit router)
  hosts.add_routes(edit router)
  uploads.add_routes(edit router)
  trees.add_routes(edit router)
  history.add_routes(edit router)
  alerts.add_routes(edit router)
  repairs.add_routes(edit router)
  clearing.add_routes(edit router)
  router.background(storms.run)
  router.background(doubts.run)
  router.health("/healthz", () => true)
}

pub fn main() {
  system.private_file_modes()
  host = settings.host("HOST") else "127.0.0.1"
  port = settings.port("PORT") else 8080
  timing = storms.Timing { settle_time: settings.duration("SETTLE_TIME") else 1m }
  if not 1s <= timing.settle_time <= 24h {
    fail settings.invalid("SETTLE_TIME", "must be from 1s to 24h")
  }

  http_config = http.Config { max_body: 65_536, staff_role: access.admin_role }

  // Check the settings first, since a migration can't be undone.
  http_config.validate(host)
  session.bearer_only()
  account.reserve_hash_memory()

  var opened = db.open_from_settings(db.all_serializable())

  // An upload's transaction is idle while its messages are applied, which a busy machine prolongs.
  opened.idle_transaction_timeout = uploads.cpu_limit * 2
  opened.migrate<database.Migrations>()
  with Db = opened {
    members.add_admin_from_env("ADMIN_NAME", "ADMIN_PASSWORD", access.accounts, access.admin_role)
  }

  cores.each(config.core_count(port), _ => {
    with Db = opened,
        session.Sessions = session_sql.in_db(),
        settings.Given = settings.give(timing) {
      http.serve(host, port, http_config, access.sign_in, http.json_errors, add_routes)
    }
  })
}
