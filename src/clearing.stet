// Lets an admin clear a host's old records.
import error
import json { Json }
import sql
import server/account
import server/db { Tx }
import server/http
import server/members
import server/row
import server/verbs { Verbs }
import ./access { Admin, Alerts, HostAccess }
import ./alert_states
import ./alerts
import ./history
import ./repairs

pub fn add_routes(edit router: http.Router<Text>) {
  router.with(
    members.slow,
    group => group.change_after("POST /hosts/:id/clear", confirm_admin, clear_host),
  )
}

pub data ClearRequest is Json { password: account.Password, before: Moment }
pub data Confirmed { host_id: Int, before: Moment }
data Cleared is Json { history: Int, alerts: Int }

// This can't be undone, so a stolen session mustn't be enough.
pub fn confirm_admin(
  admin: Admin,
  take _key: http.CallKey,
  request: http.Request,
  id: Int,
  sent: ClearRequest,
) -> Confirmed {
  claim if succeeds {
    any members.confirm_caller(_, by, given, _, _) returned _ {
      by.id == admin.technician.id and identical(given, some(sent.password))
    }
  }

  members.confirm_caller(request, admin.technician, sent.password, access.accounts)
  Confirmed { host_id: id, before: sent.before }
}

fn clear_host(admin: Admin, edit tx: Tx, asked: Confirmed) -> Cleared {
  // The records are timed by the database's clock, which may be ahead of this server's.
  if asked.before > row.required(tx.one<Moment>("select now()")) {
    fail error.bad_request("`before` is in the future.")
  }

  host = access.host_for_technician(edit tx, admin.technician, asked.host_id)
  kept = alerts_to_keep(edit tx, admin, host, asked.host_id)
  cleared = Cleared {
    history: history.clear(edit tx, host, asked.before),
    alerts: alerts.clear(edit tx, host, asked.before, kept),
  }

  tx.log_after_commit(
    "admin {admin.technician.id} cleared host {host.id}: history {cleared.history}, alerts {cleared.alerts}"
  )
  cleared
}

// Picks the unfinished alerts, and those of the hubs that they go by. Nothing can open again on a
// retired host, so there only the open ones count.
fn alerts_to_keep(edit tx: Tx, admin: Admin, host: HostAccess, id: Int) -> sql.Where<Alerts> {
  is_retired = row.required(
    tx.one<Bool>(
      "select retired_at is not null from {access.all_hosts(admin.technician)} where id = {id}"
    )
  )
  state = if is_retired { alert_states.is_open() } else { alert_states.is_unfinished() }
  unfinished = alert_states.load_unfinished(edit tx, host, state)
  hubs = repairs.load_outages(edit tx, access.alerts(host).read_only()).hubs_to_keep(unfinished)
  "({state}) or ({alert_states.is_missing()} and device in (select unnest({hubs}::text[])))"
}
