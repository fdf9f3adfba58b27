// Lets an admin clear a host's old records.
import error
import json { Json }
import server/account
import server/db { Tx }
import server/http
import server/members
import server/row
import server/verbs { Verbs }
import ./access { Admin }
import ./history

pub fn add_routes(edit router: http.Router<Text>) {
  router.with(
    members.slow,
    group => group.change_after("POST /hosts/:id/clear", confirm_admin, clear_host),
  )
}

data ClearRequest is Json { password: account.Password, before: Moment }
data Confirmed { host_id: Int, before: Moment }
data Cleared is Json { history: Int }

// This can't be undone, so a stolen session mustn't be enough.
fn confirm_admin(
  admin: Admin,
  take _key: http.CallKey,
  request: http.Request,
  id: Int,
  sent: ClearRequest,
) -> Confirmed {
  members.confirm_caller(request, admin.technician, sent.password, access.accounts)
  Confirmed { host_id: id, before: sent.before }
}

fn clear_host(admin: Admin, edit tx: Tx, asked: Confirmed) -> Cleared {
  // The records are timed by the database's clock, which may be ahead of this server's.
  if asked.before > row.required(tx.one<Moment>("select now()")) {
    fail error.bad_request("`before` is in the future.")
  }

  host = access.host_for_technician(edit tx, admin.technician, asked.host_id)
  cleared = Cleared { history: history.clear(edit tx, host, asked.before) }
  tx.log_after_commit(
    "admin {admin.technician.id} cleared host {host.id} up to {asked.before}: history {cleared.history}"
  )
  cleared
}
