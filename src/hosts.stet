// The lab's hosts, and their agents' keys.
import error
import json { Json }
import sql { Row }
import server/account
import server/api_keys_sql
import server/auth
import server/db { Page, Tx }
import server/http { Created }
import server/members
import server/owned
import server/verbs { Verbs }
import ./access { Admin, Technician }
import ./tracking

pub fn add_routes(edit router: http.Router<Text>) {
  router.read("GET /hosts", list_hosts)
  router.change("POST /hosts", add_host)
  router.change("POST /hosts/:id/retire", retire_host)
  router.with(
    members.slow,
    group => group.change_after("POST /hosts/:id/key", confirm_admin, replace_key),
  )
}

data HostView is Json, Row { id: Int, name: Text, retired_at: Moment? }

fn list_hosts(technician: Technician, paging: owned.Wanted<100>) -> Page<HostView> {
  db.page<HostView>(access.all_hosts(technician), "id", paging.page())
}

type HostName = Text where not it.is_blank() and it.size <= 253
data NewHost is Json { name: HostName }

fn add_host(admin: Admin, edit tx: Tx, new: NewHost) -> Created<HostView> {
  added = tx.execute_one<HostView>("""
    insert into {access.managed_hosts(admin)} (name) values ({new.name})
    on conflict do nothing returning *
    """)
  Created(added else fail error.conflict("Another host has that name.", code: "name_taken"))
}

data KeyRequest is Json { password: account.Password }

// A key outlasts the session that makes it, so a stolen session mustn't be enough.
fn confirm_admin(
  admin: Admin,
  take _key: http.CallKey,
  request: http.Request,
  id: Int,
  sent: KeyRequest,
) -> Int {
  members.confirm_caller(request, admin.technician, sent.password, access.accounts)
  id
}

// The host's last key stops working. Only a key's hash is stored, so it's shown just this once.
fn replace_key(admin: Admin, edit tx: Tx, id: Int) -> http.Response {
  host = error.found(tx.find<HostView>(access.managed_hosts(admin), id))
  if host.retired_at is not none {
    fail error.conflict("That host is retired.", code: "retired")
  }

  api_keys_sql.revoke_device_keys(edit tx, "{host.id}")

  token = auth.new_prefixed_token("agent_")
  options = api_keys_sql.Options { sessions: access.accounts.sessions() }
  rights = api_keys_sql.device_key_rights("{host.id}")
  _ = api_keys_sql.add(edit tx, admin.technician, "agent", token, options, rights)
  http.json_with_token(201, "key", token)
}

// Its tree and its history stay, for technicians to look at.
fn retire_host(admin: Admin, edit tx: Tx, id: Int) -> HostView {
  // An upload locks its key before its host's rows, so this does too.
  api_keys_sql.revoke_device_keys(edit tx, "{id}")
  tracking.call_off(edit tx, access.host_for_technician(edit tx, admin.technician, id))
  error.found(tx.execute_one<HostView>("""
    update {access.managed_hosts(admin)} set retired_at = coalesce(retired_at, now())
    where id = {id} returning *
    """))
}
