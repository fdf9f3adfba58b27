// The lab's hosts.
import error
import json { Json }
import sql { Row }
import server/db { Page, Tx }
import server/http { Created }
import server/owned
import server/verbs { Verbs }
import ./access { Admin, Technician }

pub fn add_routes(edit router: http.Router<Text>) {
  router.read("GET /hosts", list_hosts)
  router.change("POST /hosts", add_host)
}

data HostView is Json, Row { id: Int, name: Text }

fn list_hosts(technician: Technician, paging: owned.Wanted<100>) -> Page<HostView> {
  db.page<HostView>(access.all_hosts(technician), "id", paging.page())
}

type HostName = Text where not it.is_blank() and it.size <= 253
data NewHost is Json { name: HostName }

fn add_host(admin: Admin, edit tx: Tx, new: NewHost) -> Created<HostView> {
  added = tx.execute_one<HostView>("""
    insert into {access.managed_hosts(admin)} (name) values ({new.name})
    on conflict (name) do nothing returning *
    """)
  Created(added else fail error.conflict("Another host has that name.", code: "name_taken"))
}
