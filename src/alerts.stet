// The alerts that technicians see. tracking.stet decides when they're raised.
import error
import json { Json }
import sql { Row }
import server/db { Page, Tx }
import server/http
import server/owned
import server/verbs { Verbs }
import ./access { Alerts, HostAccess, Technician }
import ./repairs

pub fn add_routes(edit router: http.Router<Text>) {
  router.read("GET /alerts", list_alerts)
  router.change("POST /alerts/:id/acknowledge", acknowledge)
}

// `hub` and `port` say where the device was. An alert is open until the device returns, or a
// technician acknowledges it. repairs.stet may open it again.
data Alert is Json, Row {
  id: Int,
  host_id: Int,
  device: Text,
  hub: Text?,
  port: Int?,
  missing_since: Moment,
  raised_at: Moment,
  returned_at: Moment?,
  acknowledged_at: Moment?,
  acknowledged_by: Text?,
}

type Scope = open | all
data Filter is http.Query { show: Scope = :open, host_id: Int? = none, repair: Int? = none }

fn list_alerts(technician: Technician, filter: Filter, paging: owned.Wanted<100>) -> Page<Alert> {
  var rows = access.all_alerts(technician).read_only()
  if filter.show is :open {
    rows = rows.where("returned_at is null and acknowledged_at is null")
  }

  if filter.host_id is some(host_id) { rows = rows.where("host_id = {host_id}") }
  id = filter.repair else return db.page<Alert>(rows, "id desc", paging.page())
  db.snapshot(tx => {
    in_repair = repairs.find(edit tx, access.all_alerts(technician).read_only(), id) else "false"
    tx.page<Alert>(rows.where(in_repair), "id desc", paging.page())
  })
}

// This closes it for good, even if it was set aside. The first technician to acknowledge it is the
// one who's recorded.
fn acknowledge(technician: Technician, edit tx: Tx, id: Int) -> Alert {
  error.found(tx.execute_one<Alert>("""
    update {access.all_alerts(technician)}
    set acknowledged_at = coalesce(acknowledged_at, now()),
      acknowledged_by = coalesce(acknowledged_by, {technician.id}), set_aside_under = null
    where id = {id} returning *
    """))
}

// Deletes the alerts that were finished with earlier than `before`, unless they're `kept`, and
// returns their count. `least` skips a null, and is null for an open alert.
pub fn clear(edit tx: Tx, host: HostAccess, before: Moment, kept: sql.Where<Alerts>) -> Int {
  tx.execute_and_count("""
    delete from {access.alerts(host)}
    where least(returned_at, acknowledged_at) < {before} and not ({kept})
    """)
}
