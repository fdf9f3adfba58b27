// The alerts that technicians see. tracking.stet decides when they're raised.
import error
import sql
import server/db { Page, Tx }
import server/http
import server/owned
import server/verbs { Verbs }
import ./access { Alerts, HostAccess, Technician }
import ./alert_states { Alert }
import ./repairs

pub fn add_routes(edit router: http.Router<Text>) {
  router.read("GET /alerts", list_alerts)
  router.change("POST /alerts/:id/acknowledge", acknowledge)
}

type Scope = open | all
data Filter is http.Query { show: Scope = :open, host_id: Int? = none, repair: Int? = none }

fn list_alerts(technician: Technician, filter: Filter, paging: owned.Wanted<100>) -> Page<Alert> {
  var rows = access.all_alerts(technician).read_only()
  if filter.show is :open { rows = rows.where(alert_states.is_open()) }
  if filter.host_id is some(host_id) { rows = rows.where("host_id = {host_id}") }
  id = filter.repair else return db.page<Alert>(rows, "id desc", paging.page())
  db.snapshot(tx => {
    in_repair = repairs.find(edit tx, access.all_alerts(technician).read_only(), id) else "false"
    tx.page<Alert>(rows.where(in_repair), "id desc", paging.page())
  })
}

fn acknowledge(technician: Technician, edit tx: Tx, id: Int) -> Alert {
  error.found(alert_states.close_for_good(edit tx, technician, id))
}

// Deletes the alerts that were closed earlier than `before`, unless they're `kept`, and returns
// their count.
pub fn clear(edit tx: Tx, host: HostAccess, before: Moment, kept: sql.Where<Alerts>) -> Int {
  tx.execute_and_count("""
    delete from {access.alerts(host)}
    where {alert_states.was_closed_before(before)} and not ({kept})
    """)
}
