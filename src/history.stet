// Each host's history of changes.
import json { Json }
import sql { Row }
import server/db { Page, Tx }
import server/http
import server/owned
import server/verbs { Verbs }
import ./access { HostAccess, Technician }
import ./changes { Change, Kind }
import ./messages { Name }

pub fn add_routes(edit router: http.Router<Text>) {
  router.query("GET /hosts/:id/history", list_changes)
}

pub fn record(edit tx: Tx, host: HostAccess, made: [Change]) {
  _ = tx.insert_all(access.changes(host), made)
}

// Deletes the entries from earlier than `before`, and returns their count.
pub fn clear(edit tx: Tx, host: HostAccess, before: Moment) -> Int {
  tx.execute_and_count("delete from {access.changes(host)} where at < {before}")
}

data Entry is Json, Row {
  id: Int,
  at: Moment,
  kind: Kind,
  device: Text,
  hub: Text?,
  port: Int?,
  generation: Int?,
}

data Filter is http.Query { device: Name? = none }

fn list_changes(
  technician: Technician,
  edit tx: Tx,
  id: Int,
  filter: Filter,
  paging: owned.Wanted<100>,
) -> Page<Entry> {
  var rows = access.changes(access.host_for_technician(edit tx, technician, id)).read_only()
  if filter.device is some(device) { rows = rows.where("device = {device}") }
  tx.page<Entry>(rows, "id desc", paging.page())
}
