// The alerts that technicians see. storms.stet raises them.
import json { Json }
import sql { Row }
import server/db { Page }
import server/http
import server/owned
import server/verbs { Verbs }
import ./access { Technician }

pub fn add_routes(edit router: http.Router<Text>) { router.read("GET /alerts", list_alerts) }

// `hub` and `port` say where the device was.
data Alert is Json, Row {
  id: Int,
  host_id: Int,
  device: Text,
  hub: Text?,
  port: Int?,
  missing_since: Moment,
  raised_at: Moment,
}

fn list_alerts(technician: Technician, paging: owned.Wanted<100>) -> Page<Alert> {
  db.page<Alert>(access.all_alerts(technician), "id desc", paging.page())
}
