// A repair is a cause, with all of the alerts that are behind it. None is saved, so repairs always
// follow the alerts as they are now.
import error
import format
import json { Json }
import sql { Row }
import server/db { Page, Tx }
import server/http
import server/owned
import server/row
import server/verbs { Verbs }
import ./access { Alerts, HostAccess, Technician }
import ./alert_states
import ./causes { MissingHub, OpenAlerts, Outages }
import ./changes { Change }
import ./paths { Step }
import ./planner
import ./storage
import ./tree

pub fn add_routes(edit router: http.Router<Text>) {
  // A page may need the trees of 100 hosts. Other requests get their turns as each one is loaded.
  router.with(http.Options { cpu: 30s }, group => group.query("GET /repairs", list_repairs))
  router.change("POST /repairs/:id/acknowledge", acknowledge)
}

data Cause is Json, Row {
  id: Int,
  host_id: Int,
  device: Text,
  hub: Text?,
  port: Int?,
  missing_since: Moment,
}

data Repair is Json { cause: format.Flat<Cause>, host_name: Text, open: Int, path: List<Step> }
data Filter is http.Query { host_id: Int? = none }

fn list_repairs(
  technician: Technician,
  edit tx: Tx,
  filter: Filter,
  paging: owned.Wanted<100>,
) -> Page<Repair> {
  var alerts = access.all_alerts(technician).read_only()
  if filter.host_id is some(host_id) { alerts = alerts.where("host_id = {host_id}") }
  counts = count_open(edit tx, alerts)
  page = tx.page<Cause>(alerts.where("id = any({counts.keys()})"), "id desc", paging.page())

  var items = List<Repair>()
  for host_id, on_host in page.items.group_by(cause => cause.host_id) {
    host_name = row.required(
      tx.one<Text>("select name from {access.all_hosts(technician)} where id = {host_id}")
    )
    current =
      tree.of(storage.load(edit tx, access.host_for_technician(edit tx, technician, host_id)))
    for cause in on_host {
      path = paths.down_to(current, cause.hub, cause.port)
      items.push(Repair { cause: format.Flat(cause), host_name, open: counts[cause.id], path })
    }
  }

  Page { items: items.sorted_by(repair => -repair.cause.value.id), next: page.next }
}

// Counts the open alerts of each repair that has any, by the repair's id.
fn count_open(edit tx: Tx, alerts: sql.Rows<Alerts>) -> Map<Int, Int> {
  open = alerts.where(alert_states.is_open())
  var counts = Map<Int, Int>()
  for host_id in tx.all<Int>("select distinct host_id from {open}") {
    by_hub = tx.all<OpenAlerts>(
      "select hub, array_agg(id) as ids from {open} where host_id = {host_id} group by hub"
    )
    outages = load_outages(edit tx, alerts.where("host_id = {host_id}"))
    for id, count in outages.count_by_repair(by_hub) { counts[id] = count }
  }

  counts
}

data Closed is Json { acknowledged: Int }

fn acknowledge(technician: Technician, edit tx: Tx, id: Int) -> Closed {
  in_repair = error.found(find(edit tx, access.all_alerts(technician).read_only(), id))
  Closed { acknowledged: alert_states.close_repair(edit tx, technician, id, in_repair) }
}

// Call this in the transaction that made the changes, once the alerts of the devices that returned
// are closed.
pub fn reopen(edit tx: Tx, host: HostAccess, made: [Change]) {
  if not made.any(change => change.kind is :attached) { return }

  set_aside = alert_states.load_unfinished(edit tx, host, alert_states.is_set_aside())
  if set_aside.is_empty() { return }

  due = load_outages(edit tx, access.alerts(host).read_only()).due_to_reopen(set_aside, made)
  if due.is_empty() { return }

  count = alert_states.open_again(edit tx, host, due)
  tx.log_after_commit("alerts that were set aside on host {host.id} are open again: {count}")
}

// `alerts` are one host's.
pub fn load_outages(edit tx: Tx, alerts: sql.Rows<Alerts>) -> Outages {
  missing = alerts.where(alert_states.is_missing())
  is_hub: sql.Where<Alerts> = "device in (select distinct hub from {missing})"
  hubs =
    tx.all<MissingHub>("select id, device, hub, port from {missing.where(planner.hashed(is_hub))}")
  causes.trace(Map.of(hubs, alert => (alert.device, alert)))
}

// Returns the condition that picks a repair's alerts, or none if `id` isn't now a cause.
pub fn find(edit tx: Tx, alerts: sql.Rows<Alerts>, id: Int) -> sql.Where<Alerts>? {
  cause = try tx.find<Cause>(alerts.where(alert_states.is_missing()), id)
  outages = load_outages(edit tx, alerts.where("host_id = {cause.host_id}"))
  if outages.cause_behind(cause.hub) is not none { return none }
  """
    host_id = {cause.host_id} and {alert_states.is_missing()}
      and (id = {id} or hub in (select unnest({outages.hubs_of(cause.device)}::text[])))
    """
}
