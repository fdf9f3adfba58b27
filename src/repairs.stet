// A repair is a cause, with all of the alerts that are behind it. None is saved, so repairs always
// follow the alerts as they are now.
import sql { Row }
import server/db { Tx }
import ./access { Alerts }
import ./causes { MissingHub, Outages }

// `alerts` are one host's.
fn load_outages(edit tx: Tx, alerts: sql.Rows<Alerts>) -> Outages {
  missing = alerts.where("returned_at is null")

  // With `is true`, Postgres hashes the hubs. As a join it can compare every pair of alerts, since
  // a storm's are too new to be in its statistics.
  hubs = tx.all<MissingHub>("""
    select id, device, hub, port from {missing}
    where (device in (select distinct hub from {missing})) is true
    """)
  causes.trace(Map.of(hubs, alert => (alert.device, alert)))
}

data Cause is Row { id: Int, host_id: Int, device: Text, hub: Text? }

// Returns the condition that picks a repair's alerts, or none if `id` isn't now a cause.
pub fn find(edit tx: Tx, alerts: sql.Rows<Alerts>, id: Int) -> sql.Where<Alerts>? {
  cause = try tx.find<Cause>(alerts.where("returned_at is null"), id)
  outages = load_outages(edit tx, alerts.where("host_id = {cause.host_id}"))
  if outages.cause_behind(cause.hub) is not none { return none }
  """
    host_id = {cause.host_id} and returned_at is null
      and (id = {id} or hub in (select unnest({outages.hubs_of(cause.device)}::text[])))
    """
}
