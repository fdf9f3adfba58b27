// An alert's states, and the statements that move it between them.
//
//   State            returned_at  acknowledged_at  set_aside_under
//   open             null         null             null
//   set aside        null         set              the id of its repair's cause
//   closed for good  null         set              null
//   returned         set          either           either
//
// An alert is raised open. Acknowledging it closes it for good. Acknowledging a repair does that to
// the cause, and sets aside the open alerts behind it, which may open again. Whatever its state, an
// alert is returned once its device is back, and it then stays so.
import json { Json }
import sql { Row }
import server/db { Tx }
import ./access { Alerts, HostAccess, Technician }
import ./causes { Unfinished }
import ./messages { Port }
import ./planner

// `hub` and `port` say where the device was.
pub data Alert is Json, Row {
  id: Int,
  host_id: Int,
  device: Text,
  hub: Text?,
  port: Int?,
  missing_since: Moment,
  raised_at: Moment,
  returned_at: Moment?,
  acknowledged_at: Moment?,
  acknowledged_by: Text?,
}

// ## Which alerts are in a state

// Its device is still missing, so it's in any state but returned.
pub fn is_missing() -> sql.Where<Alerts> { "returned_at is null" }

pub fn is_open() -> sql.Where<Alerts> { "returned_at is null and acknowledged_at is null" }
pub fn is_set_aside() -> sql.Where<Alerts> { "returned_at is null and set_aside_under is not null" }

// It's open, or may open again.
pub fn is_unfinished() -> sql.Where<Alerts> {
  "returned_at is null and (acknowledged_at is null or set_aside_under is not null)"
}

// `least` skips a null, and is null for an open alert.
pub fn was_closed_before(time: Moment) -> sql.Where<Alerts> {
  "least(returned_at, acknowledged_at) < {time}"
}

// Groups the host's alerts that are in `state`, which is open, set aside or either. A root's alert
// is left out, since it's behind no other.
pub fn load_unfinished(
  edit tx: Tx,
  host: HostAccess,
  state: sql.Where<Alerts>,
) -> List<Unfinished> {
  tx.all<Unfinished>("""
    select distinct hub, set_aside_under as cause_id from {access.alerts(host).where(state)}
    where hub is not null
    """)
}

// ## How an alert changes state

pub data NewAlert is Row { device: Text, hub: Text?, port: Port?, missing_since: Moment }

pub fn raise(edit tx: Tx, host: HostAccess, lost: [NewAlert]) {
  _ = tx.insert_all(access.alerts(host), lost.sorted_by(alert => alert.device[..]))
}

data Returned is Row { device: Text, was_unfinished: Bool }

// Call this with the devices that are back. It returns those whose alerts were unfinished.
pub fn mark_returned(edit tx: Tx, host: HostAccess, devices: [Text]) -> List<Text> {
  returned = tx.execute_all<Returned>("""
    update {access.alerts(host)} set returned_at = now()
    where {is_missing()} and device = any({devices})
    returning device, acknowledged_at is null or set_aside_under is not null as was_unfinished
    """)
  returned.filter(alert => alert.was_unfinished).map(alert => alert.device)
}

// This works even if it was set aside. The first technician to acknowledge it is the one who's
// recorded.
pub fn close_for_good(edit tx: Tx, technician: Technician, id: Int) -> Alert? {
  tx.execute_one<Alert>("""
    update {access.all_alerts(technician)}
    set acknowledged_at = coalesce(acknowledged_at, now()),
      acknowledged_by = coalesce(acknowledged_by, {technician.id}), set_aside_under = null
    where id = {id} returning *
    """)
}

// Closes a repair's open alerts, and returns their count. Nobody can know whether the devices
// behind a dead hub work, so only the cause is closed for good, and the rest are set aside.
pub fn close_repair(
  edit tx: Tx,
  technician: Technician,
  cause_id: Int,
  in_repair: sql.Where<Alerts>,
) -> Int {
  tx.execute_and_count("""
    update {access.all_alerts(technician).where(in_repair)}
    set acknowledged_at = now(), acknowledged_by = {technician.id},
      set_aside_under = nullif({cause_id}, id)
    where {is_open()}
    """)
}

// Returns how many alerts that opens.
pub fn open_again(edit tx: Tx, host: HostAccess, set_aside: [Unfinished]) -> Int {
  (hubs, cause_ids) = (set_aside.map(it => it.hub), set_aside.map(it => it.cause_id))
  is_picked: sql.Where<Alerts> =
    "(hub, set_aside_under) in (select * from unnest({hubs}::text[], {cause_ids}::bigint[]))"
  tx.execute_and_count("""
    update {access.alerts(host).where(is_set_aside())}
    set acknowledged_at = null, acknowledged_by = null, set_aside_under = null
    where {planner.hashed(is_picked)}
    """)
}
