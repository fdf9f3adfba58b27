// An absence is the row that's kept for a device which has left the tree, to decide whether it gets
// an alert. Technicians never see one.
//
// It begins with `left_at`, the `hub` and `port` that the device left, and `is_hub`. While the
// device is away, it can gather any of these facts:
//
//   left_with_hub  Its hub left in the same upload, or up to a settle time later (below).
//   hub_back_at    When that hub first returned without it (cuts.stet).
//   cut_ended_at   For a hub, when another that left at about that time last returned (cuts.stet).
//   due_since      When a storm began to count it, so that an alert is coming (storms.stet).
//   alert_at       When it gets an alert with no storm, having left in doubt (doubts.stet).
//
// It ends in one of three ways: the device returns, it gets its alert, or it turns out to have been
// unplugged on purpose. The row is then deleted, with one exception. A hub that's still away keeps
// its row, marked `is_closed`, since its return needs to know when it left. A closed absence gets
// no alert.
import sql { Row }
import server/db { Tx }
import ./access { Absences, HostAccess }
import ./alert_states { NewAlert }
import ./changes { Change }
import ./messages { Port }
import ./topology { Topology }

pub fn is_not_due() -> sql.Where<Absences> { "due_since is null" }
pub fn has_no_alert_time() -> sql.Where<Absences> { "alert_at is null" }

// ## How an absence begins

data Departure is Row { device: Text, hub: Text?, port: Port?, is_hub: Bool, left_with_hub: Bool }

// Adds one for each device that these changes took out of the tree.
pub fn begin(
  edit tx: Tx,
  host: HostAccess,
  made: [Change],
  known: Topology,
  settle_time: Duration,
) {
  gone = departures(made, known)
  if gone.is_empty() { return }

  // The news that a device has gone can overtake the news that its hub has.
  names = gone.map(departure => departure.device)
  tx.execute("""
    update {access.absences(host)} set left_with_hub = true
    where not left_with_hub and left_at >= now() - {settle_time}
      and hub in (select unnest({names}::text[]))
    """)
  _ = tx.insert_all(access.absences(host), gone)
}

// A device that only moved hasn't left.
fn departures(made: [Change], known: Topology) -> List<Departure> {
  attached = Set.of(made.filter(change => change.kind is :attached).map(change => change.device))
  gone = made.filter(change => change.kind is :detached and not attached.has(change.device))
  names = Set.of(gone.map(change => change.device))
  gone.map(change => Departure {
    device: change.device,
    hub: change.hub,
    port: change.port,
    is_hub: known.hubs.has(change.device),
    left_with_hub: change.hub is some(hub) and names.has(hub),
  })
}

// ## How it ends

pub data Ended is Row { device: Text, left_at: Moment, had_alert_time: Bool }

// Call this with the devices that are back in the tree.
pub fn end_by_return(edit tx: Tx, host: HostAccess, devices: [Text]) -> List<Ended> {
  tx.execute_all<Ended>("""
    delete from {access.absences(host)} where device = any({devices})
    returning device, left_at, alert_at is not null as had_alert_time
    """)
}

// Turns the absences that are `ready` into alerts, and returns how many there were.
pub fn end_with_alerts(edit tx: Tx, host: HostAccess, ready: sql.Where<Absences>) -> Size {
  lost = tx.all<NewAlert>(
    "select device, hub, port, left_at as missing_since from {access.absences(host).where(ready)}"
  )
  if lost.is_empty() { return 0 }

  end_while_away(edit tx, host, ready)
  alert_states.raise(edit tx, host, lost)
  lost.size
}

// These devices get no alert from now on, unless they return and leave again.
pub fn end_while_away(edit tx: Tx, host: HostAccess, picked: sql.Where<Absences>) {
  delete_unless_hub(edit tx, host, picked)
  mark_hubs_closed(edit tx, host, picked)
}

pub fn delete_unless_hub(edit tx: Tx, host: HostAccess, picked: sql.Where<Absences>) {
  tx.execute("delete from {access.absences(host)} where not is_hub and ({picked})")
}

fn mark_hubs_closed(edit tx: Tx, host: HostAccess, picked: sql.Where<Absences>) {
  tx.execute("""
    update {access.absences(host)}
    set is_closed = true, due_since = null, alert_at = null, hub_back_at = null
    where is_hub and ({picked})
    """)
}

// ## What left along with what

data Link is Row { device: Text, hub: Text }

// Returns the devices that are `picked`, and all that left along with them, at any depth. It only
// looks `among` those absences.
pub fn all_that_left_with(
  edit tx: Tx,
  among: sql.Rows<Absences>,
  picked: sql.Where<Absences>,
) -> List<Text> {
  var pending = tx.all<Text>("select device from {among.where(picked)}")
  if pending.is_empty() { return [] }

  var left_with = Map<Text, List<Text>>(), found = Set<Text>()
  links = tx.all<Link>("select device, hub from {among} where left_with_hub and hub is not null")
  for Link { device, hub } in links { left_with.get_or_insert(hub, []).push(device) }
  while pending.pop() is some(device) {
    if left_with.swap_remove(device) is some(below) { pending.append(below) }
    found.add(device)
  }

  found.keys()
}
