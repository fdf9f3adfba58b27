// Keeps a replugged hub from hiding a device that's still missing.
//
// A hub that's replugged with no reset shows its old devices, which closes their alerts, though
// they may have gone meanwhile. So each is in doubt until it's reported again, with a higher number
// than the one that brought the hub back. If it leaves the tree first, it was missing all along,
// and it gets a new alert with no storm.
import sql { Row }
import server/db { Tx }
import ./absences { Ended }
import ./access { HostAccess }
import ./messages { Sequence }
import ./topology { Topology }
import ./tree { Tree }

// `hub_attached_at` is the highest number that had put any hub above the device in its place.
data Doubt is Row { device: Text, hub_attached_at: Sequence }

// Doubts each device that's only back because a hub is, if it had an unfinished alert, as those in
// `alerted` did, or had left in doubt before.
pub fn record_returns(
  edit tx: Tx,
  host: HostAccess,
  alerted: [Text],
  ended: [Ended],
  current: Tree,
) {
  left_in_doubt = ended.filter(it => it.had_alert_time).map(it => it.device)
  if left_in_doubt.is_empty() and alerted.is_empty() { return }

  highest = highest_numbers(current)
  doubts = (left_in_doubt + alerted).filter_map(device => {
    place = try current.places.get(device)
    hub_attached_at = try highest.get(place.hub)
    if place.attached_at >= hub_attached_at { return none }
    Doubt { device, hub_attached_at }
  })

  _ = tx.insert_all(access.doubts(host), doubts)
}

// For each device but the roots, the highest number that put it or a hub above it in its place.
fn highest_numbers(current: Tree) -> Map<Text, Sequence> {
  var highest = Map<Text, Sequence>()
  for device, place in current.places {
    above = if current.roots.has(place.hub) { 0 } else { highest[place.hub] }
    highest[device] = max(place.attached_at, above)
  }

  highest
}

// Ends the doubt of each device that has been reported again, or has left. One that left has a
// settle time to come back, since it may only have left with the news of its hub's reset.
pub fn resolve(
  edit tx: Tx,
  host: HostAccess,
  known: Topology,
  current: Tree,
  settle_time: Duration,
) {
  var back = List<Text>(), missing = List<Text>()
  for Doubt { device, hub_attached_at } in tx.all<Doubt>("select * from {access.doubts(host)}") {
    if known.is_seen_after(device, hub_attached_at) {
      back.push(device)
    } else if not current.has(device) {
      missing.push(device)
    }
  }

  if back.is_empty() and missing.is_empty() { return }
  tx.execute("delete from {access.doubts(host)} where device = any({back + missing})")
  if missing.is_empty() { return }

  tx.execute("""
    update {access.absences(host)} set alert_at = now() + {settle_time}
    where device = any({missing})
    """)
  plan_next_alert(edit tx, host)
}

// A host has one timer for all such alerts, since jobs that each locked an absence would deadlock.
fn plan_next_alert(edit tx: Tx, host: HostAccess) {
  at = tx.one<Moment>(
    "select alert_at from {access.absences(host)} where alert_at is not null order by alert_at limit 1"
  ) else return tx.execute("delete from {access.next_alerts(host)}")
  tx.execute("""
    insert into {access.next_alerts(host)} (at) values ({at})
    on conflict (host_id) do update set at = excluded.at
    """)
}

pub fn call_off(edit tx: Tx, host: HostAccess) {
  absences.end_while_away(edit tx, host, "alert_at is not null")
}

pub fn run() { access.next_alert_times().when_due_as_owner(alert_again) }

fn alert_again(host: HostAccess, edit tx: Tx, _host_id: Str) {
  count = absences.end_with_alerts(edit tx, host, "alert_at <= now()")
  if count > 0 {
    tx.log_after_commit("a hub on host {host.id} was replugged, and devices are missing: {count}")
  }

  plan_next_alert(edit tx, host)
}
