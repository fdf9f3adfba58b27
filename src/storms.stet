// Follows each host's storm, and raises an alert for each device that it took.
import settings
import sql { Row }
import server/db { Tx }
import server/row
import ./access { HostAccess }
import ./changes { Change }
import ./messages { Port, Sequence }
import ./storage
import ./topology { Topology }
import ./tree

// A storm has settled once none of its host's hubs has reset for `settle_time`.
pub data Timing { settle_time: Duration }

// While a storm goes on, a device waits this many settle times for its alert.
const settle_times_to_wait = 5

// A device that has left the tree, hasn't come back, and has had no alert for that.
data Departure is Row { device: Text, hub: Text?, port: Port?, left_with_hub: Bool }
data Absence is Row { departure: Departure, left_at: Moment, storm_began_at: Moment }

// Call this in the transaction that made the changes, with the topology that they led to.
pub fn follow(edit tx: Tx, host: HostAccess, made: [Change], known: Topology) {
  current = tree.of(known)
  attached: List<Text> =
    made.filter(change => change.kind is :attached).map(change => change.device)
  record_returns(edit tx, host, attached, current)
  record_departures(edit tx, host, departures(made, Set.of(attached)))
  resolve_doubts(edit tx, host, known, current)
  if made.is_empty() { return }

  settle_time = settings.Given<Timing>.get().settle_time
  has_reset = made.any(change => change.kind is :reset)
  if has_reset {
    tx.execute("""
      insert into {access.storms(host)} (began_at, settles_at) values (now(), now() + {settle_time})
      on conflict (host_id) do update set settles_at = excluded.settles_at
      """)
  }

  mark_due(edit tx, host, current)

  // A storm only goes on if a reset arrives in each settle time, so no wait needs a timer.
  if not has_reset { return }
  count = raise_alerts(edit tx, host, "due_since <= now() - {settle_time * settle_times_to_wait}")
  if count > 0 {
    tx.log_after_commit("a storm on host {host.id} is going on, and devices are missing: {count}")
  }
}

data Return is Row { device: Text, was_awaited: Bool }
data Doubt is Row { device: Text, hub_attached_at: Sequence }

// A device that shows only because its hub does may have gone meanwhile. Its alert closes, but it's
// in doubt until it's reported again.
fn record_returns(edit tx: Tx, host: HostAccess, attached: [Text], current: tree.Tree) {
  if attached.is_empty() { return }

  absent = tx.execute_all<Return>("""
    delete from {access.absences(host)} where device = any({attached})
    returning device, alert_at is not null as was_awaited
    """)
  alerted = tx.execute_all<Return>("""
    update {access.alerts(host)} set returned_at = now()
    where returned_at is null and device = any({attached})
    returning device, acknowledged_at is null or set_aside_under is not null as was_awaited
    """)
  doubts = (absent + alerted).filter_map(back => {
    place = try current.places.get(back.device)
    if not back.was_awaited or place.attached_at >= place.hub_attached_at { return none }
    Doubt { device: back.device, hub_attached_at: place.hub_attached_at }
  })

  _ = tx.insert_all(access.doubts(host), doubts)
}

fn record_departures(edit tx: Tx, host: HostAccess, gone: [Departure]) {
  if gone.is_empty() { return }

  // The news that a device has gone can overtake the news that its hub has.
  settle_time = settings.Given<Timing>.get().settle_time
  names = gone.map(departure => departure.device)
  tx.execute("""
    update {access.absences(host)} set left_with_hub = true
    where not left_with_hub and left_at >= now() - {settle_time}
      and hub in (select unnest({names}::text[]))
    """)
  _ = tx.insert_all(access.absences(host), gone)
}

// A device that leaves while it's in doubt was missing all along, so its alert needs no storm. It
// has a settle time to come back, since it may only have left with the news of its hub's reset.
fn resolve_doubts(edit tx: Tx, host: HostAccess, known: Topology, current: tree.Tree) {
  var back = List<Text>(), missing = List<Text>()
  for Doubt { device, hub_attached_at } in tx.all<Doubt>("select * from {access.doubts(host)}") {
    if known.is_seen_after(device, hub_attached_at) {
      back.push(device)
    } else if not current.has(device) {
      missing.push(device)
    }
  }

  if back.is_empty() and missing.is_empty() { return }
  settle_time = settings.Given<Timing>.get().settle_time
  tx.execute("delete from {access.doubts(host)} where device = any({back + missing})")
  tx.execute("""
    update {access.absences(host)} set alert_at = now() + {settle_time}
    where device = any({missing})
    """)
}

fn departures(made: [Change], attached: Set<Text>) -> List<Departure> {
  gone = made.filter(change => change.kind is :detached and not attached.has(change.device))
  names = Set.of(gone.map(change => change.device))
  gone.map(change => Departure {
    device: change.device,
    hub: change.hub,
    port: change.port,
    left_with_hub: change.hub is some(hub) and names.has(hub),
  })
}

// Ends the host's storm, if it has one, and raises no more alerts.
pub fn call_off(edit tx: Tx, host: HostAccess) {
  tx.execute("delete from {access.storms(host)}")
  tx.execute("delete from {access.absences(host)} where alert_at is not null")
}

pub fn run() { access.storm_times().when_due_as_owner(settle) }
pub fn run_for_doubts() { access.absence_times().when_due_as_owner(alert_again) }

fn alert_again(host: HostAccess, edit tx: Tx, _device: Str) {
  count = raise_alerts(edit tx, host, "alert_at <= now()")
  tx.log_after_commit(
    "devices on host {host.id} didn't return with their hub, and are missing: {count}"
  )
}

fn settle(host: HostAccess, edit tx: Tx, _host_id: Str) {
  mark_due(edit tx, host, tree.of(storage.load(edit tx, host)))
  count = raise_alerts(edit tx, host, "due_since is not null")
  if count > 0 {
    tx.log_after_commit("a storm on host {host.id} has settled, and devices are missing: {count}")
  }

  began_at =
    row.required(tx.execute_one<Moment>("delete from {access.storms(host)} returning began_at"))

  // These were unplugged on purpose, so no later storm would count them either.
  since = began_at - settings.Given<Timing>.get().settle_time
  tx.execute("""
    delete from {access.absences(host)}
    where left_at < {since} and not left_with_hub and alert_at is null
    """)
}

// Starts the wait of each device that would get an alert if a storm settled now. That stays true
// until the device returns, since a hub that leaves again is then one that the storm took.
fn mark_due(edit tx: Tx, host: HostAccess, current: tree.Tree) {
  settle_time = settings.Given<Timing>.get().settle_time
  absences = tx.all<Absence>("""
    select absence.*, began_at as storm_began_at from {access.storms(host)}, {access.absences(host)}
    where due_since is null and (left_with_hub or left_at >= began_at - {settle_time})
    """)
  began_at = absences.first()?.storm_began_at else return

  // The news that a device has gone can overtake the news of the reset that caused it.
  since = began_at - settle_time
  names = taken_by_storm(absences, since, current).map(absence => absence.departure.device)
  if names.is_empty() { return }

  tx.execute("""
    update {access.absences(host)}
    set due_since = case when left_at >= {since} then greatest(left_at, {began_at}) else now() end
    where device = any({names})
    """)
}

// Turns the absences that are `ready` into alerts, and returns how many there were.
fn raise_alerts(edit tx: Tx, host: HostAccess, ready: sql.Fragment<Absence>) -> Size {
  lost = tx.execute_all<NewAlert>("""
    delete from {access.absences(host)} where {ready}
    returning device, hub, port, left_at as missing_since
    """)
  _ = tx.insert_all(access.alerts(host), lost.sorted_by(alert => alert.device[..]))
  lost.size
}

data NewAlert is Row { device: Text, hub: Text?, port: Port?, missing_since: Moment }

// A hub that the storm took counts with all that left along with it.
fn taken_by_storm(absences: [Absence], since: Moment, current: tree.Tree) -> List<Absence> {
  var pending = List<Text>(), left_with = Map<Text, List<Text>>()
  for absence in absences {
    Departure { device, hub, left_with_hub, .. } = absence.departure
    if absence.is_due_to_storm(since, current) {
      pending.push(device)
    } else if left_with_hub and hub is some(name) {
      left_with.get_or_insert(name, []).push(device)
    }
  }

  var taken = Set<Text>()
  while pending.pop() is some(device) {
    if left_with.swap_remove(device) is some(below) { pending.append(below) }
    taken.add(device)
  }

  absences.filter(absence => taken.has(absence.departure.device))
}

// A hub that loses power for long only reports its reset when it's back, so its devices count
// however long ago they left.
fn Absence.is_due_to_storm(self, since: Moment, current: tree.Tree) -> Bool {
  @left_at >= since
    or (@departure.left_with_hub and @departure.hub is some(hub) and current.has(hub))
}
