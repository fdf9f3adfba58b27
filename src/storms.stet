// Follows each host's storm, and raises an alert for each device that it took.
import settings
import sql { Row }
import server/db { Tx }
import server/row
import ./access { Absences, HostAccess }
import ./changes { Change }
import ./messages { Port, Sequence }
import ./topology { Topology }
import ./tree

// A storm has settled once none of its host's hubs has reset for `settle_time`.
pub data Timing { settle_time: Duration }

// While a storm goes on, a device waits this many settle times for its alert.
const settle_times_to_wait = 5

// A device that has left the tree. Its absence lasts until it's back, or is closed.
data Departure is Row { device: Text, hub: Text?, port: Port?, is_hub: Bool, left_with_hub: Bool }

// Call this in the transaction that made the changes, with the topology that they led to.
pub fn follow(edit tx: Tx, host: HostAccess, made: [Change], known: Topology) {
  current = tree.of(known)
  attached: List<Text> =
    made.filter(change => change.kind is :attached).map(change => change.device)
  hubs = attached.filter(device => known.hubs.has(device))
  has_reset = made.any(change => change.kind is :reset)
  if has_reset or not hubs.is_empty() { forget_unplugged(edit tx, host) }

  left_at = times_of_leaving(edit tx, host, hubs)
  record_returns(edit tx, host, attached, current)
  record_hub_returns(edit tx, host, hubs, left_at)
  record_departures(edit tx, host, departures(made, Set.of(attached), known))
  resolve_doubts(edit tx, host, known, current)
  if made.is_empty() { return }

  settle_time = settings.Given<Timing>.get().settle_time
  if has_reset {
    tx.execute("""
      insert into {access.storms(host)} (began_at, settles_at) values (now(), now() + {settle_time})
      on conflict (host_id) do update set settles_at = excluded.settles_at
      """)
  }

  mark_due(edit tx, host)

  // A storm only goes on if a reset arrives in each settle time, so no wait needs a timer.
  if not has_reset { return }
  count = raise_alerts(edit tx, host, "due_since <= now() - {settle_time * settle_times_to_wait}")
  if count > 0 {
    tx.log_after_commit("a storm on host {host.id} is going on, and devices are missing: {count}")
  }
}

fn times_of_leaving(edit tx: Tx, host: HostAccess, hubs: [Text]) -> List<Moment> {
  if hubs.is_empty() { return [] }
  tx.all<Moment>("select distinct left_at from {access.absences(host)} where device = any({hubs})")
}

// A hub that loses power only reports its reset when it's back. So it has returned from a cut if a
// storm is going on, or begins within a settle time. That storm counts what left along with it, and
// the hubs that left at about the same time, however long ago that was.
fn record_hub_returns(edit tx: Tx, host: HostAccess, hubs: [Text], left_at: [Moment]) {
  if hubs.is_empty() { return }

  tx.execute("""
    update {access.absences(host)} set hub_back_at = now()
    where left_with_hub and hub_back_at is null and (hub in (select unnest({hubs}::text[]))) is true
    """)

  settle_time = settings.Given<Timing>.get().settle_time
  tx.execute("""
    update {access.absences(host)} set cut_ended_at = now()
    where is_hub and exists (
      select from unnest({left_at}::timestamptz[]) cut (at)
      where absence.left_at between at - {settle_time} and at + {settle_time})
    """)
}

// If no such storm came, what the hub returned without was unplugged on purpose, at any depth.
// There may be any number of those, so only the hubs among them are loaded.
fn forget_unplugged(edit tx: Tx, host: HostAccess) {
  settle_time = settings.Given<Timing>.get().settle_time
  is_late: sql.Where<Absences> = "hub_back_at < now() - {settle_time}"
  absences = access.absences(host).where("left_with_hub and due_since is null").read_only()
  if tx.one<Text>("select device from {absences.where(is_late)} limit 1") is none { return }

  hubs = all_that_left_with(edit tx, absences.where("is_hub"), is_late)
  close(edit tx, host, """
    left_with_hub and due_since is null and alert_at is null
      and ({is_late} or hub in (select unnest({hubs}::text[])))
    """)
}

// These will get no more alerts. A hub's absence is kept, since its return goes by when it left.
fn close(edit tx: Tx, host: HostAccess, finished: sql.Where<Absences>) {
  tx.execute("delete from {access.absences(host)} where not is_hub and ({finished})")
  tx.execute("""
    update {access.absences(host)}
    set is_closed = true, due_since = null, alert_at = null, hub_back_at = null
    where is_hub and ({finished})
    """)
}

data Return is Row { device: Text, was_awaited: Bool }
data Doubt is Row { device: Text, hub_attached_at: Sequence }

// A device that shows only because its hub does may have gone meanwhile. Its alert closes, but it's
// in doubt until it's reported again.
fn record_returns(edit tx: Tx, host: HostAccess, attached: [Text], current: tree.Tree) {
  if attached.is_empty() { return }

  absent = tx.execute_all<Return>("""
    delete from {access.absences(host)} where device = any({attached})
    returning device, alert_at is not null as was_awaited
    """)
  alerted = tx.execute_all<Return>("""
    update {access.alerts(host)} set returned_at = now()
    where returned_at is null and device = any({attached})
    returning device, acknowledged_at is null or set_aside_under is not null as was_awaited
    """)
  doubts = (absent + alerted).filter_map(back => {
    place = try current.places.get(back.device)
    if not back.was_awaited or place.attached_at >= place.hub_attached_at { return none }
    Doubt { device: back.device, hub_attached_at: place.hub_attached_at }
  })

  _ = tx.insert_all(access.doubts(host), doubts)
}

fn record_departures(edit tx: Tx, host: HostAccess, gone: [Departure]) {
  if gone.is_empty() { return }

  // The news that a device has gone can overtake the news that its hub has.
  settle_time = settings.Given<Timing>.get().settle_time
  names = gone.map(departure => departure.device)
  tx.execute("""
    update {access.absences(host)} set left_with_hub = true
    where not left_with_hub and left_at >= now() - {settle_time}
      and hub in (select unnest({names}::text[]))
    """)
  _ = tx.insert_all(access.absences(host), gone)
}

// A device that leaves while it's in doubt was missing all along, so its alert needs no storm. It
// has a settle time to come back, since it may only have left with the news of its hub's reset.
fn resolve_doubts(edit tx: Tx, host: HostAccess, known: Topology, current: tree.Tree) {
  var back = List<Text>(), missing = List<Text>()
  for Doubt { device, hub_attached_at } in tx.all<Doubt>("select * from {access.doubts(host)}") {
    if known.is_seen_after(device, hub_attached_at) {
      back.push(device)
    } else if not current.has(device) {
      missing.push(device)
    }
  }

  if back.is_empty() and missing.is_empty() { return }
  tx.execute("delete from {access.doubts(host)} where device = any({back + missing})")
  if missing.is_empty() { return }

  settle_time = settings.Given<Timing>.get().settle_time
  tx.execute("""
    update {access.absences(host)} set alert_at = now() + {settle_time}
    where device = any({missing})
    """)
  plan_next_alert(edit tx, host)
}

// A host has one timer for all such alerts, since jobs that each locked an absence would deadlock.
fn plan_next_alert(edit tx: Tx, host: HostAccess) {
  at = tx.one<Moment>(
    "select alert_at from {access.absences(host)} where alert_at is not null order by alert_at limit 1"
  ) else return tx.execute("delete from {access.next_alerts(host)}")
  tx.execute("""
    insert into {access.next_alerts(host)} (at) values ({at})
    on conflict (host_id) do update set at = excluded.at
    """)
}

fn departures(made: [Change], attached: Set<Text>, known: Topology) -> List<Departure> {
  gone = made.filter(change => change.kind is :detached and not attached.has(change.device))
  names = Set.of(gone.map(change => change.device))
  gone.map(change => Departure {
    device: change.device,
    hub: change.hub,
    port: change.port,
    is_hub: known.hubs.has(change.device),
    left_with_hub: change.hub is some(hub) and names.has(hub),
  })
}

// Ends the host's storm, if it has one, and raises no more alerts.
pub fn call_off(edit tx: Tx, host: HostAccess) {
  tx.execute("delete from {access.storms(host)}")
  close(edit tx, host, "alert_at is not null")
}

pub fn run() { access.storm_times().when_due_as_owner(settle) }
pub fn run_for_doubts() { access.next_alert_times().when_due_as_owner(alert_again) }

fn alert_again(host: HostAccess, edit tx: Tx, _host_id: Str) {
  count = raise_alerts(edit tx, host, "alert_at <= now()")
  if count > 0 {
    tx.log_after_commit("a hub on host {host.id} was replugged, and devices are missing: {count}")
  }

  plan_next_alert(edit tx, host)
}

fn settle(host: HostAccess, edit tx: Tx, _host_id: Str) {
  mark_due(edit tx, host)
  count = raise_alerts(edit tx, host, "due_since is not null")
  if count > 0 {
    tx.log_after_commit("a storm on host {host.id} has settled, and devices are missing: {count}")
  }

  began_at =
    row.required(tx.execute_one<Moment>("delete from {access.storms(host)} returning began_at"))

  // These were unplugged on purpose, so no later storm would count them either. A hub may yet
  // turn out to have gone in a cut.
  since = began_at - settings.Given<Timing>.get().settle_time
  tx.execute("""
    delete from {access.absences(host)}
    where left_at < {since} and not left_with_hub and not is_hub and alert_at is null
    """)
}

// Starts the wait of each device that would get an alert if a storm settled now. That stays true
// until the device returns, since a hub that leaves again is then one that the storm took.
fn mark_due(edit tx: Tx, host: HostAccess) {
  began_at = tx.one<Moment>("select began_at from {access.storms(host)}") else return

  // The news that a device has gone can overtake the news of the reset that caused it.
  since = began_at - settings.Given<Timing>.get().settle_time
  absences = access.absences(host).where("due_since is null").read_only()
  names =
    all_that_left_with(edit tx, absences, "greatest(left_at, hub_back_at, cut_ended_at) >= {since}")
  if names.is_empty() { return }

  tx.execute("""
    update {access.absences(host)}
    set due_since = case when left_at >= {since} then greatest(left_at, {began_at}) else now() end
    where not is_closed and (device in (select unnest({names}::text[]))) is true
    """)
}

// Turns the absences that are `ready` into alerts, and returns how many there were.
fn raise_alerts(edit tx: Tx, host: HostAccess, ready: sql.Where<Absences>) -> Size {
  lost = tx.all<NewAlert>(
    "select device, hub, port, left_at as missing_since from {access.absences(host).where(ready)}"
  )
  if lost.is_empty() { return 0 }

  close(edit tx, host, ready)
  _ = tx.insert_all(access.alerts(host), lost.sorted_by(alert => alert.device[..]))
  lost.size
}

data NewAlert is Row { device: Text, hub: Text?, port: Port?, missing_since: Moment }
data Link is Row { device: Text, hub: Text }

// Returns the devices that are `picked`, and all that left along with them, at any depth.
fn all_that_left_with(
  edit tx: Tx,
  absences: sql.Rows<Absences>,
  picked: sql.Where<Absences>,
) -> List<Text> {
  var pending = tx.all<Text>("select device from {absences.where(picked)}")
  if pending.is_empty() { return [] }

  var left_with = Map<Text, List<Text>>(), found = Set<Text>()
  links = tx.all<Link>("select device, hub from {absences} where left_with_hub and hub is not null")
  for Link { device, hub } in links { left_with.get_or_insert(hub, []).push(device) }
  while pending.pop() is some(device) {
    if left_with.swap_remove(device) is some(below) { pending.append(below) }
    found.add(device)
  }

  found.keys()
}
