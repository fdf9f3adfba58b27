// Follows each host's storm, and raises an alert for each device that it took.
import settings
import sql { Row }
import server/db { Tx }
import server/row
import ./access { HostAccess }
import ./changes { Change }
import ./messages { Port }
import ./storage
import ./tree

// A storm has settled once none of its host's hubs has reset for `settle_time`.
pub data Timing { settle_time: Duration }

// A device that has left the tree, hasn't come back, and has had no alert for that.
data Departure is Row { device: Text, hub: Text?, port: Port?, left_with_hub: Bool }
data Absence is Row { departure: Departure, left_at: Moment }

// Call this in the transaction that made the changes.
pub fn follow(edit tx: Tx, host: HostAccess, made: [Change]) {
  settle_time = settings.Given<Timing>.get().settle_time
  attached: List<Text> =
    made.filter(change => change.kind is :attached).map(change => change.device)
  if not attached.is_empty() {
    tx.execute("delete from {access.absences(host)} where device = any({attached})")
    tx.execute("""
      update {access.alerts(host)} set returned_at = now()
      where returned_at is null and device = any({attached})
      """)
  }

  gone = departures(made, Set.of(attached))
  if not gone.is_empty() {
    // The news that a device has gone can overtake the news that its hub has.
    names = gone.map(departure => departure.device)
    tx.execute("""
      update {access.absences(host)} set left_with_hub = true
      where not left_with_hub and left_at >= now() - {settle_time}
        and hub in (select unnest({names}::text[]))
      """)
    _ = tx.insert_all(access.absences(host), gone)
  }

  if made.any(change => change.kind is :reset) {
    tx.execute("""
      insert into {access.storms(host)} (began_at, settles_at) values (now(), now() + {settle_time})
      on conflict (host_id) do update set settles_at = excluded.settles_at
      """)
  }
}

fn departures(made: [Change], attached: Set<Text>) -> List<Departure> {
  gone = made.filter(change => change.kind is :detached and not attached.has(change.device))
  names = Set.of(gone.map(change => change.device))
  gone.map(change => Departure {
    device: change.device,
    hub: change.hub,
    port: change.port,
    left_with_hub: change.hub is some(hub) and names.has(hub),
  })
}

// Ends the host's storm, if it has one, with no alerts.
pub fn call_off(edit tx: Tx, host: HostAccess) { tx.execute("delete from {access.storms(host)}") }

pub fn run() { access.storm_times().when_due_as_owner(settle) }

fn settle(host: HostAccess, edit tx: Tx, _host_id: Str) {
  began_at =
    row.required(tx.execute_one<Moment>("delete from {access.storms(host)} returning began_at"))

  // The news that a device has gone can overtake the news of the reset that caused it.
  since = began_at - settings.Given<Timing>.get().settle_time

  // These were unplugged on purpose, so no later storm would count them either.
  tx.execute("delete from {access.absences(host)} where left_at < {since} and not left_with_hub")

  current = tree.of(storage.load(edit tx, host))
  absences = tx.all<Absence>("select * from {access.absences(host)} order by device")
  lost = taken_by_storm(absences, since, current)
  if lost.is_empty() { return }

  names = lost.map(absence => absence.departure.device)
  tx.execute("delete from {access.absences(host)} where device = any({names})")
  _ = tx.insert_all(
    access.alerts(host),
    lost.map(absence => NewAlert {
      device: absence.departure.device,
      hub: absence.departure.hub,
      port: absence.departure.port,
      missing_since: absence.left_at,
    }),
  )
  tx.log_after_commit("a storm on host {host.id} has settled, and devices are missing: {lost.size}")
}

data NewAlert is Row { device: Text, hub: Text?, port: Port?, missing_since: Moment }

// A hub that the storm took counts with all that left along with it.
fn taken_by_storm(absences: [Absence], since: Moment, current: tree.Tree) -> List<Absence> {
  var pending = List<Text>(), left_with = Map<Text, List<Text>>()
  for absence in absences {
    Departure { device, hub, left_with_hub, .. } = absence.departure
    if absence.is_due_to_storm(since, current) {
      pending.push(device)
    } else if left_with_hub and hub is some(name) {
      left_with.get_or_insert(name, []).push(device)
    }
  }

  var taken = Set<Text>()
  while pending.pop() is some(device) {
    if left_with.swap_remove(device) is some(below) { pending.append(below) }
    taken.add(device)
  }

  absences.filter(absence => taken.has(absence.departure.device))
}

// A hub that loses power for long only reports its reset when it's back, so its devices count
// however long ago they left.
fn Absence.is_due_to_storm(self, since: Moment, current: tree.Tree) -> Bool {
  @left_at >= since
    or (@departure.left_with_hub and @departure.hub is some(hub) and current.has(hub))
}
